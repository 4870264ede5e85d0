// A cross-section of a job, with each step drawn over the work that it hides.
import ../../src/job_sheet { JobSheet, ShownStep }
import ./layering { Drawing, Link, Place, tile_width }
import ./panel_links
import ./stages { StageIcon, look_of }

// A layer is a band of tiles, and under that a gap for the lines to cross.
const band = 7
const pitch = 11

pub view Layers(job: JobSheet) {
  live drawing = layering.draw(job.steps.map(step => nearest_beneath(job, step)))
  live tiles_across = F64(@drawing.width) / F64(tile_width)
  live height = @drawing.layers.size * pitch - (pitch - band)

  <figure class="layers">
    <figcaption>
      <strong>"Layers"</strong>
      <span class="muted">"Each step hides those it's joined to below."</span>
    </figcaption>
    <div class="layers-scroller">
      <div
        class="layers-drawing"
        style.height="{F64(@height) * 0.65}rem"
        style.min-width="{@tiles_across * 5.25}rem"
        style.max-width="{@tiles_across * 10.0}rem"
      >
        <svg viewBox="0 0 {@drawing.width} {@height}" preserveAspectRatio="none" aria-hidden="true">
          for level, layer in @drawing.layers key level {
            for place in layer key place.number {
              for link in place.below key link.number {
                <Line
                  place={place}
                  link={link}
                  top={top_of(@drawing, level)}
                  below={job.steps[link.number - 1]}
                />
              }
            }
          }
        </svg>
        for level, layer in @drawing.layers key level {
          for place in layer if place.is_tile key place.number {
            <Tile
              step={job.steps[place.number - 1]}
              data-layer="{level}"
              style.left="{percent(place.left, @drawing.width)}%"
              style.width="{percent(tile_width, @drawing.width)}%"
              style.top="{percent(top_of(@drawing, level), @height)}%"
              style.height="{percent(band, @height)}%"
            />
          }
        }
      </div>
    </div>
    <p class="bare-van">"Bare van"</p>
  </figure>
}

// If the vinyl covers both the plywood and the bolts under that, one line to the plywood says so.
fn nearest_beneath(job: JobSheet, step: ShownStep) -> List<Int> {
  step.covers.filter(number => not job.steps[number - 1].over.any(it => step.covers.has(it)))
}

fn top_of(drawing: Drawing, level: Int) -> Int { (drawing.layers.size - 1 - level) * pitch }
fn percent(part: Int, whole: Int) -> F64 { F64(part) * 100.0 / F64(whole) }

// A line has the color of the step at its foot, so that it shows what's holding a step back.
view Line(place: Place, link: Link, top: Int, below: ShownStep) {
  (x, foot, bend) = (place.middle(), top + pitch, top + band + 2)

  <path
    data-look={look_of(below).name}
    d="M {x} {top} V {top + band} C {x} {bend} {link.middle} {bend} {link.middle} {foot}"
  />
}

view Tile(step: ShownStep, ...div) {
  look = look_of(step)
  flag = if step.is_reported { ", problem reported" } else { "" }
  <div class="tile" ...>
    <a
      href={panel_links.on_sheet(step)}
      data-look={look.name}
      title={step.plan.title}
      aria-label="{step.number}. {step.plan.title}: {look.label}{flag}"
    >
      <strong>
        <StageIcon look={look}/>
        "{step.number}"
        if step.is_reported {
          <i class="flag" data-look="reported"><StageIcon look={:reported}/></i>
        }
      </strong>
      <span>{step.plan.title}</span>
    </a>
  </div>
}
