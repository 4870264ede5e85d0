// How a step's stage looks, wherever it's shown. Each has an icon and words as well as a color.
import icons { Icon }
import ../../src/job_sheet { ShownStep }
import ../../src/outlook { Tally }

pub table Look | label: Str {
  ready        | "Go ahead"
  redo         | "Redo"
  held         | "Held back"
  to_inspect   | "To inspect"
  approved     | "Approved"
  reported     | "Problem reported"
}

pub fn look_of(step: ShownStep) -> Look {
  match step.stage {
    :ready => if step.setback is some(:sent_back(_)) { :redo } else { :ready }
    :held => :held
    :to_inspect => :to_inspect
    :approved => :approved
  }
}

pub view StageIcon(look: Look) {
  match look {
    :ready => <Icon name={icons.wrench}/>
    :redo => <Icon name={icons.rotate_ccw}/>
    :held => <Icon name={icons.lock}/>
    :to_inspect => <Icon name={icons.eye}/>
    :approved => <Icon name={icons.check}/>
    :reported => <Icon name={icons.flag}/>
  }
}

pub view StageBadge(step: ShownStep) {
  live look = look_of(step)

  <span class="stage-badge" data-look={@look.name}><StageIcon look={@look}/>{@look.label}</span>
}

pub view StepNumber(step: ShownStep) {
  <span class="step-number" data-look={look_of(step).name}>"{step.number}"</span>
}

// Names some of a job's steps, given their numbers.
pub view StepChips(label: Str, steps: [ShownStep], numbers: [Int]) {
  if not numbers.is_empty() {
    <p class="step-chips">
      <span class="muted">"{label} "</span>
      for number in numbers key number {
        step = steps.get(number - 1) else continue
        look = look_of(step)
        <span class="step-chip" data-look={look.name} title={look.label}>
          <StageIcon look={look}/>
          <span>"{number}. {step.plan.title} "</span>
        </span>
      }
    </p>
  }
}

pub view ProgressBar(tally: Tally) {
  <div class="progress-bar" aria-hidden="true">
    for (look, count) in shares(tally) if count > 0 key look {
      <span data-look={look.name} style.flex-grow="{count}"></span>
    }
  </div>
}

pub view ProgressLegend(tally: Tally) {
  <ul class="legend" aria-label="Progress">
    <li data-look="approved">"{tally.approved} approved"</li>
    <li data-look="to_inspect">"{tally.to_inspect} to inspect"</li>
    <li data-look="ready">"{tally.ready} can go ahead"</li>
    <li data-look="held">"{tally.held} held back"</li>
  </ul>
}

fn shares(tally: Tally) -> List<(Look, Int)> {
  [
    (:approved, tally.approved),
    (:to_inspect, tally.to_inspect),
    (:ready, tally.ready),
    (:held, tally.held),
  ]
}
