// A step in a list, with what matters most about it at its stage.
import calls
import icons { Icon }
import router
import widgets/relative_time { RelativeTime }
import ../../share/wording
import ../../src/job_sheet { JobSheet, ShownStep }
import ../../src/work
import ./report_notes { HoldChips, ReportBadge }
import ./stages { Look, StageBadge, StepChips, StepNumber }
import ./step_forms { announce_done, has_unsent_note }

// `href` opens the step's panel.
pub view StepRow(job: JobSheet, step: ShownStep, href: Href) {
  live decision = calls.deciding_on(step.target)
  live title = step.plan.title

  <li class="step-row">
    <StepNumber step={step}/>
    <div class="step-text">
      <a class="step-title" href={href}>{@title}</a>
      if step.is_reported { <p><ReportBadge label={Look.reported.label}/></p> }
      match step.stage {
        :ready => if not step.plan.instructions.is_blank() {
          <p class="muted excerpt">{step.plan.instructions}</p>
        }
        :held => <StepChips label="Waiting for" steps={job.steps} numbers={waiting_for(job, step)}/>
        :to_inspect | :approved => <MarkLine step={step}/>
      }
      <HoldChips job={job} step={step}/>
      if step.mark is none { <SetbackNote job={job} step={step}/> }
    </div>
    <div class="step-side">
      if step.stage is :ready and job.allowed.has(:work) {
        <button
          class="primary"
          aria-label="Mark {@title} done"
          on.click={
            if has_unsent_note(step) { return router.push(href) }
            await Server.work.mark_done(@decision.seen)
            announce_done(@title)
          }
        >
          <Icon name={icons.check}/>
          "Mark done"
        </button>
      } else if step.stage is :to_inspect and job.allowed.has(:inspect) {
        <a class="button primary" href={href} aria-label="Inspect {@title}">
          <Icon name={icons.eye}/>
          "Inspect"
        </a>
      } else {
        <StageBadge step={step}/>
      }
    </div>
  </li>
}

pub fn waiting_for(job: JobSheet, step: ShownStep) -> List<Int> {
  step.covers.filter(number => job.steps[number - 1].stage != :approved)
}

// The steps that rework on this one would reopen along with it.
pub fn also_reopened(job: JobSheet, step: ShownStep) -> List<Int> {
  step.over.filter(number => job.steps[number - 1].mark is not none)
}

pub view MarkLine(step: ShownStep) {
  mark = step.mark else return
  verb = if step.stage is :approved { "Approved" } else { "Done" }

  <p class="muted">"{verb} by {mark.name} "<RelativeTime at={mark.at} is_past={true}/></p>
}

pub view SetbackNote(job: JobSheet, step: ShownStep) {
  match step.setback {
    some(:sent_back(reason)) => <div class="callout" data-look="redo">
      <p class="typed"><strong>"Rework: "</strong>{reason}</p>
      if step.stage is :ready {
        <StepChips label="First take off" steps={job.steps} numbers={step.in_the_way}/>
      }
    </div>
    some(:uncovered) => <p class="muted">"Reopened, to reach the work beneath it."</p>
    none => {}
  }
}

// Tells the mentor that a reopened step can be reworded, but not removed.
pub view KeptNote(step: ShownStep) {
  if step.attempt > 1 and step.stage is :ready | :held {
    <p class="muted kept">{wording.step_is_kept}</p>
  }
}
