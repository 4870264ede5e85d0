// The lines that say where a step stands, in a list or in its panel.
import widgets/relative_time { RelativeTime }
import ../../src/job_sheet { JobSheet, ShownStep }
import ./stages { StepChips }
import ./step_facts { WhyKept }

pub view MarkLine(step: ShownStep) {
  mark = step.mark else return
  verb = if step.stage is :approved { "Approved" } else { "Done" }

  <p class="muted">"{verb} by {mark.name} "<RelativeTime at={mark.at} is_past={true}/></p>
}

pub view SetbackNote(job: JobSheet, step: ShownStep) {
  match step.setback {
    some(:sent_back(reason)) => <div class="callout" data-look="redo">
      <p class="typed"><strong>"Rework: "</strong>{reason}</p>
      if step.stage is :ready {
        <StepChips label="First take off" steps={job.steps} numbers={step.in_the_way}/>
      }
    </div>
    some(:uncovered) => <p class="muted">"Reopened, to reach the work beneath it."</p>
    none => {}
  }
}

pub view KeptNote(why: WhyKept) { <p class="muted kept">{why.words}</p> }
