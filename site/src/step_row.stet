// A step in a list, with the one thing about it that matters most at its stage.
import widgets/relative_time { RelativeTime }
import ../../src/job_sheet { JobSheet, ShownMark, ShownStep }
import ./stages { StageBadge, StepChips, StepNumber }

pub view StepRow(job: JobSheet, step: ShownStep) {
  <li class="step-row">
    <StepNumber step={step}/>
    <div class="step-text">
      <strong class="step-title">{step.plan.title}</strong>
      match step.stage {
        :ready => <StepChips label="Covers" steps={job.steps} numbers={step.covers}/>
        :held => <StepChips label="Waiting for" steps={job.steps} numbers={waiting_for(job, step)}/>
        :to_inspect => <MarkLine verb="Done" mark={step.mark}/>
        :approved => <MarkLine verb="Approved" mark={step.mark}/>
      }
    </div>
    <div class="step-side"><StageBadge step={step}/></div>
  </li>
}

pub fn waiting_for(job: JobSheet, step: ShownStep) -> List<Int> {
  step.covers.filter(number => job.steps[number - 1].stage != :approved)
}

pub view MarkLine(verb: Str, mark: ShownMark?) {
  made = mark else return

  <p class="muted">"{verb} by {made.name} "<RelativeTime at={made.at} is_past={true}/></p>
}
