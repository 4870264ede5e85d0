// A step in a list, with what matters most about it at its stage.
import calls
import icons { Icon }
import router
import ../../src/job_sheet { JobSheet, ShownStep }
import ../../src/work
import ./report_notes { HoldChips, ReportBadge }
import ./stages { Look, StageBadge, StepChips, StepNumber }
import ./step_facts { is_open, waiting_for }
import ./step_forms { announce_done, has_unsent_note }
import ./step_notes { MarkLine, SetbackNote }

// `href` opens the step's panel.
pub view StepRow(job: JobSheet, step: ShownStep, href: Href) {
  live decision = calls.deciding_on(step.target)
  live title = step.plan.title

  <li class="step-row">
    <StepNumber step={step}/>
    <div class="step-text">
      <a class="step-title" href={href}>{@title}</a>
      if step.is_reported { <p><ReportBadge label={Look.reported.label}/></p> }
      match step.stage {
        :ready => if not step.plan.instructions.is_blank() {
          <p class="muted excerpt">{step.plan.instructions}</p>
        }
        :held => <StepChips label="Waiting for" steps={job.steps} numbers={waiting_for(job, step)}/>
        :to_inspect | :approved => <MarkLine step={step}/>
      }
      <HoldChips job={job} step={step}/>
      if is_open(step) { <SetbackNote job={job} step={step}/> }
    </div>
    <div class="step-side">
      if step.stage is :ready and job.allowed.has(:work) {
        <button
          class="primary"
          aria-label="Mark {@title} done"
          on.click={
            if has_unsent_note(step) { return router.push(href) }
            await Server.work.mark_done(@decision.seen)
            announce_done(@title)
          }
        >
          <Icon name={icons.check}/>
          "Mark done"
        </button>
      } else if step.stage is :to_inspect and job.allowed.has(:inspect) {
        <a class="button primary" href={href} aria-label="Inspect {@title}">
          <Icon name={icons.eye}/>
          "Inspect"
        </a>
      } else {
        <StageBadge step={step}/>
      }
    </div>
  </li>
}
