// A step's unanswered reports in its panel, and the form that makes one.
import drafts
import editing { Draft }
import icons { Icon }
import widgets/toasts
import ../../share/wording
import ../../src/job_sheet { JobSheet, ShownReport, ShownStep }
import ../../src/report { Words }
import ../../src/reports
import ./answer_form { AnswerForm }
import ./layout { Field, TextArea }
import ./report_notes { ReportBadge, ReportLine, ReportPhoto }

pub view StepReports(job: JobSheet, step: ShownStep, on.answer) {
  for report in job.unanswered if report.step_number == step.number {
    <section class="callout report" data-look="reported" aria-label="Report {report.number}">
      <div class="row">
        <ReportBadge label="Report {report.number}"/><ReportLine report={report}/>
      </div>
      <p class="typed">{report.words}</p>
      if report.has_photo { <ReportPhoto job_id={job.id} number={report.number}/> }
      if job.allowed.has(:answer) {
        if report.is_own {
          <p class="muted">{wording.report_is_own}</p>
        } else {
          <AnswerForm job={job} step={step} number={report.number} on.finish={on.answer()}/>
        }
      }
    </section>
  }
}

// A problem is still a problem after rework, so this draft isn't about one attempt.
fn draft_name(step: ShownStep) -> Text { "/{step.target.job_id}/{step.id}/report" }

pub view ReportAProblem(job: JobSheet, step: ShownStep) {
  var is_writing = drafts.exists(draft_name(step))

  if @is_writing {
    <ReportForm job={job} step={step} on.close={@is_writing = false}/>
  } else {
    <div class="step-form">
      <p class="muted">"Found something wrong? Tell {job.mentor} before it's covered."</p>
      <button on.click={@is_writing = true}><Icon name={icons.flag}/>"Report a problem…"</button>
    </div>
  }
}

view ReportForm(job: JobSheet, step: ShownStep, on.close) {
  var words = Draft<Words>.blank()

  <form
    class="step-form"
    edits={edit @words}
    key={draft_name(step)}
    on.submit={
      await Server.reports.add(job.id, step.id, form)
      toasts.show(
        "You reported a problem with “{step.plan.title}”. Leave it uncovered.",
        kind: :success,
      )
      await on.close()
    }
  >
    <TextArea label="What's wrong?" value={edit @words} required autofocus/>
    <Field
      label="Photo (optional)"
      type="file"
      name="photo"
      accept="image/jpeg,image/png,image/webp"
    />
    <drafts.Autosave name={draft_name(step)}/>
    <p class="muted">
      "This holds the step, and all that covers it, until {job.mentor} answers. It can't be edited or withdrawn."
    </p>
    <footer>
      <button
        type="button"
        on.click={
          form.reset()
          on.close()
        }
      >
        "Cancel"
      </button>
      <button class="primary"><Icon name={icons.flag}/>"Send report"</button>
    </footer>
  </form>
}
