// The mentor's answer to a report.
import calls
import drafts
import editing { Draft }
import widgets/toasts
import ../../src/job_sheet { JobSheet, ShownStep }
import ../../src/report { Answer }
import ../../src/reports
import ./layout { Field, TextArea }
import ./stages { StepChips }
import ./step_facts { covering_work, is_open }

// One form serves all three answers, so the reason stays if she changes her mind, or the step
// changes under her.
pub view AnswerForm(job: JobSheet, step: ShownStep, number: Int, on.finish) {
  live decision = calls.deciding_on(step.target)
  live draft_name = "/{job.id}/answer/{number}"
  var answer = Draft<Answer>.blank()
  live chosen = Text(@answer.remedy.text())

  <form
    class="step-form"
    edits={edit @answer}
    key={@draft_name}
    on.submit={
      await Server.reports.answer(@decision.seen, number, form)
      toasts.show("You answered the report on “{step.plan.title}”.", kind: :success)
      await on.finish()
    }
  >
    <fieldset class="remedies">
      <legend>"Your answer"</legend>
      <label><input type="radio" value="go_ahead" checked={edit @answer.remedy}/>"Go ahead"</label>
      <small class="muted">"The steps stay as they are."</small>

      // A choice that no longer fits stays in view until it's changed, and the server refuses it.
      if not is_open(step) or @chosen == "rework" {
        <label><input type="radio" value="rework" checked={edit @answer.remedy}/>"Rework"</label>
        <small class="muted">"Sends back a step that's done or approved."</small>
      }
      if is_open(step) or @chosen == "repair_first" {
        <label>
          <input type="radio" value="repair_first" checked={edit @answer.remedy}/>"Repair first"
        </label>
        <small class="muted">"Puts a new step beneath one that's open."</small>
      }
    </fieldset>
    if @chosen == "repair_first" {
      <Field
        label="New step"
        value={edit @answer.remedy.repair_first.title}
        required
        autocomplete="off"
      />
      <TextArea label="Instructions" value={edit @answer.remedy.repair_first.instructions}/>
    } else if @chosen == "rework" {
      <StepChips label="This also reopens" steps={job.steps} numbers={covering_work(job, step)}/>
    }
    <TextArea label="Reason" value={edit @answer.reason} required/>
    <drafts.Autosave name={@draft_name}/>
    <button class="primary">"Send answer"</button>
  </form>
}
