// The forms that add a step and edit one.
import drafts
import editing { Draft }
import text_search
import widgets/combobox { MultiSelect, Option }
import widgets/dialog
import ../../src/job_sheet { JobSheet, ShownStep }
import ../../src/step { Plan }
import ../../src/steps
import ./layout { Field, SaveOrCancel, TextArea }

pub view NewStepForm(job: JobSheet) {
  var draft = Draft<Plan>.blank()

  <form
    class="card"
    edits={edit @draft}
    key={job.id}
    on.submit={
      await Server.steps.add(job.id, form)
      form.reset()
      Window.focus("new-step-title")
    }
  >
    <h2>"Add step {job.steps.size + 1}"</h2>
    <PlanFields id="new-step" plan={edit @draft} earlier={job.steps}/>
    <button class="primary">"Add step"</button>
  </form>
}

pub view StepEditor(job: JobSheet, step: ShownStep, on.close) {
  var draft = Draft.of(step.plan)

  <dialog.Dialog aria-label="Edit step" on.close={on.close()}>
    <form
      edits={edit @draft}
      key={step.id}
      on.submit={
        await Server.steps.revise(job.id, step.id, form)
        on.close()
      }
    >
      <h2>"Edit step {step.number}"</h2>
      <PlanFields id="edited-step" plan={edit @draft} earlier={job.steps[..step.number - 1]}/>
      <drafts.Autosave name="step {step.id}"/>
      <SaveOrCancel
        on.click={
          form.reset()
          on.close()
        }
      />
    </form>
  </dialog.Dialog>
}

view PlanFields(id: Literal, edit plan: Draft<Plan>, earlier: [ShownStep]) {
  // MultiSelect keeps its text through a reset, so each reset gets a new one.
  var resets = 0

  <Field label="Step" id="{id}-title" value={edit @plan.title} required autocomplete="off"/>
  <TextArea
    label="Instructions"
    value={edit @plan.instructions}
    placeholder="What good work looks like"
  />
  if not earlier.is_empty() or not (@plan.covers.value() else []).is_empty() {
    <CoversField
      id={id}
      covers={edit @plan.covers}
      earlier={earlier}
      key={@resets}
      on.reset={@resets += 1}
    />
  }
}

// Text that's left in this field looks like a cover and isn't one, so it stops the form.
view CoversField(id: Literal, edit covers: Draft<List<Int>>, earlier: [ShownStep], on.reset) {
  var search = ""
  live options =
    earlier.map(step => Option { value: "{step.id}", label: "{step.number}. {step.plan.title}" })

  // A step that has been moved or removed since it was chosen keeps a chip, so it can be taken off.
  live chosen = (@covers.value() else []).map(step_id => {
    copy (@options.first_where(option => option.value == "{step_id}")
      else Option { value: "{step_id}", label: "A step that's no longer earlier" })
  })

  <div class="field">
    <label for="{id}-covers">"Covers up"</label>
    <MultiSelect
      id="{id}-covers"
      placeholder="Choose earlier steps"
      chosen={@chosen}
      options={@options.filter(option => text_search.contains(option.label, @search))}
      form-part={edit @covers}
      form-problem={if not @search.is_blank() { "Pick a step from the list, or clear this text." }}
      on.search={@search = value}
      on.change={@covers.set(value.filter_map(option => option.value.to_int()))}
      on.reset={on.reset()}
    />
    <small class="muted">"This step is held back until you've approved those."</small>
  </div>
}
