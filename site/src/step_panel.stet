// One step in full, in a drawer. This is the only place where work is approved, so the mentor has
// seen what was asked for and what the apprentice said.
import calls
import icons { Icon }
import widgets/dialog
import ../../src/job_sheet { JobSheet, ShownStep }
import ./job_record { StepHistory }
import ./stages { StageBadge, StepChips, StepNumber, look_of }
import ./step_forms { DoneForm, InspectForm, TakeBackButton }
import ./step_photos { StepPhotos }
import ./step_row { MarkLine, SetbackNote, waiting_for }

// `attempt` is the one that the mentor chose to inspect, which panel_links.stet puts in the
// address.
pub view StepPanel(job: JobSheet, step_id: Int, edit attempt: Int, on.close) {
  step = job.steps.first_where(it => it.id == step_id) else return

  <dialog.Sheet side={:right} class="step-panel" aria-label={step.plan.title} on.close={on.close()}>
    <header>
      <StepNumber step={step}/>
      <hgroup>
        <h2>{step.plan.title}</h2>
        <p>"{job.details.title} · {job.details.van}"</p>
      </hgroup>
      <button class="ghost icon" aria-label="Close" on.click={on.close()}>
        <Icon name={icons.x}/>
      </button>
    </header>
    <Standing job={job} step={step}/>
    if not step.plan.instructions.is_blank() {
      <section><h3>"Instructions"</h3><p class="typed">{step.plan.instructions}</p></section>
    }
    if not step.covers.is_empty() or not step.over.is_empty() {
      <section class="neighbors">
        <StepChips label="Covers" steps={job.steps} numbers={step.covers}/>
        <StepChips label="Gets covered by" steps={job.steps} numbers={step.over}/>
      </section>
    }
    <StepPhotos job={job} step={step} key={step.id}/>
    <Actions job={job} step={step} attempt={edit @attempt} key={step.id} on.finish={on.close()}/>
    <StepHistory job_id={job.id} step_id={step.id}/>
  </dialog.Sheet>
}

// Where the step stands, and why.
view Standing(job: JobSheet, step: ShownStep) {
  <section>
    <div class="row">
      <StageBadge step={step}/>
      if step.attempt > 1 { <span class="badge">"Attempt {step.attempt}"</span> }
      <MarkLine step={step}/>
    </div>
    if step.mark is some(mark) and not mark.note.is_blank() {
      <p class="callout typed" data-look={look_of(step).name}>{mark.note}</p>
    }
    <SetbackNote job={job} step={step}/>
    if step.stage is :held {
      <div class="callout" data-look="held">
        <strong>"Don't start this yet."</strong>
        <StepChips label="Waiting for" steps={job.steps} numbers={waiting_for(job, step)}/>
      </div>
    }
  </section>
}

// The server refuses an approval of any version but the latest. This panel keeps up with changes,
// though, so it would send the latest for work that was redone while it lay open on a bench. It
// has to be told to move on to the new attempt.
view Actions(job: JobSheet, step: ShownStep, edit attempt: Int, on.finish) {
  if job.allowed.has(:inspect) and step.stage is :to_inspect and step.attempt != @attempt {
    <div class="step-form" role="alert">
      <p>
        "This step was reworked after you opened it, so you can't approve it from here until you've looked again."
      </p>
      <button on.click={@attempt = step.attempt}>"Inspect attempt {step.attempt}"</button>
    </div>
  } else {
    <Forms job={job} step={step} key={step.attempt} on.finish={on.finish()}/>
  }
}

// The decision outlasts the forms, so it also notices a step that's taken back and done again.
view Forms(job: JobSheet, step: ShownStep, on.finish) {
  live decision = calls.deciding_on(step.target)

  if job.allowed.has(:work) {
    match step.stage {
      :ready => <DoneForm step={step} seen={@decision.seen} on.finish={on.finish()}/>
      :to_inspect => <TakeBackButton seen={@decision.seen}/>
      else => {}
    }
  } else if job.allowed.has(:inspect) and step.stage is :to_inspect | :approved {
    <InspectForm job={job} step={step} seen={@decision.seen} on.finish={on.finish()}/>
  }
}
