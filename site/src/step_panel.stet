// One step in full, in a drawer. This is the only place where work is approved, so the mentor has
// seen what was asked for and what the apprentice said.
import calls
import icons { Icon }
import widgets/dialog
import ../../src/job_sheet { JobSheet, ShownStep }
import ../../src/photos
import ./job_record { StepHistory }
import ./last_look { Approval, LookAgain, Sight, last_look }
import ./report_notes { HoldChips, reports_holding_up }
import ./stages { StageBadge, StepChips, StepNumber, look_of }
import ./step_facts { is_open, removal, waiting_for }
import ./step_forms { DoneForm, InspectForm, TakeBackButton, UndoApproval }
import ./step_notes { KeptNote, MarkLine, SetbackNote }
import ./step_photos { StepPhotos }
import ./step_reports { ReportAProblem, StepReports }

// `attempt_seen` and `photos_seen` are the two parts of a `Sight`, as the screen's address has
// them.
pub view StepPanel(
  job: JobSheet,
  step_id: Int,
  edit attempt_seen: Int,
  edit photos_seen: Int?,
  on.close,
) {
  live album = Server.photos.of_step(job.id, step_id)
  live look = last_look(
    job,
    @album,
    Sight { attempt: @attempt_seen, photos: @photos_seen },
    on.look: (@attempt_seen, @photos_seen) = (value.attempt, value.photos),
  )

  step = job.steps.first_where(it => it.id == step_id) else return
  approval = @look.approval(step)

  <dialog.Sheet side={:right} class="step-panel" aria-label={step.plan.title} on.close={on.close()}>
    <header>
      <StepNumber step={step}/>
      <hgroup>
        <h2>{step.plan.title}</h2>
        <p>"{job.details.title} · {job.details.van}"</p>
      </hgroup>
      <button class="ghost icon" aria-label="Close" on.click={on.close()}>
        <Icon name={icons.x}/>
      </button>
    </header>
    <Standing job={job} step={step}/>
    <StepReports job={job} step={step} on.answer={on.close()}/>
    if not step.plan.instructions.is_blank() {
      <section><h3>"Instructions"</h3><p class="typed">{step.plan.instructions}</p></section>
    }
    if not step.covers.is_empty() or not step.over.is_empty() {
      <section class="neighbors">
        <StepChips label="Covers" steps={job.steps} numbers={step.covers}/>
        <StepChips label="Gets covered by" steps={job.steps} numbers={step.over}/>
      </section>
    }
    <StepPhotos job={job} step={step} all={@album?.photos else []} key={step.id}/>
    <LookAgain step={step} look={@look} key={step.id}/>
    if approval is not :other_attempt {
      <Forms
        job={job}
        step={step}
        approval={approval}
        key={(step.id, step.attempt)}
        on.finish={on.close()}
      />
    }
    if job.allowed.has(:work) { <ReportAProblem job={job} step={step} key={step.id}/> }
    <StepHistory job_id={job.id} step_id={step.id}/>
  </dialog.Sheet>
}

// Where the step stands, and why.
view Standing(job: JobSheet, step: ShownStep) {
  <section>
    <div class="row">
      <StageBadge step={step}/>
      if step.attempt > 1 { <span class="badge">"Attempt {step.attempt}"</span> }
      <MarkLine step={step}/>
    </div>
    if step.mark is some(mark) and not mark.note.is_blank() {
      <p class="callout typed" data-look={look_of(step).name}>{mark.note}</p>
    }
    <SetbackNote job={job} step={step}/>

    // The other reasons are given only under Edit steps.
    if job.allowed.has(:plan) and removal(step) is :refused(:reopened) {
      <KeptNote why={:reopened}/>
    }
    if step.stage is :held {
      <div class="callout" data-look="held">
        <strong>"Don't start this yet."</strong>
        <StepChips label="Waiting for" steps={job.steps} numbers={waiting_for(job, step)}/>
        <HoldChips job={job} step={step}/>
      </div>
    } else if not reports_holding_up(job, step).is_empty() {
      <div class="callout" data-look="held"><HoldChips job={job} step={step}/></div>
    }
  </section>
}

// The decision outlasts the forms, so it also notices a step that's taken back and done again.
view Forms(job: JobSheet, step: ShownStep, approval: Approval, on.finish) {
  live decision = calls.deciding_on(step.target)

  if job.allowed.has(:work) {
    match step.stage {
      :ready => <DoneForm step={step} seen={@decision.seen} on.finish={on.finish()}/>
      :to_inspect => <TakeBackButton seen={@decision.seen}/>
      else => {}
    }
  } else if job.allowed.has(:inspect) and not is_open(step) {
    if step.stage is :approved {
      <UndoApproval
        job={job}
        step={step}
        seen={@decision.seen}
        key={step.target.version.revision}
        on.finish={on.finish()}
      />
    }
    <InspectForm
      job={job}
      step={step}
      seen={@decision.seen}
      approval={approval}
      on.finish={on.finish()}
    />
  }
}
