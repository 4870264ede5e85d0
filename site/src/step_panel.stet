// One step in full, in a drawer. This is the only place where work is approved, so the mentor has
// seen what was asked for and what the apprentice said.
import calls
import icons { Icon }
import widgets/dialog
import ../../src/job_sheet { JobSheet, ShownStep }
import ../../src/photos
import ./job_record { StepHistory }
import ./report_notes { HoldChips, reports_holding_up }
import ./stages { StageBadge, StepChips, StepNumber, look_of }
import ./step_forms { DoneForm, InspectForm, TakeBackButton, UndoApproval }
import ./step_photos { StepPhotos }
import ./step_reports { ReportAProblem, StepReports }
import ./step_row { KeptNote, MarkLine, SetbackNote, waiting_for }

// `attempt` is the one that the mentor chose to inspect, which panel_links.stet puts in the
// address. `photos_seen` is kept there too, and is the album's `changes_by_others` as it was when
// the panel first showed it, or when they last chose to look again.
pub view StepPanel(
  job: JobSheet,
  step_id: Int,
  edit attempt: Int,
  edit photos_seen: Int?,
  on.close,
) {
  live album = Server.photos.of_step(job.id, step_id)
  live photo_changes = @album?.version.changes_by_others

  task first_look {
    run while @photos_seen is none and @photo_changes is not none and not job.allowed.has(:work)

    @photos_seen = @photo_changes
  }

  step = job.steps.first_where(it => it.id == step_id) else return

  <dialog.Sheet side={:right} class="step-panel" aria-label={step.plan.title} on.close={on.close()}>
    <header>
      <StepNumber step={step}/>
      <hgroup>
        <h2>{step.plan.title}</h2>
        <p>"{job.details.title} · {job.details.van}"</p>
      </hgroup>
      <button class="ghost icon" aria-label="Close" on.click={on.close()}>
        <Icon name={icons.x}/>
      </button>
    </header>
    <Standing job={job} step={step}/>
    <StepReports job={job} step={step} on.answer={on.close()}/>
    if not step.plan.instructions.is_blank() {
      <section><h3>"Instructions"</h3><p class="typed">{step.plan.instructions}</p></section>
    }
    if not step.covers.is_empty() or not step.over.is_empty() {
      <section class="neighbors">
        <StepChips label="Covers" steps={job.steps} numbers={step.covers}/>
        <StepChips label="Gets covered by" steps={job.steps} numbers={step.over}/>
      </section>
    }
    <StepPhotos job={job} step={step} all={@album?.photos else []} key={step.id}/>
    <Actions
      job={job}
      step={step}
      attempt={edit @attempt}
      photos_seen={edit @photos_seen}
      photo_changes={@photo_changes}
      key={step.id}
      on.finish={on.close()}
    />
    if job.allowed.has(:work) { <ReportAProblem job={job} step={step} key={step.id}/> }
    <StepHistory job_id={job.id} step_id={step.id}/>
  </dialog.Sheet>
}

// Where the step stands, and why.
view Standing(job: JobSheet, step: ShownStep) {
  <section>
    <div class="row">
      <StageBadge step={step}/>
      if step.attempt > 1 { <span class="badge">"Attempt {step.attempt}"</span> }
      <MarkLine step={step}/>
    </div>
    if step.mark is some(mark) and not mark.note.is_blank() {
      <p class="callout typed" data-look={look_of(step).name}>{mark.note}</p>
    }
    <SetbackNote job={job} step={step}/>
    if job.allowed.has(:plan) { <KeptNote step={step}/> }
    if step.stage is :held {
      <div class="callout" data-look="held">
        <strong>"Don't start this yet."</strong>
        <StepChips label="Waiting for" steps={job.steps} numbers={waiting_for(job, step)}/>
        <HoldChips job={job} step={step}/>
      </div>
    } else if not reports_holding_up(job, step).is_empty() {
      <div class="callout" data-look="held"><HoldChips job={job} step={step}/></div>
    }
  </section>
}

// The server refuses an approval of any version but the latest. This panel keeps up with changes,
// though, so it would send the latest for work that was redone while it lay open on a bench. It
// has to be told to move on to the new attempt, and likewise to new photos.
view Actions(
  job: JobSheet,
  step: ShownStep,
  edit attempt: Int,
  edit photos_seen: Int?,
  photo_changes: Int?,
  on.finish,
) {
  // An address can be older than its panel, so `attempt` doesn't say when that was opened.
  var attempt_when_opened = step.attempt
  live is_inspecting = job.allowed.has(:inspect) and step.stage is :to_inspect
  live have_photos_changed =
    (@photos_seen, photo_changes) is (some(seen), some(now)) and seen != now

  fn look_again() {
    @attempt = step.attempt
    @photos_seen = photo_changes
    Window.focus("step-photos")
  }

  if @is_inspecting and step.attempt != @attempt {
    <div class="step-form" role="alert">
      <p>
        if step.attempt > @attempt_when_opened {
          "This step was reworked after you opened it"
        } else {
          "This step is at attempt {step.attempt}"
        }
        ", so you can't approve it from here until you've looked again."
        if @have_photos_changed { " Its photos have changed too." }
      </p>
      <button on.click={look_again()}>"Inspect attempt {step.attempt}"</button>
    </div>
  } else {
    if @is_inspecting and @have_photos_changed {
      <div class="step-form" role="alert">
        <p>
          "This step's photos have changed since you opened it, so you can't approve it until you've looked again."
        </p>
        <button on.click={look_again()}>"Look again"</button>
      </div>
    }
    <Forms
      job={job}
      step={step}
      photos_seen={@photos_seen}
      has_seen_latest={@photos_seen == photo_changes}
      key={step.attempt}
      on.finish={on.finish()}
    />
  }
}

// The decision outlasts the forms, so it also notices a step that's taken back and done again.
view Forms(job: JobSheet, step: ShownStep, photos_seen: Int?, has_seen_latest: Bool, on.finish) {
  live decision = calls.deciding_on(step.target)

  if job.allowed.has(:work) {
    match step.stage {
      :ready => <DoneForm step={step} seen={@decision.seen} on.finish={on.finish()}/>
      :to_inspect => <TakeBackButton seen={@decision.seen}/>
      else => {}
    }
  } else if job.allowed.has(:inspect) and step.stage is :to_inspect | :approved {
    if step.stage is :approved {
      <UndoApproval
        job={job}
        step={step}
        seen={@decision.seen}
        key={step.target.version.revision}
        on.finish={on.finish()}
      />
    }
    <InspectForm
      job={job}
      step={step}
      seen={@decision.seen}
      photos_seen={photos_seen}
      has_seen_latest={has_seen_latest}
      on.finish={on.finish()}
    />
  }
}
