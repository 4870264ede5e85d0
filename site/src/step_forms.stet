// What the apprentice and the mentor can do to a step.
import calls { Seen }
import drafts
import editing { Draft }
import icons { Icon }
import widgets/toasts
import ../../share/wording
import ../../src/job { PhotoVersion, Target }
import ../../src/job_sheet { JobSheet, ShownStep }
import ../../src/step { Note, Reason }
import ../../src/work
import ./last_look { Approval }
import ./layout { TextArea }
import ./stages { StepChips }
import ./step_facts { covering_work }

// A tap beside the panel closes it, so its forms keep drafts. A draft is about one attempt, and the
// slash lets it follow the panel from one screen to another.
fn draft_name(step: ShownStep, purpose: Str) -> Text {
  "/{step.target.job_id}/{step.id}/{step.attempt}/{purpose}"
}

// Each of the device's tabs can have one.
fn note_drafts(step: ShownStep) -> List<drafts.Summary> {
  drafts.all.filter(draft => draft.place == draft_name(step, "done"))
}

// A draft that has no form and nothing to show is only spaces.
pub fn has_unsent_note(step: ShownStep) -> Bool {
  note_drafts(step).any(draft => draft.has_form or not draft.unshown.is_empty())
}

pub view DoneForm(step: ShownStep, seen: Seen<Target>, on.finish) {
  var note = Draft<Note>.blank()
  live has_other_note = note_drafts(step).any(draft => not draft.unshown.is_empty())

  <form
    class="step-form"
    edits={edit @note}
    key={draft_name(step, "done")}
    on.submit={
      await Server.work.mark_done(seen, form)
      announce_done(step.plan.title)
      await on.finish()
    }
  >
    <TextArea
      label="Note for your mentor"
      value={edit @note}
      placeholder="Optional: readings, parts, doubts"
      form-problem={if @has_other_note { "Continue with the note below, or discard it." }}
    />
    <drafts.Autosave name={draft_name(step, "done")}/>
    <button class="primary"><Icon name={icons.check}/>"Mark done"</button>
  </form>
}

pub fn announce_done(title: Str) {
  toasts.show("“{title}” is waiting to be inspected. Leave it uncovered.", kind: :success)
}

pub view TakeBackButton(seen: Seen<Target>) {
  <div class="step-form">
    <p class="muted">"Not finished after all? You can take it back until it's approved."</p>
    <button on.click={await Server.work.take_back(seen)}>
      <Icon name={icons.undo_2}/>
      "Take it back"
    </button>
  </div>
}

// This is about one approval, so give it the step's version as its key.
pub view UndoApproval(job: JobSheet, step: ShownStep, seen: Seen<Target>, on.finish) {
  live reply = Server.work.time_to_undo(job.id, step.id)
  live time_left = @reply else none
  var is_too_late = false

  task count_down {
    restart on @time_left

    await sleep(@time_left else return)
    @is_too_late = true
  }

  if @time_left is none or @is_too_late { return }

  <div class="step-form">
    if covering_work(job, step).first() is some(number) {
      <p class="muted">{wording.step_is_covered(job.steps[number - 1].plan.title)}</p>
    } else {
      <p class="muted">
        "Approved it by mistake? You can undo that within ten minutes of approving."
      </p>
      <button
        on.click={
          await Server.work.undo_approval(seen)
          toasts.show("“{step.plan.title}” is waiting to be inspected again.")
          await on.finish()
        }
      >
        <Icon name={icons.undo_2}/>
        "Undo approval"
      </button>
    }
  </div>
}

pub view InspectForm(
  job: JobSheet,
  step: ShownStep,
  seen: Seen<Target>,
  approval: Approval,
  on.finish,
) {
  var is_sending_back = drafts.exists(draft_name(step, "rework"))

  if @is_sending_back {
    <ReworkForm
      job={job}
      step={step}
      seen={seen}
      on.cancel={@is_sending_back = false}
      on.finish={on.finish()}
    />
  } else if step.stage is :approved {
    <div class="step-form">
      <p class="muted">"Found a problem since? Reopening it also reopens whatever covers it."</p>
      <button on.click={@is_sending_back = true}><Icon name={icons.rotate_ccw}/>"Reopen…"</button>
    </div>
  } else if approval is :offered(photos_seen) | :waiting(photos_seen) | :other_photos(photos_seen) {
    // Looking again starts a new decision, and the note comes back from its draft.
    <ApproveForm
      key={photos_seen}
      step={step}
      seen={seen}
      photos_seen={photos_seen}
      may_approve={approval is :offered(_)}
      on.send_back={@is_sending_back = true}
      on.finish={on.finish()}
    />
  }
}

view ApproveForm(
  step: ShownStep,
  seen: Seen<Target>,
  photos_seen: Int,
  may_approve: Bool,
  on.send_back,
  on.finish,
) {
  live photos = calls.deciding_on(PhotoVersion { changes_by_others: photos_seen })
  var note = Draft<Note>.blank()

  <form
    class="step-form"
    edits={edit @note}
    key={draft_name(step, "approval")}
    on.submit={
      await Server.work.approve(seen, @photos.seen, form)
      toasts.show("You approved “{step.plan.title}”.", kind: :success)
      await on.finish()
    }
  >
    <TextArea
      label="Note for the record"
      value={edit @note}
      placeholder="Optional: what you checked"
    />
    <drafts.Autosave name={draft_name(step, "approval")}/>
    <footer>
      <button type="button" on.click={on.send_back()}>
        <Icon name={icons.rotate_ccw}/>
        "Ask for rework…"
      </button>
      <button class="primary" disabled={not may_approve}>
        <Icon name={icons.check}/>"Approve"
      </button>
    </footer>
  </form>
}

view ReworkForm(job: JobSheet, step: ShownStep, seen: Seen<Target>, on.cancel, on.finish) {
  var reason = Draft<Reason>.blank()

  <form
    class="step-form"
    edits={edit @reason}
    key={draft_name(step, "rework")}
    on.submit={
      await Server.work.reopen(seen, form)
      toasts.show("“{step.plan.title}” has gone back for rework.")
      await on.finish()
    }
  >
    <TextArea label="What needs redoing?" value={edit @reason} required autofocus/>
    <drafts.Autosave name={draft_name(step, "rework")}/>
    <StepChips label="This also reopens" steps={job.steps} numbers={covering_work(job, step)}/>
    <footer>
      <button
        type="button"
        on.click={
          form.reset()
          on.cancel()
        }
      >
        "Cancel"
      </button>
      <button class="danger">"Send back"</button>
    </footer>
  </form>
}
