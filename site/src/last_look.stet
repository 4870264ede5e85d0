// What the mentor has seen of a step, and so whether its panel offers Approve.
//
// The server refuses an approval of any version but the latest. A panel keeps up with changes,
// though, so it would send the latest for work that was redone while it lay open on a bench. It has
// to be told to move on to a new attempt, and likewise to new photos.
import ../../src/job_sheet { JobSheet, ShownStep }
import ../../src/photos { Album }
import ./report_notes { reports_holding_up }

// What the mentor last chose to look at. It's kept in the screen's address, so that it lasts
// through a reload, or a spell in which the panel isn't drawn. The link that opens the panel gives
// the attempt. `photos` is the album's `changes_by_others`, and is none until that's first shown.
pub data Sight { attempt: Int, photos: Int? }

// Each Int is the `photos` that an approval would send.
pub type Approval =
  | absent             // They have nothing to approve here, or the photos have yet to appear.
  | other_attempt      // The panel has no forms until they look again.
  | other_photos(Int)  // Approve is disabled until they look again.
  | waiting(Int)       // It's disabled until a report is answered, or a reload has the photos.
  | offered(Int)

// `on.look` has to keep its value, which is `seen` from then on.
pub helper last_look(job: JobSheet, album: Album?, seen: Sight, on.look: Sight) {
  live photos_shown = album?.version.changes_by_others

  pub live have_photos_changed =
    (seen.photos, @photos_shown) is (some(then), some(now)) and then != now

  task first_look {
    run while seen.photos is none and @photos_shown is not none and not job.allowed.has(:work)

    on.look(Sight { ..seen, photos: @photos_shown })
  }

  pub fn look_again(step: ShownStep) {
    on.look(Sight { attempt: step.attempt, photos: @photos_shown })
    Window.focus("step-photos")
  }

  pub fn approval(step: ShownStep) -> Approval {
    if not job.allowed.has(:inspect) or step.stage is not :to_inspect { return :absent }
    if step.attempt != seen.attempt { return :other_attempt }
    photos = seen.photos else return :absent
    if @have_photos_changed { return :other_photos(photos) }
    if album is none or not reports_holding_up(job, step).is_empty() { return :waiting(photos) }
    :offered(photos)
  }
}

// Says what has changed since the mentor looked, if that stops them from approving.
pub view LookAgain(step: ShownStep, look: last_look) {
  // An address can be older than its panel, so it doesn't say when that was opened.
  var attempt_when_opened = step.attempt

  match look.approval(step) {
    :other_attempt => <div class="step-form" role="alert">
      <p>
        if step.attempt > @attempt_when_opened {
          "This step was reworked after you opened it"
        } else {
          "This step is at attempt {step.attempt}"
        }
        ", so you can't approve it from here until you've looked again."
        if look.have_photos_changed { " Its photos have changed too." }
      </p>
      <button on.click={look.look_again(step)}>"Inspect attempt {step.attempt}"</button>
    </div>
    :other_photos(_) => <div class="step-form" role="alert">
      <p>
        "This step's photos have changed since you opened it, so you can't approve it until you've looked again."
      </p>
      <button on.click={look.look_again(step)}>"Look again"</button>
    </div>
    :absent | :waiting(_) | :offered(_) => {}
  }
}
