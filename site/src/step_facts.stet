// What the page works out about a step, from the sheet that the server sent.
import ../../share/wording
import ../../src/job_sheet { JobSheet, ShownStep }

// It's neither done nor approved, whether or not it can go ahead.
pub fn is_open(step: ShownStep) -> Bool { step.stage is :ready | :held }

// The numbers of the unapproved steps directly beneath this one.
pub fn waiting_for(job: JobSheet, step: ShownStep) -> List<Int> {
  step.covers.filter(number => job.steps[number - 1].stage != :approved)
}

// The numbers of the steps over this one that are done or approved. They stop an undo of its
// approval, and its rework reopens them.
pub fn covering_work(job: JobSheet, step: ShownStep) -> List<Int> {
  step.over.filter(number => not is_open(job.steps[number - 1]))
}

pub table WhyKept | words: Str {
  reopened        | wording.step_is_kept
  final_photos    | wording.step_has_final_photos
  reported        | wording.step_is_reported
}

// The page gives no reason for keeping a step that isn't open, since that can't be edited either.
pub type Removal = offered | not_open | refused(WhyKept)

// The reasons are in the order that `Sheet.remove` tries them, so this gives the one that it would.
pub fn removal(step: ShownStep) -> Removal {
  if not is_open(step) { return :not_open }
  if step.attempt > 1 { return :refused(:reopened) }
  if step.has_final_photos { return :refused(:final_photos) }
  if step.is_reported { return :refused(:reported) }
  :offered
}
