// The addresses that open a step's panel. A link to redone work names the attempt that's waiting,
// and the panel approves no other. That's kept in the address, and not in the panel, so that it
// lasts through a reload, or a spell in which the panel isn't drawn.
import ../../src/job_sheet { ShownStep }

pub const first_attempt = 1

// Opens the panel over the job's sheet.
pub fn on_sheet(step: ShownStep) -> Href {
  job_id = step.target.job_id
  if is_redone(step) {
    "/jobs/{job_id}?step={step.id}&attempt={step.attempt}"
  } else {
    "/jobs/{job_id}?step={step.id}"
  }
}

// Opens the panel over the first screen.
pub fn on_today(step: ShownStep) -> Href {
  job_id = step.target.job_id
  if is_redone(step) {
    "/?job={job_id}&step={step.id}&attempt={step.attempt}"
  } else {
    "/?job={job_id}&step={step.id}"
  }
}

// Approved work counts, so that its panel doesn't take an undo for rework.
fn is_redone(step: ShownStep) -> Bool {
  step.stage is :to_inspect | :approved and step.attempt > first_attempt
}
