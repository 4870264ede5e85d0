// The addresses that open a step's panel. A link to redone work, whether that's waiting or
// approved, names its attempt, and the panel approves no other until the mentor looks again.
import ../../src/job_sheet { ShownStep }
import ./step_facts { is_open }

// An address that names no attempt is taken to mean this one.
pub const first_attempt = 1

// Opens the panel over the job's sheet.
pub fn on_sheet(step: ShownStep) -> Href {
  with_attempt("/jobs/{step.target.job_id}?step={step.id}", step)
}

// Opens the panel over the first screen.
pub fn on_today(step: ShownStep) -> Href {
  with_attempt("/?job={step.target.job_id}&step={step.id}", step)
}

// Approved work counts as redone, so that its panel doesn't take an undo for rework.
fn with_attempt(address: Href, step: ShownStep) -> Href {
  is_redone = not is_open(step) and step.attempt > first_attempt
  if is_redone { "{address}&attempt={step.attempt}" } else { address }
}
