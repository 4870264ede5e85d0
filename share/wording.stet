// Words that the page shows ahead of time, and the server gives as its refusal.
pub const step_is_kept =
  "This step has been reopened, so it can't be removed. If the work is no longer wanted, reword it."

pub const step_is_reported = "This step can't be removed while it has an unanswered report."

pub const step_has_final_photos =
  "This step can't be removed, since its photos were once approved. You can still reword it."

pub fn step_is_covered(by: Str) -> Text {
  "This approval can't be undone while “{by}” covers the work. You can still ask for rework."
}

pub const report_is_own = "You made this report yourself, so another mentor has to answer it."
