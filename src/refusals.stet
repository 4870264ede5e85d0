// Puts a sheet's refusals in the words of whoever was refused.
import calls { CallError }
import ../share/wording
import ./sheet { Refusal, max_steps, max_unanswered }

pub fn explain(refusal: Refusal) -> CallError {
  match refusal {
    :no_such_step => calls.invalid("That step has been removed from the job.")
    :out_of_date => calls.invalid(out_of_date).with_code("changed_elsewhere")
    :photos_changed => calls.invalid(photos_changed).with_code("changed_elsewhere")
    :held_back(title) => calls.invalid("Don't cover it yet: “{title}” hasn't been approved.")
    :not_open => calls.invalid("That step is already done.")
    :not_waiting => calls.invalid("That step isn't waiting to be inspected.")
    :still_open => calls.invalid("That step hasn't been done yet, so there's nothing to redo.")
    :own_work => calls.forbidden("You did this step yourself, so another mentor has to approve it.")
    :too_many_steps => calls.invalid("A job can have up to {max_steps} steps.")
    :not_empty => calls.invalid("This job already has steps, so none were copied.")
    :plan_is_fixed => calls.invalid("That step has been done. To change it, ask for rework first.")
    :kept => calls.invalid(wording.step_is_kept)
    :not_earlier => calls.invalid("A step can only cover steps that come before it on the sheet.")
    :out_of_order(top, below) => calls.invalid("“{top}” covers “{below}”, so it has to come later.")
    :too_many_reports => calls.invalid("A job can have up to {max_unanswered} unanswered reports.")
    :on_hold => calls.invalid(on_hold)
    :reported => calls.invalid(wording.step_is_reported)
    :answered => calls.invalid("That report has already been answered.")
    :own_report => calls.forbidden(wording.report_is_own)
    :too_late_to_repair => calls.invalid("That step has been done. To repair it, ask for rework.")
    :not_approved => calls.invalid("That step isn't approved, so there's nothing to undo.")
    :others_approval => calls.forbidden(others_approval)
    :too_late_to_undo => calls.invalid(too_late_to_undo)
    :covered(title) => calls.invalid(wording.step_is_covered(title))
    :has_final_photos => calls.invalid(wording.step_has_final_photos)
  }
}

pub const not_a_picture = "Choose a JPEG, PNG, GIF or WebP picture."

const out_of_date =
  "This step has changed since your screen showed it, so nothing was saved. Look at it again."

const photos_changed = "This step's photos have changed since you looked, so nothing was saved."

const on_hold =
  "A problem has been reported with this step, or with work beneath it. That needs an answer first."

const others_approval = "You can only undo an approval that you gave. You can still ask for rework."

const too_late_to_undo =
  "An approval can only be undone for ten minutes. You can still ask for rework."
