// An entry in a job's record. Once the floor is down, the record is all that says who checked what
// lies under it.
import ./sheet { Sheet }
import ./step { Step }

pub type StepEvent = done | taken_back | approved | sent_back | uncovered | replanned | removed

// A step's entry keeps its title, so that it still makes sense if the step is changed or removed.
pub data StepChange { step_id: Int, title: Text, event: StepEvent, note: Text = "" }

// These are people's names, and not their ids.
pub data CrewChange { mentor: Text, apprentice: Text? }

pub type Change = step(StepChange) | crew(CrewChange)

// `name` is what the person was called at the time.
pub data Entry { by: Text, name: Text, at: Moment, change: Change }

// What happened to each step between two versions of a sheet. Adding and moving steps are left out.
pub fn changes(was: Sheet, now: Sheet) -> List<StepChange> {
  was.steps.filter_map(earlier => {
    step = now.steps.first_where(it => it.id == earlier.id) else return change(earlier, :removed)
    if step == earlier { none } else { change_between(earlier, step) }
  })
}

fn change_between(earlier: Step, step: Step) -> StepChange {
  if step.plan != earlier.plan { return change(step, :replanned) }
  match step.progress {
    :done(mark) => change(step, :done, mark.note)
    :approved(mark) => change(step, :approved, mark.note)
    :open if step.attempt == earlier.attempt => change(step, :taken_back)
    :open if step.setback is some(:sent_back(reason)) => change(step, :sent_back, reason)
    :open => change(step, :uncovered)
  }
}

fn change(step: Step, event: StepEvent, note: Str = "") -> StepChange {
  StepChange { step_id: step.id, title: step.plan.title, event, note }
}
