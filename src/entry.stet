// An entry in a job's record. Once the floor is down, the record is all that says who checked what
// lies under it.
import server/backend_uploads { SavedFile }
import ./record_rules { names_covers, names_just, needs_an_entry, tells_of }
import ./report { Answer }
import ./sheet { Sheet }
import ./step { Step }

pub type StepEvent =
  | done
  | taken_back
  | approved
  | sent_back
  | uncovered
  | replanned
  | removed
  | approval_undone

// A step's entry keeps its title, so that it still makes sense if the step is changed or removed.
// A change of plan likewise has the titles of the steps that it stopped or began covering.
pub data StepChange {
  step_id: Int,
  title: Text,
  event: StepEvent,
  note: Text = "",
  no_longer_covers: List<Text> = [],
  now_covers: List<Text> = [],
  old_title: Text? = none,  // It's there if the title changed, unless an older release saved this.
}

// These are people's names, and not their ids.
pub data CrewChange { mentor: Text, apprentice: Text? }

pub type Detail = title | van

pub data DetailChange { detail: Detail, was: Text, now: Text }

// `title` is the step's.
pub data ReportChange { number: Int, step_id: Int, title: Text, words: Text }

// `number` is the report's.
pub data AnswerChange { number: Int, step_id: Int, title: Text, answer: Answer }

pub type Change =
  | step(StepChange)
  | crew(CrewChange)
  | detail(DetailChange)
  | report(ReportChange)
  | answer(AnswerChange)

// `name` is what the person was called at the time. Only a report has a `photo`.
pub data Entry { by: Text, name: Text, at: Moment, change: Change, photo: SavedFile? = none }

pub fn Entry.is_about_a_report(self) -> Bool { @change is :report(_) | :answer(_) }

pub fn Entry.is_about_work(self) -> Bool {
  @change is :step(it)
    and it.event is :done | :taken_back | :approved | :approval_undone | :sent_back | :uncovered
}

// What happened to each step between two versions of a sheet. Adding and moving steps are left out.
pub fn changes(was: Sheet, now: Sheet) -> List<StepChange> {
  claim every earlier in was.steps {
    if needs_an_entry(earlier, now.steps) {
      any it in result { tells_of(it, earlier, now.steps) }
    }
  }

  claim every it in result {
    any earlier in was.steps { tells_of(it, earlier, now.steps) }
  }

  claim every it in result { names_covers(it, was.steps, now.steps) }

  was.steps.filter_map(earlier => change_to(earlier, was.steps, now.steps))
}

fn change_to(earlier: Step, old_steps: [Step], steps: [Step]) -> StepChange? {
  claim if result is some(it) {
    tells_of(it, earlier, steps)
  } else {
    not needs_an_entry(earlier, steps)
  }

  claim if result is some(it) and old_steps.has(earlier) { names_covers(it, old_steps, steps) }

  step = steps.first_where(it => it.id == earlier.id) else return change(earlier, :removed)
  if step.progress == earlier.progress and step.plan == earlier.plan { return none }
  told = if step.progress == earlier.progress {
    StepChange {
      ..change(step, :replanned),
      no_longer_covers: titles_under(earlier, step, old_steps),
      now_covers: titles_under(step, earlier, steps),
    }
  } else {
    change_of_progress(earlier, step, steps)
  }

  // Only an edit renames a step. The claims are about any two sheets, though, so they need the old
  // title whatever the event.
  if step.plan.title == earlier.plan.title { return told }
  StepChange { ..told, old_title: Text(earlier.plan.title) }
}

fn change_of_progress(earlier: Step, step: Step, steps: [Step]) -> StepChange {
  match step.progress {
    :done(_) if earlier.is_approved() => change(step, :approval_undone)
    :done(mark) => change(step, :done, mark.note)
    :approved(mark) => change(step, :approved, mark.note)
    :open if step.attempt == earlier.attempt => change(step, :taken_back)
    // A step that's reopened along with the work beneath it may still have an earlier reason.
    :open if steps.any(below => earlier.covers(below) and below.is_open()) =>
      change(step, :uncovered)
    :open if step.setback is some(:sent_back(reason)) => change(step, :sent_back, reason)
    :open => change(step, :uncovered)
  }
}

// The titles of the steps that `top` covers and `other` doesn't.
fn titles_under(top: Step, other: Step, steps: [Step]) -> List<Text> {
  claim names_just(result, steps, top.plan.covers, other.plan.covers)

  steps
    .filter(below => top.covers(below) and not other.covers(below))
    .map(below => Text(below.plan.title))
}

fn change(step: Step, event: StepEvent, note: Str = "") -> StepChange {
  StepChange { step_id: step.id, title: step.plan.title, event, note }
}
