// One step of a job. sheet.stet has the rules that tie the steps together.

pub type Title = Text
  where not it.is_blank() and it.char_count() <= 120, "Enter a title of up to 120 characters."

pub type Note = Text where it.char_count() <= 2_000, "Keep this to 2,000 characters."

pub type Reason = Text
  where not it.is_blank() and it.char_count() <= 2_000,
    "Say what needs redoing, in up to 2,000 characters."

// What the mentor wrote. `covers` has the ids of the steps whose work this one hides.
pub data Plan { title: Title, instructions: Note = "", covers: List<Int> = [] }

// The order of `covers` means nothing, and can differ from the sheet's once steps have been moved.
pub fn Plan.means_the_same_as(self, other: Plan) -> Bool {
  @title == other.title
    and @instructions == other.instructions
    and @covers.all(id => other.covers.has(id))
    and other.covers.all(id => @covers.has(id))
}

// Who marked a step as done or approved it, and what they had to say.
pub data Mark { by: Text, at: Moment, note: Note = "" }

pub type Progress = open | done(Mark) | approved(Mark)

// Why a step has to be done again. It's `:uncovered` if that's only to reach the work beneath it.
pub type Setback = sent_back(Reason) | uncovered

pub data Step {
  id: Int,
  plan: Plan,
  progress: Progress = :open,
  setback: Setback? = none,  // This stays until the step is approved.
  attempt: Int = 1,
  revision: Int = 1,  // This goes up with every change.

  // The ids of the photos that it had when an approval was last undone. They stay final.
  final_photos: List<Text> = [],
}

// A step as someone's screen showed it.
pub data Version { step_id: Int, revision: Int }

pub fn Step.version(self) -> Version { Version { step_id: @id, revision: @revision } }
pub fn Step.covers(self, other: Step) -> Bool { @plan.covers.has(other.id) }
pub fn Step.is_open(self) -> Bool { @progress is :open }
pub fn Step.is_approved(self) -> Bool { @progress is :approved(_) }
pub fn Step.was_ever_reopened(self) -> Bool { @attempt > 1 }

pub fn Step.moved_to(self, progress: Progress) -> Step {
  Step { ..self, progress, revision: next(@revision) }
}

pub fn Step.reopened(self, setback: Setback) -> Step {
  Step { ..@moved_to(:open), setback, attempt: next(@attempt) }
}

pub fn Step.replanned(self, plan: Plan) -> Step {
  if plan == @plan { self } else { Step { ..self, plan, revision: next(@revision) } }
}

pub fn next(count: Int) -> Int { count.checked_add(1) else panic("nobody counts that far") }
