// A job as its screen shows it. Steps are referred to by `number`, which counts from 1.
import server/backend { User }
import ./access { Action }
import ./account
import ./history
import ./job { Crew, Details, Job, Target }
import ./outlook { Stage, Tally }
import ./report { Report }
import ./state { State }
import ./step { Mark, Plan, Setback, Step }

pub data ShownMark { name: Text, at: Moment, note: Text }

pub data ShownStep {
  key id: Int,
  number: Int,
  target: Target,
  plan: Plan,
  stage: Stage,
  mark: ShownMark?,
  setback: Setback?,
  attempt: Int,
  covers: List<Int>,      // The steps directly beneath it.
  over: List<Int>,        // The steps over it, through every layer.
  in_the_way: List<Int>,  // Those to take off before it's redone, from the top down.
  frees: Int,
  is_reported: Bool,       // It has an unanswered report of its own.
  has_final_photos: Bool,  // These are from an approval that was undone.
}

pub data ShownReport {
  key number: Int,
  step_number: Int,
  words: Text,
  has_photo: Bool,
  name: Text,
  at: Moment,
  holding_up: List<Int>,  // The steps that it holds and that aren't approved.
  is_own: Bool,
}

pub data JobSheet {
  key id: Text,
  details: Details,
  crew: Crew,
  mentor: Text,
  apprentice: Text?,
  steps: List<ShownStep>,
  unanswered: List<ShownReport>,
  tally: Tally,
  is_finished: Bool,
  allowed: List<Action>,
}

export query get(user: User, db: State, job_id: Text) -> JobSheet {
  shown(db, user, access.job(db, user, job_id, :read))
}

pub fn shown(db: State, user: User, job: Job) -> JobSheet {
  // Each step is shown in its place, at its own stage, and as the version that's saved.
  claim result.id == job.id and result.steps.size == job.sheet.steps.size
  claim every i in 0..job.sheet.steps.size {
    result.steps[i].plan == job.sheet.steps[i].plan
      and result.steps[i].stage == outlook.stage(job.sheet, i)
      and result.steps[i].target == Target { job_id: job.id, version: job.sheet.steps[i].version() }
  }

  JobSheet {
    id: job.id,
    details: job.details,
    crew: job.crew,
    mentor: account.name_of(db, job.crew.mentor_id),
    apprentice: job.crew.apprentice_id.map(id => account.name_of(db, id)),
    steps: List.filled_by(job.sheet.steps.size, position => shown_step(db, job, position)),
    unanswered: job.sheet.unanswered.map(report => shown_report(db, user, job, report)),
    tally: outlook.tally(job.sheet),
    is_finished: outlook.is_finished(job.sheet),
    allowed: access.allowed(user, job),
  }
}

pub fn shown_step(db: State, job: Job, position: Size) -> ShownStep {
  proved require position < job.sheet.steps.size

  step = job.sheet.steps[position]
  ShownStep {
    id: step.id,
    number: position + 1,
    target: Target { job_id: job.id, version: step.version() },
    plan: step.plan,
    stage: outlook.stage(job.sheet, position),
    mark: match step.progress {
      :open => none
      :done(mark) | :approved(mark) => shown_mark(db, mark)
    },
    setback: step.setback,
    attempt: step.attempt,
    covers: numbers_beneath(job.sheet.steps, step),
    over: outlook.positions_over(job.sheet, position).map(top => top + 1),
    in_the_way: in_the_way(db, job, position),
    frees: outlook.freed_by(job.sheet, step),
    is_reported: job.sheet.is_reported(step),
    has_final_photos: not step.final_photos.is_empty(),
  }
}

// Nobody tells the app when a layer comes off. It takes those that were reopened before the step
// was last marked done to have been taken off for that.
fn in_the_way(db: State, job: Job, position: Size) -> List<Int> {
  steps = job.sheet.steps[..]
  if not steps[position].is_open() or steps[position].setback is not some(:sent_back(_)) {
    return []
  }

  done =
    history.last_done(db, job.id, steps[position].id) else panic("it was done, to be sent back")
  outlook.positions_over(job.sheet, position)
    .filter(top => history.last_reopened(db, job.id, steps[top].id) is some(it) and it > done)
    .map(top => top + 1)
    .reversed()
}

fn shown_report(db: State, user: User, job: Job, report: Report) -> ShownReport {
  ShownReport {
    number: report.number,
    step_number: job.sheet.position_reported(report) + 1,
    words: report.words,
    has_photo: report.has_photo,
    name: account.name_of(db, report.by),
    at: report.at,
    holding_up: outlook.positions_held_up(job.sheet, report).map(position => position + 1),
    is_own: access.has_made(user, report),
  }
}

fn numbers_beneath(steps: [Step], top: Step) -> List<Int> {
  var numbers = List<Int>()
  for position, below in steps {
    if top.covers(below) { numbers.push(position + 1) }
  }

  numbers
}

fn shown_mark(db: State, mark: Mark) -> ShownMark {
  ShownMark { name: account.name_of(db, mark.by), at: mark.at, note: mark.note }
}
