// The store's rules about what a job's record has to say of a change, and what it may say.
// rules.stet says how to read them.
import server/private_rows
import server/saved_state { Tx }
import server/store
import ./entry { AnswerChange, Detail, Entry, ReportChange, StepChange }
import ./job { Job }
import ./rules { Actor, every_job, is_approval_undone, opened }
import ./state { RecordTable, State, UserName }
import ./step { Step }

type Names = store.Table<Text, UserName>

// An entry's job, and its place in that job's record.
type Key = (Text, Int)

pub fn check(before: State, after: State, actor: Actor, edit tx: Tx) {
  entries_stay = tx.keeps_rule(
    "a job's record is never rewritten",
    after.record.all_changes(before.record, (key, was, now) => {
      was is none or (now is none and not after.jobs.has(key.0))
    }),
  )
  proved require entries_stay

  work_stays = tx.keeps_rule(
    "the record of work is kept for good",
    after.record.all_changes(before.record, (_, was, _) => not shows_work(opened(was))),
  )
  proved require work_stays

  reports_stay = tx.keeps_rule(
    "reports and answers are kept for good",
    after.record.all_changes(before.record, (_, was, _) => not is_report_or_answer(opened(was))),
  )
  proved require reports_stay

  no_change_is_missed = tx.keeps_rule(
    "whatever is done, decided or handed over is recorded",
    every_job(before, after, (was, now) => records_the_change(before, after, was, now)),
  )
  proved require no_change_is_missed

  // With this in a function of its own, the proof about removing a step isn't found.
  entries_are_true = tx.keeps_rule(
    "a new entry goes last, and says what happened",
    after.record.all_changes(before.record, (key, _, now) => {
      now is none
        or (is_new(before.record, after.record, key)
          and entry_at(after.record, key) is some(added)
          and opened(before.jobs.get(key.0)) is some(earlier)
          and opened(after.jobs.get(key.0)) is some(job)
          and is_true(added, actor, before.names, earlier, job))
    }),
  )
  proved require entries_are_true

  covers_are_named = tx.keeps_rule(
    "a change of plan names what it covers differently",
    after.record.all_changes(before.record, (key, _, _) => names_covers_at(before, after, key)),
  )
  proved require covers_are_named

  no_report_is_missed = tx.keeps_rule(
    "each report is recorded, and only a recorded answer lifts it",
    every_job(before, after, (was, now) => records_the_report(before, after, was, now)),
  )
  proved require no_report_is_missed
}

// main.stet lets only the rules call this.
pub fn entry_at(rows: RecordTable, key: Key) -> Entry? {
  row = try rows.get(key)
  row.read(private_rows.read_as(key.0))
}

// ## What's kept

// Whether this entry shows that someone worked on the van, and not just on the plan or the crew.
fn shows_work(saved: Entry?) -> Bool {
  saved?.change is some(:step(change)) and change.event is not :replanned | :removed
}

fn is_report_or_answer(saved: Entry?) -> Bool { saved?.change is some(:report(_) | :answer(_)) }

// ## What has to be said

fn records_the_change(before: State, after: State, was: Job?, now: Job?) -> Bool {
  (some(earlier), some(job)) = (was, now) else return true
  (first, end) = (before.record.count_under(job.id), after.record.count_under(job.id))
  misses_nothing(after.record, first, end, earlier, job)
}

fn records_the_report(before: State, after: State, was: Job?, now: Job?) -> Bool {
  (some(earlier), some(job)) = (was, now) else return true
  (first, end) = (before.record.count_under(job.id), after.record.count_under(job.id))
  misses_no_report(after.record, first, end, earlier, job)
}

// Each step that changed has an entry in `first..end` that says how, and so does a change of crew,
// of title or of van.
pub fn misses_nothing(rows: RecordTable, first: Int, end: Int, was: Job, now: Job) -> Bool {
  // With a claim to go by, the store's proofs take `append`'s word for the rest.
  claim if result and first >= end { now.crew == was.crew }

  (now.crew == was.crew or has_crew_entry(rows, first, end, now))
    and (now.details.title == was.details.title or has_detail_entry(rows, first, end, now, :title))
    and (now.details.van == was.details.van or has_detail_entry(rows, first, end, now, :van))
    and was.sheet.steps.all(earlier => {
      not needs_an_entry(earlier, now.sheet.steps) or has_step_entry(rows, first, end, earlier, now)
    })
}

// If a report was made or lifted, the first entry in `first..end` is that report or its answer. So
// no change makes or lifts more than one.
fn misses_no_report(rows: RecordTable, first: Int, end: Int, was: Job, now: Job) -> Bool {
  (earlier, reports) = (was.sheet.unanswered[..], now.sheet.unanswered[..])
  if reports == earlier { return true }
  added = entry_at(rows, (now.id, first)) else return false
  first < end and match added.change {
    :report(it) => reports.size == earlier.size + 1
      and reports[..earlier.size] == earlier
      and reports[earlier.size].number == it.number
    :answer(it) => reports == earlier.filter(report => report.number != it.number)
    else => false
  }
}

fn has_crew_entry(rows: RecordTable, first: Int, end: Int, now: Job) -> Bool {
  any n in first..end {
    entry_at(rows, (now.id, n)) is some(added) and added.change is :crew(_)
  }
}

fn has_detail_entry(rows: RecordTable, first: Int, end: Int, now: Job, detail: Detail) -> Bool {
  any n in first..end {
    entry_at(rows, (now.id, n)) is some(added)
      and added.change is :detail(it)
      and it.detail == detail
  }
}

pub fn has_step_entry(rows: RecordTable, first: Int, end: Int, earlier: Step, now: Job) -> Bool {
  any n in first..end {
    entry_at(rows, (now.id, n)) is some(added)
      and added.change is :step(change)
      and tells_of(change, earlier, now.sheet.steps)
  }
}

// Whether `steps` no longer has this step with the same plan and progress.
pub fn needs_an_entry(earlier: Step, steps: [Step]) -> Bool {
  not steps.any(step => {
    step.id == earlier.id and step.plan == earlier.plan and step.progress == earlier.progress
  })
}

// Whether `change` names this step, by its old title too if that has changed, and says what became
// of it in `steps`.
pub fn tells_of(change: StepChange, earlier: Step, steps: [Step]) -> Bool {
  if change.step_id != earlier.id { return false }
  if change.event is :removed {
    return change.title == earlier.plan.title
      and change.old_title is none
      and steps.all(step => step.id != earlier.id)
  }

  is_uncovered = is_on_open_work(earlier, steps)
  steps.any(step => {
    step.id == earlier.id
      and step.plan.title == change.title
      and (change.old_title else change.title) == earlier.plan.title
      and change.old_title != change.title
      and did_happen(change, earlier, step, is_uncovered)
  })
}

fn did_happen(change: StepChange, earlier: Step, step: Step, is_uncovered: Bool) -> Bool {
  if step.progress == earlier.progress {
    return change.event is :replanned and step.plan != earlier.plan
  }

  is_rework = step.attempt != earlier.attempt
  if is_approval_undone(earlier, step) {
    return change.event is :approval_undone and change.note.is_empty()
  }

  match (change.event, step.progress, step.setback) {
    (:done, :done(mark), _) | (:approved, :approved(mark), _) => change.note == mark.note
    (:taken_back, :open, _) => not is_rework
    (:sent_back, :open, some(:sent_back(reason))) =>
      is_rework and not is_uncovered and change.note == reason
    (:uncovered, :open, some(:sent_back(_))) => is_rework and is_uncovered
    (:uncovered, :open, none | some(:uncovered)) => is_rework
    else => false
  }
}

fn is_on_open_work(step: Step, steps: [Step]) -> Bool {
  steps.any(below => step.plan.covers.has(below.id) and below.progress is :open)
}

// ## What may be said

// Whether this key comes after all of its job's earlier entries, with no gap.
fn is_new(before: RecordTable, after: RecordTable, key: Key) -> Bool {
  before.count_under(key.0) <= key.1 < after.count_under(key.0)
}

fn names_covers_at(before: State, after: State, key: Key) -> Bool {
  some(:step(change)) = entry_at(after.record, key)?.change else return true
  opened(before.jobs.get(key.0)) is some(earlier)
    and opened(after.jobs.get(key.0)) is some(job)
    and names_covers(change, earlier.sheet.steps, job.sheet.steps)
}

// Whether a change of plan names just the steps that it stopped covering, and those that it began
// to. No other entry names any.
pub fn names_covers(change: StepChange, was: [Step], now: [Step]) -> Bool {
  // With a claim to go by, the store's proofs take `step_entries`' word for the rest.
  claim if result and change.event is not :replanned { change.now_covers.is_empty() }

  if change.event is not :replanned {
    return change.no_longer_covers.is_empty() and change.now_covers.is_empty()
  }

  was.any(
    earlier => earlier.id == change.step_id and now.any(step => {
      step.id == change.step_id
        and names_just(change.no_longer_covers, was, earlier.plan.covers, step.plan.covers)
        and names_just(change.now_covers, now, step.plan.covers, earlier.plan.covers)
    })
  )
}

// Whether these are the titles of the steps that are in `ids` and not in `other_ids`.
pub fn names_just(titles: [Text], steps: [Step], ids: [Int], other_ids: [Int]) -> Bool {
  named = steps.filter(step => ids.has(step.id) and not other_ids.has(step.id))
  named.all(step => titles.has(step.plan.title))
    and titles.all(title => named.any(step => step.plan.title == title))
}

// Whether a new entry says who made this change, when, and something that they did in it.
fn is_true(added: Entry, actor: Actor, names: Names, was: Job, now: Job) -> Bool {
  claim result == is_known_true(added, actor, names, was, now)

  says_what_happened(added, actor, names, was, now)
}

// recording.stet proves this of its entries. The store's proofs pass it on, and get lost inside it.
pub spec fn is_known_true(added: Entry, actor: Actor, names: Names, was: Job, now: Job) -> Bool {
  opaque

  says_what_happened(added, actor, names, was, now)
}

fn says_what_happened(added: Entry, actor: Actor, names: Names, was: Job, now: Job) -> Bool {
  added.by == actor.id
    and added.at == actor.at
    and is_called(names, actor.id, added.name)
    and match added.change {
      :step(change) => was.sheet.steps.any(earlier => tells_of(change, earlier, now.sheet.steps))
      :crew(change) => now.crew != was.crew
        and is_called(names, now.crew.mentor_id, change.mentor)
        and match (now.crew.apprentice_id, change.apprentice) {
          (some(id), some(name)) => is_called(names, id, name)
          (none, none) => true
          else => false
        }
      :detail(change) => change.was != change.now and match change.detail {
        :title => change.was == was.details.title and change.now == now.details.title
        :van => change.was == was.details.van and change.now == now.details.van
      }
      :report(change) => tells_of_report(change, added.photo is not none, was, now)
      :answer(change) => tells_of_answer(change, was, now)
    }
}

fn tells_of_report(change: ReportChange, has_photo: Bool, was: Job, now: Job) -> Bool {
  has_title(now.sheet.steps, change.step_id, change.title) and now.sheet.unanswered.any(report => {
    report.number >= was.sheet.next_report
      and report.number == change.number
      and report.step_id == change.step_id
      and report.words == change.words
      and report.has_photo == has_photo
  })
}

pub fn tells_of_answer(change: AnswerChange, was: Job, now: Job) -> Bool {
  has_title(was.sheet.steps, change.step_id, change.title)
    and was.sheet.unanswered.any(it => it.number == change.number and it.step_id == change.step_id)
    and now.sheet.unanswered.all(it => it.number != change.number)
    and was_carried_out(change, was, now)
}

// Whether the steps are as the answer says that they should be.
fn was_carried_out(change: AnswerChange, was: Job, now: Job) -> Bool {
  (old_steps, steps) = (was.sheet.steps[..], now.sheet.steps[..])
  match change.answer.remedy {
    :go_ahead => steps == old_steps
    :rework => old_steps.any(step => step.id == change.step_id and step.progress is not :open)
      and steps.any(step => {
        step.id == change.step_id
          and step.progress is :open
          and step.setback is some(:sent_back(reason))
          and reason == change.answer.reason
      })
    :repair_first(repair) => any i in 1..steps.size {
      steps[i].id == change.step_id
        and steps[i].plan.covers.has(steps[i - 1].id)
        and steps[i - 1].id >= was.sheet.next_id
        and steps[i - 1].plan.title == repair.title
        and steps[i - 1].plan.instructions == repair.instructions
        and steps[i - 1].plan.covers.is_empty()
    }
  }
}

fn has_title(steps: [Step], id: Int, title: Str) -> Bool {
  steps.any(step => step.id == id and step.plan.title == title)
}

// Someone whose invitation was withdrawn has no name.
fn is_called(names: Names, id: Str, name: Str) -> Bool {
  saved = names.get(id) else return true
  saved == name
}

// ## For claims about approving

// This reads the entries themselves, so a claim that uses it doesn't take the index's word.
pub spec fn has_marked_done(rows: RecordTable, person_id: Str, job_id: Str, step_id: Int) -> Bool {
  opaque  // The proof about approvals only passes this on.

  any n: Int {
    rows.row((job_id, n)) is some(row)
      and row.read(private_rows.read_as(row.owner)) is some(saved)
      and saved.by == person_id
      and saved.change is :step(it)
      and it.step_id == step_id
      and it.event is :done
  }
}
