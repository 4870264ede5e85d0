// Every change to a job is saved through here, along with the entries that it adds to the record.
import calls { Seen }
import server/backend { Tx }
import server/backend_uploads { SavedFile }
import server/private_rows { Private }
import ./account
import ./entry { AnswerChange, Change, CrewChange, Detail, DetailChange, Entry, ReportChange }
import ./job { Crew, Details, Job, PhotoVersion, Target }
import ./photo_rules
import ./record_rules {
  entry_at, is_known_true, misses_nothing, names_covers, needs_an_entry, tells_of,
}
import ./report_rules
import ./rules { Actor }
import ./sheet { Sheet }
import ./state { RecordTable, State }
import ./work_rules

// Pass `seen` to save a decision on a step, and `photos_seen` too if that's an approval.
pub fn save_sheet(
  edit db: State,
  tx: Tx,
  job: Job,
  sheet: Sheet,
  seen: Seen<Target>? = none,
  photos_seen: Seen<PhotoVersion>? = none,
) {
  proved require db.has_job(job)
  proved require work_rules.decides_only_what_was_seen(job, Job { ..job, sheet }, seen?.value)
  proved require photo_rules.approves_only_photos_seen(
    db,
    job,
    Job { ..job, sheet },
    photos_seen?.value,
  )
  proved require report_rules.marks_nothing_held(job, Job { ..job, sheet })
  proved require sheet.has_the_reports_of(job.sheet)

  changed = Job { ..job, sheet }
  entries = step_entries(db, tx, job, changed)
  append(edit db.record, job, changed, entries)
  db.save_job(changed, seen: seen, photos_seen: photos_seen)
}

// `sheet` has a new report, on the step at `position`.
pub fn save_report(
  edit db: State,
  tx: Tx,
  job: Job,
  sheet: Sheet,
  position: Size,
  photo: SavedFile?,
) {
  proved require db.has_job(job) and sheet.steps == job.sheet.steps and position < sheet.steps.size
  proved require sheet.unanswered.size == job.sheet.unanswered.size + 1
    and sheet.unanswered[..job.sheet.unanswered.size] == job.sheet.unanswered

  report = sheet.unanswered[sheet.unanswered.size - 1]
  change = ReportChange {
    number: report.number,
    step_id: report.step_id,
    title: sheet.steps[position].plan.title,
    words: report.words,
  }

  (changed, added) = (Job { ..job, sheet }, Entry { ..new_entry(db, tx, :report(change)), photo })
  append(edit db.record, job, changed, [added])
  db.save_job(changed)
}

// `sheet` is as the answer leaves it.
pub fn save_answer(
  edit db: State,
  tx: Tx,
  job: Job,
  sheet: Sheet,
  change: AnswerChange,
  seen: Seen<Target>,
) {
  proved require db.has_job(job)
  proved require work_rules.decides_only_what_was_seen(job, Job { ..job, sheet }, seen.value)
  proved require photo_rules.approves_only_photos_seen(db, job, Job { ..job, sheet }, none)
  proved require report_rules.marks_nothing_held(job, Job { ..job, sheet })
  proved require report_rules.answers_only_what_was_seen(job, Job { ..job, sheet }, seen.value)
  proved require is_true_answer(change, job, Job { ..job, sheet })

  changed = Job { ..job, sheet }
  entries = answer_entries(db, tx, job, changed, change)
  append(edit db.record, job, changed, entries)
  db.save_job(changed, seen: seen)
}

pub fn save_crew(edit db: State, tx: Tx, job: Job, crew: Crew) {
  proved require db.has_job(job)

  change = CrewChange {
    mentor: account.name_of(db, crew.mentor_id),
    apprentice: crew.apprentice_id.map(id => account.name_of(db, id)),
  }

  (changed, added) = (Job { ..job, crew }, new_entry(db, tx, :crew(change)))
  append(edit db.record, job, changed, [added])
  db.save_job(changed)
}

// The title and the van each get an entry if they've changed. The notes get none.
pub fn save_details(edit db: State, tx: Tx, job: Job, details: Details) {
  proved require db.has_job(job)

  changes = [
    DetailChange { detail: :title, was: job.details.title, now: details.title },
    DetailChange { detail: :van, was: job.details.van, now: details.van },
  ]

  changed = Job { ..job, details }
  entries = changes.filter(it => it.was != it.now).map(it => new_entry(db, tx, :detail(it)))
  append(edit db.record, job, changed, entries)
  db.save_job(changed)
}

fn step_entries(db: State, tx: Tx, was: Job, now: Job) -> List<Entry> {
  spec actor = Actor { id: tx.user_id, rank: tx.role, at: tx.now }
  claim tell_of_each_step(result, was, now)
  claim every added in result { is_known_true(added, actor, db.names, was, now) }
  claim every added in result {
    if added.change is :step(change) { names_covers(change, was.sheet.steps, now.sheet.steps) }
  }

  entry.changes(was.sheet, now.sheet).map(change => new_entry(db, tx, :step(change)))
}

// The answer's entry comes before those for the rework or the change of plan that it brings.
fn answer_entries(db: State, tx: Tx, was: Job, now: Job, answer: AnswerChange) -> List<Entry> {
  proved require is_true_answer(answer, was, now)
  spec actor = Actor { id: tx.user_id, rank: tx.role, at: tx.now }
  claim tell_of_each_step(result, was, now)
  claim result.size > 0 and result[0].change is :answer(it) and it.number == answer.number
  claim every added in result { is_known_true(added, actor, db.names, was, now) }
  claim every added in result {
    if added.change is :step(change) { names_covers(change, was.sheet.steps, now.sheet.steps) }
  }

  var entries = step_entries(db, tx, was, now)
  entries.insert(0, new_entry(db, tx, :answer(answer)))
  entries
}

spec fn is_true_answer(answer: AnswerChange, was: Job, now: Job) -> Bool {
  opaque  // The store's proofs go by what `answer_entries` claims, and get lost inside this.

  record_rules.tells_of_answer(answer, was, now)
}

fn new_entry(db: State, tx: Tx, change: Change) -> Entry {
  Entry { by: tx.user_id, name: account.name_of(db, tx.user_id), at: tx.now, change }
}

// Adds the entries that tell how a job has changed.
fn append(edit rows: RecordTable, was: Job, now: Job, entries: [Entry]) {
  proved require tell_of_each_step(entries, was, now)
  proved require now.crew == was.crew or any added in entries { added.change is :crew(_) }
  proved require now.details.title == was.details.title or tell_of_detail(entries, :title)
  proved require now.details.van == was.details.van or tell_of_detail(entries, :van)
  spec first = (old rows).count_in(:under(now.id))
  claim is_appended(old rows, rows, now.id, entries)
  claim misses_nothing(rows, first, first + entries.size, was, now)

  count = rows.count_under(now.id)
  for done, added in entries {
    invariant is_appended(old rows, rows, now.id, entries[..done])

    rows.insert((now.id, count + done), Private(now.id, added))
  }

  prove every i in 0..entries.size {
    any n in first..first + entries.size { entry_at(rows, (now.id, n)) == some(entries[i]) }
  } by {
    prove entry_at(rows, (now.id, first + i)) == some(entries[i])
  }

  prove every earlier in was.sheet.steps {
    if needs_an_entry(earlier, now.sheet.steps) {
      record_rules.has_step_entry(rows, first, first + entries.size, earlier, now)
    }
  }
}

spec fn tell_of_each_step(entries: [Entry], was: Job, now: Job) -> Bool {
  opaque  // Only `append` needs to look inside this.

  every earlier in was.sheet.steps {
    not needs_an_entry(earlier, now.sheet.steps) or any added in entries {
      added.change is :step(change) and tells_of(change, earlier, now.sheet.steps)
    }
  }
}

spec fn tell_of_detail(entries: [Entry], detail: Detail) -> Bool {
  any added in entries { added.change is :detail(it) and it.detail == detail }
}

spec fn is_appended(was: RecordTable, now: RecordTable, job_id: Str, entries: [Entry]) -> Bool {
  (first, end) = (was.count_in(:under(job_id)), now.count_in(:under(job_id)))
  end == first + entries.size and every key: (Text, Int) {
    if key.0 == job_id and first <= key.1 < end {
      was.row(key) is none and now.row(key) == some(Private(job_id, entries[key.1 - first]))
    } else {
      now.row(key) == was.row(key)
    }
  }
}
