// A job's record of who did what. Every change to its sheet or its crew is saved through here.
import calls { Seen }
import server/backend { Tx, User }
import server/private_rows { Private }
import ./access
import ./account
import ./entry { Change, CrewChange, Entry }
import ./job { Crew, Job, Target }
import ./rules
import ./sheet { Sheet }
import ./state { RecordTable, State }

// Pass `seen` to save a decision on a step.
pub fn save_sheet(edit db: State, tx: Tx, job: Job, sheet: Sheet, seen: Seen<Target>? = none) {
  proved require db.has_job(job)
  proved require rules.decides_only_what_was_seen(job, Job { ..job, sheet }, seen?.value)

  entries = entry.changes(job.sheet, sheet).map(change => new_entry(db, tx, :step(change)))
  append(edit db.record, job.id, entries)
  db.save_job(Job { ..job, sheet }, seen: seen)
}

pub fn save_crew(edit db: State, tx: Tx, job: Job, crew: Crew) {
  proved require db.has_job(job)

  change = CrewChange {
    mentor: account.name_of(db, crew.mentor_id),
    apprentice: crew.apprentice_id.map(id => account.name_of(db, id)),
  }

  added = new_entry(db, tx, :crew(change))
  append(edit db.record, job.id, [added])
  db.save_job(Job { ..job, crew })
}

fn new_entry(db: State, tx: Tx, change: Change) -> Entry {
  Entry { by: tx.user_id, name: account.name_of(db, tx.user_id), at: tx.now, change }
}

fn append(edit rows: RecordTable, job_id: Str, entries: [Entry]) {
  for added in entries {
    rows.insert((job_id, rows.count_under(job_id)), Private(job_id, added))
  }
}

pub data ShownEntry { name: Text, at: Moment, change: Change }

// Gives the oldest entries first.
export query of_job(user: User, db: State, job_id: Text) -> List<ShownEntry> {
  entries = access.read_rows(db, user, job_id, db.record.all().under(job_id).values())
  entries.map(it => ShownEntry { name: it.name, at: it.at, change: it.change })
}
