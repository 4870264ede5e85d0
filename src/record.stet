// A job's record of who did what. Every change to a sheet is saved through here.
import server/backend { Tx, User }
import server/private_rows { Private }
import ./access
import ./account
import ./entry { Entry, StepChange }
import ./job { Job }
import ./sheet { Sheet }
import ./state { RecordTable, State }

pub fn save_sheet(edit db: State, tx: Tx, job: Job, sheet: Sheet) {
  entries =
    entry.changes(job.sheet, sheet).map(change => Entry { by: tx.user_id, at: tx.now, change })
  append(edit db.record, job.id, entries)
  db.save_job(Job { ..job, sheet })
}

fn append(edit rows: RecordTable, job_id: Str, entries: [Entry]) {
  for added in entries {
    rows.insert((job_id, rows.count_under(job_id)), Private(job_id, added))
  }
}

pub data ShownEntry { name: Text, at: Moment, change: StepChange }

// Gives the oldest entries first.
export query of_job(user: User, db: State, job_id: Text) -> List<ShownEntry> {
  entries = access.read_rows(db, user, job_id, db.record.all().under(job_id).values())
  entries.map(it => ShownEntry { name: account.name_of(db, it.by), at: it.at, change: it.change })
}
