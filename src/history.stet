// Looks up what a job's record says, where its sheet no longer shows that.
import server/backend { User }
import ./access
import ./entry { Entry }
import ./state { State }
import ./step { Mark, Note }
import ./undo_rules

// Gives the oldest entries first.
pub fn entries_of(db: State, user: User, job_id: Str) -> List<Entry> {
  access.read_rows(db, user, job_id, db.record.all().under(job_id).values())
}

// Where in its job's record the step was last marked done, if it ever was.
pub fn last_done(db: State, job_id: Str, step_id: Int) -> Int? {
  db.record.all_by(it => it.marked_done).under((job_id, step_id)).keys().map(key => key.1).max()
}

// Where it was last sent back, or reopened along with the work beneath it.
pub fn last_reopened(db: State, job_id: Str, step_id: Int) -> Int? {
  keys = db.record.all_with_key(it => it.reopened, (job_id, step_id)).reversed().limit(1).keys()
  keys.first().map(key => key.1)
}

// The apprentice's mark on an approved step, where the approval has taken its place.
pub fn last_mark(db: State, user: User, job_id: Str, step_id: Int) -> Mark {
  claim if succeeds { undo_rules.is_last_mark(db.record, job_id, step_id, result) }

  place = last_done(db, job_id, step_id) else panic("approved work was marked done")
  row = db.record.get((job_id, place)) else panic("an index has only saved rows")

  // There's just the one entry. A loop has the store's proofs go by the claim above, and without
  // one they look inside this function, and get lost.
  for saved in access.read_rows(db, user, job_id, [row]) {
    :step(change) = saved.change else continue
    return Mark {
      by: saved.by,
      at: saved.at,
      note: Note.of(change.note) else panic("it was a Note"),
    }
  }

  panic("only a step is marked done")
}
