// The apprentice marks steps as done, and the mentor approves them or asks for rework. Each takes
// the step as the person's screen showed it, and is refused if it has changed since.
import calls { Seen }
import time
import server/backend { Now, Tx, User }
import ./access
import ./history
import ./job { PhotoVersion, Target }
import ./recording
import ./refusals { explain }
import ./state { State }
import ./step { Mark, Note, Reason }

export mutation mark_done(
  user: User,
  edit db: State,
  edit tx: Tx,
  seen: Seen<Target>,
  note: Note = "",
) {
  (job, position) = access.step(db, user, seen.value, :work)
  mark = Mark { by: user.id, at: tx.now, note }
  sheet = job.sheet.mark_done(position, mark) catch refusal { fail explain(refusal) }
  recording.save_sheet(edit db, tx, job, sheet, seen: seen)
}

// For a step that was marked done by mistake, or too soon.
export mutation take_back(user: User, edit db: State, edit tx: Tx, seen: Seen<Target>) {
  (job, position) = access.step(db, user, seen.value, :work)
  sheet = job.sheet.take_back(position) catch refusal { fail explain(refusal) }
  recording.save_sheet(edit db, tx, job, sheet, seen: seen)
}

// This makes the step's photos final, so it's also refused if someone else has changed those.
export mutation approve(
  user: User,
  edit db: State,
  edit tx: Tx,
  seen: Seen<Target>,
  photos_seen: Seen<PhotoVersion>,
  note: Note = "",
) {
  (job, position) = access.step(db, user, seen.value, :inspect)
  mark = Mark { by: user.id, at: tx.now, note }
  sheet = job.sheet.approve(position, mark) catch refusal { fail explain(refusal) }
  step_id = seen.value.version.step_id
  if access.has_marked_done(db, user, job.id, step_id) { fail explain(:own_work) }
  if photos_seen.value != db.photo_version(job.id, step_id, user.id) {
    fail explain(:photos_changed)
  }

  recording.save_sheet(edit db, tx, job, sheet, seen: seen, photos_seen: photos_seen)
}

// For an approval that was given by mistake. The step then waits to be inspected, as it did before.
export mutation undo_approval(user: User, edit db: State, edit tx: Tx, seen: Seen<Target>) {
  (job, position) = access.step(db, user, seen.value, :inspect)
  _ = job.sheet.time_to_undo(position, user.id, tx.now) catch refusal { fail explain(refusal) }
  step_id = job.sheet.steps[position].id
  work = history.last_mark(db, user, job.id, step_id)
  photo_ids = db.photo_ids(job.id, step_id)
  sheet = job.sheet.undo_approval(position, work, photo_ids) catch refusal { fail explain(refusal) }
  recording.save_sheet(edit db, tx, job, sheet, seen: seen)
}

// How much longer the user may undo this step's approval, if at all. The page counts this down,
// since its own clock may be wrong.
export query time_to_undo(
  user: User,
  db: State,
  now: Now,
  job_id: Text,
  step_id: Int,
) -> time.Milliseconds? {
  job = access.job(db, user, job_id, :inspect)
  job.sheet.time_to_undo(job.sheet.position_of(step_id), user.id, now) catch _ { return none }
}

// Asks for rework on a step that's done or approved.
export mutation reopen(
  user: User,
  edit db: State,
  edit tx: Tx,
  seen: Seen<Target>,
  reason: Reason,
) {
  (job, position) = access.step(db, user, seen.value, :inspect)
  sheet = job.sheet.reopen(position, reason) catch refusal { fail explain(refusal) }
  recording.save_sheet(edit db, tx, job, sheet, seen: seen)
}
