// The apprentice marks steps as done, and the mentor approves them or asks for rework. Each takes
// the step as the person's screen showed it, and is refused if it has changed since.
import calls { Seen }
import server/backend { Tx, User }
import ./access
import ./job { Target }
import ./record
import ./refusals { explain }
import ./state { State }
import ./step { Mark, Note, Reason }

export mutation mark_done(
  user: User,
  edit db: State,
  edit tx: Tx,
  seen: Seen<Target>,
  note: Note = "",
) {
  (job, position) = access.step(db, user, seen.value, :work)
  mark = Mark { by: user.id, at: tx.now, note }
  sheet = job.sheet.mark_done(position, mark) catch refusal { fail explain(refusal) }
  record.save_sheet(edit db, tx, job, sheet, seen: seen)
}

// For a step that was marked done by mistake, or too soon.
export mutation take_back(user: User, edit db: State, edit tx: Tx, seen: Seen<Target>) {
  (job, position) = access.step(db, user, seen.value, :work)
  sheet = job.sheet.take_back(position) catch refusal { fail explain(refusal) }
  record.save_sheet(edit db, tx, job, sheet, seen: seen)
}

export mutation approve(
  user: User,
  edit db: State,
  edit tx: Tx,
  seen: Seen<Target>,
  note: Note = "",
) {
  (job, position) = access.step(db, user, seen.value, :inspect)
  mark = Mark { by: user.id, at: tx.now, note }
  sheet = job.sheet.approve(position, mark) catch refusal { fail explain(refusal) }
  record.save_sheet(edit db, tx, job, sheet, seen: seen)
}

// Asks for rework on a step that's done or approved.
export mutation reopen(
  user: User,
  edit db: State,
  edit tx: Tx,
  seen: Seen<Target>,
  reason: Reason,
) {
  (job, position) = access.step(db, user, seen.value, :inspect)
  sheet = job.sheet.reopen(position, reason) catch refusal { fail explain(refusal) }
  record.save_sheet(edit db, tx, job, sheet, seen: seen)
}

// Nothing calls this. It's here to prove that `approve` refuses any version but the current one.
pub fn late_approval_is_refused(
  user: User,
  edit db: State,
  edit tx: Tx,
  seen: Seen<Target>,
  note: Note,
) {
  claim if succeeds { is_current(old db, user, seen.value) }

  approve(user, edit db, edit tx, seen, note)
}

spec fn is_current(db: State, user: User, target: Target) -> Bool {
  db.jobs.row(target.job_id) is some(stored)
    and access.read_job(user, stored) is some(job)
    and any step in job.sheet.steps {
      step.id == target.version.step_id and step.revision == target.version.revision
    }
}
