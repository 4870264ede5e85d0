// Listing, starting, renaming and deleting jobs.
import calls { Edit, Seen }
import fields
import server/backend { Staff, Tx, User }
import ./access
import ./account
import ./crew { check_apprentice }
import ./history
import ./job { Crew, Details, Job }
import ./outlook { Tally }
import ./recording
import ./sheet { Sheet }
import ./state { State }

pub type Status = planning | under_way | awaiting_inspection | finished

pub data ListedJob {
  key id: Text,
  title: Text,
  van: Text,
  mentor: Text,
  apprentice: Text,
  started_at: Moment,
  status: Status,
  tally: Tally,
  step_count: Int,
}

pub ListedJob is fields.Fields

export query list(user: User, db: State) -> List<ListedJob> {
  access.visible_jobs(db, user).reversed().map(job => ListedJob {
    id: job.id,
    title: job.details.title,
    van: job.details.van,
    mentor: account.name_of(db, job.crew.mentor_id),
    apprentice: job.crew.apprentice_id.map(id => account.name_of(db, id)) else "Nobody yet",
    started_at: job.started_at,
    status: status(job.sheet),
    tally: outlook.tally(job.sheet),
    step_count: job.sheet.steps.size,
  })
}

fn status(sheet: Sheet) -> Status {
  if sheet.steps.is_empty() { return :planning }
  if outlook.is_finished(sheet) { return :finished }
  is_waiting = sheet.steps.any(step => step.progress is :done(_)) or not sheet.unanswered.is_empty()
  if is_waiting { :awaiting_inspection } else { :under_way }
}

// Whoever starts a job is its mentor. Returns the job's id.
export mutation start(
  _: Staff,
  edit db: State,
  edit tx: Tx,
  details: Details,
  apprentice_id: Text?,
) -> Text {
  if apprentice_id == tx.user_id {
    fail calls.invalid("You can't be your own apprentice.", field: "apprentice_id")
  }

  check_apprentice(tx, apprentice_id)
  crew = Crew { mentor_id: tx.user_id, apprentice_id }
  id = tx.new_id()
  db.add_job(Job { id, details, crew, started_at: tx.now })
  id
}

export mutation update(
  user: User,
  edit db: State,
  edit tx: Tx,
  job_id: Text,
  change: Edit<Details>,
) -> Details {
  job = access.job(db, user, job_id, :plan)
  details = change.over(job.details)
  recording.save_details(edit db, tx, job, details)
  details
}

pub data Heading { id: Text, details: Details }

export mutation delete(user: User, edit db: State, seen: Seen<Heading>) {
  job = access.job(db, user, seen.value.id, :plan)
  seen.check_unchanged(Heading { id: job.id, details: job.details })
  if has_had_work(db, user, job) {
    fail calls.invalid("Some of this job's steps have been done, so it has to be kept.")
  }

  if has_had_a_report(db, user, job) {
    fail calls.invalid("A problem has been reported on this job, so it has to be kept.")
  }

  db.remove_job(job.id)
}

export query may_delete(user: User, db: State, job_id: Text) -> Bool {
  job = access.job(db, user, job_id, :plan)
  not has_had_work(db, user, job) and not has_had_a_report(db, user, job)
}

// A step that has been taken back leaves no trace on the sheet, so this asks the record too.
fn has_had_work(db: State, user: User, job: Job) -> Bool {
  job.sheet.steps.any(
    step => not step.is_open() or step.was_ever_reopened() or not step.final_photos.is_empty()
  ) or history.entries_of(db, user, job.id).any(it => it.is_about_work())
}

// A report that has been answered is only in the record.
fn has_had_a_report(db: State, user: User, job: Job) -> Bool {
  not job.sheet.unanswered.is_empty()
    or history.entries_of(db, user, job.id).any(it => it.is_about_a_report())
}
