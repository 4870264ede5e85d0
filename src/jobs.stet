// Starting jobs and listing them.
import calls
import fields
import server/backend { Staff, Tx, User }
import ./access
import ./account
import ./job { Crew, Details, Job }
import ./state { State }

pub data ListedJob {
  key id: Text,
  title: Text,
  van: Text,
  mentor: Text,
  apprentice: Text,
  started_at: Moment,
  step_count: Int,
}

pub ListedJob is fields.Fields

export query list(user: User, db: State) -> List<ListedJob> {
  access.visible_jobs(db, user).reversed().map(job => ListedJob {
    id: job.id,
    title: job.details.title,
    van: job.details.van,
    mentor: account.name_of(db, job.crew.mentor_id),
    apprentice: account.name_of(db, job.crew.apprentice_id else ""),
    started_at: job.started_at,
    step_count: job.sheet.steps.size,
  })
}

// Whoever starts a job is its mentor. Returns the job's id.
export mutation start(
  _: Staff,
  edit db: State,
  edit tx: Tx,
  details: Details,
  apprentice_id: Text?,
) -> Text {
  if apprentice_id == tx.user_id {
    fail calls.invalid("You can't be your own apprentice.", field: "apprentice_id")
  }

  crew = Crew { mentor_id: tx.user_id, apprentice_id }
  check_apprentice(tx, crew)
  id = tx.new_id()
  db.add_job(Job { id, details, crew, started_at: tx.now })
  id
}

fn check_apprentice(tx: Tx, crew: Crew) {
  id = crew.apprentice_id else return
  if tx.members.get(id)?.disabled != false {
    fail calls.invalid("That person no longer works here.", field: "apprentice_id")
  }
}
