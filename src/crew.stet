// Who is on a job. A mentor who is away hands it over, or an admin does that for them.
import calls { Edit }
import server/backend { Tx, User }
import ./access
import ./job { Crew, Job }
import ./recording
import ./roles { Role }
import ./state { State }

export mutation change(
  user: User,
  edit db: State,
  edit tx: Tx,
  job_id: Text,
  crew: Edit<Crew>,
) -> Crew {
  job = access.job(db, user, job_id, :reassign)
  chosen = crew.over(job.crew)
  if chosen == job.crew { return chosen }

  // Someone who has left may stay on a job, so that one person can be replaced at a time.
  if chosen.mentor_id != job.crew.mentor_id { check_mentor(tx, chosen.mentor_id) }
  if chosen.apprentice_id != job.crew.apprentice_id { check_apprentice(tx, chosen.apprentice_id) }
  recording.save_crew(edit db, tx, job, chosen)
  chosen
}

fn check_mentor(tx: Tx, id: Str) {
  if tx.members.get(id) is some(member)
      and not member.disabled
      and member.role >= Role.mentor.rank() {
    return
  }

  fail calls.invalid("That person isn't a mentor here.", field: "mentor_id")
}

pub fn check_apprentice(tx: Tx, apprentice_id: Text?) {
  id = apprentice_id else return
  if tx.members.get(id)?.disabled != false {
    fail calls.invalid("That person no longer works here.", field: "apprentice_id")
  }
}
