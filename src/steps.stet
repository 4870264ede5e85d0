// A mentor lists a job's steps, and says which earlier work each one covers.
import calls { Edit, Seen }
import server/backend { User }
import ./access
import ./job { Job, Target }
import ./refusals { explain }
import ./state { State }
import ./step { Plan }

export mutation add(user: User, edit db: State, job_id: Text, plan: Plan) {
  job = access.job(db, user, job_id, :plan)
  sheet = job.sheet.add(plan) catch refusal { fail explain(refusal) }
  db.save_job(Job { ..job, sheet })
}

export mutation revise(
  user: User,
  edit db: State,
  job_id: Text,
  step_id: Int,
  change: Edit<Plan>,
) -> Plan {
  job = access.job(db, user, job_id, :plan)
  position = job.sheet.position_of(step_id) catch refusal { fail explain(refusal) }
  plan = change.over(job.sheet.steps[position].plan)
  sheet = job.sheet.revise(position, plan) catch refusal { fail explain(refusal) }
  db.save_job(Job { ..job, sheet })
  copy sheet.steps[position].plan
}

export mutation remove(user: User, edit db: State, seen: Seen<Target>) {
  (job, position) = access.step(db, user, seen.value, :plan)
  sheet = job.sheet.remove(position) catch refusal { fail explain(refusal) }
  db.save_job(Job { ..job, sheet })
}

// Puts a step just before the one whose id is `before`, or else last.
export mutation move(user: User, edit db: State, job_id: Text, step_id: Int, before: Int?) {
  job = access.job(db, user, job_id, :plan)
  position = job.sheet.position_of(step_id) catch refusal { fail explain(refusal) }
  sheet = job.sheet.move(position, before) catch refusal { fail explain(refusal) }
  db.save_job(Job { ..job, sheet })
}
