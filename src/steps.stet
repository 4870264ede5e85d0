// A mentor lists a job's steps, and says which earlier work each one covers.
import calls { Edit, Seen }
import server/backend { Tx, User }
import ./access
import ./job { Target }
import ./recording
import ./refusals { explain }
import ./standard_plans { StandardPlan }
import ./state { State }
import ./step { Plan, Step }

export mutation add(user: User, edit db: State, edit tx: Tx, job_id: Text, plan: Plan) {
  job = access.job(db, user, job_id, :plan)
  sheet = job.sheet.add(plan) catch refusal { fail explain(refusal) }
  recording.save_sheet(edit db, tx, job, sheet)
}

export mutation use_standard_plan(
  user: User,
  edit db: State,
  edit tx: Tx,
  job_id: Text,
  plan: StandardPlan,
) {
  fill(user, edit db, tx, job_id, standard_plans.steps(plan))
}

export mutation copy_from(user: User, edit db: State, edit tx: Tx, job_id: Text, source_id: Text) {
  source = access.job(db, user, source_id, :read)
  fill(user, edit db, tx, job_id, source.sheet.steps)
}

fn fill(user: User, edit db: State, tx: Tx, job_id: Str, source: [Step]) {
  job = access.job(db, user, job_id, :plan)
  sheet = job.sheet.filled_from(source) catch refusal { fail explain(refusal) }
  recording.save_sheet(edit db, tx, job, sheet)
}

export mutation revise(
  user: User,
  edit db: State,
  edit tx: Tx,
  job_id: Text,
  step_id: Int,
  change: Edit<Plan>,
) -> Plan {
  job = access.job(db, user, job_id, :plan)
  position = job.sheet.position_of(step_id) catch refusal { fail explain(refusal) }
  plan = change.over(job.sheet.steps[position].plan)
  sheet = job.sheet.revise(position, plan) catch refusal { fail explain(refusal) }
  recording.save_sheet(edit db, tx, job, sheet)
  copy sheet.steps[position].plan
}

export mutation remove(user: User, edit db: State, edit tx: Tx, seen: Seen<Target>) {
  (job, position) = access.step(db, user, seen.value, :plan)
  sheet = job.sheet.remove(position) catch refusal { fail explain(refusal) }
  step_id = seen.value.version.step_id
  _ = db.photos.remove_range(:under((job.id, step_id)))
  _ = db.photo_changes.remove_range(:under((job.id, step_id)))
  recording.save_sheet(edit db, tx, job, sheet, seen: seen)
}

// Puts a step just before the one whose id is `before`, or else last.
export mutation move(
  user: User,
  edit db: State,
  edit tx: Tx,
  job_id: Text,
  step_id: Int,
  before: Int?,
) {
  job = access.job(db, user, job_id, :plan)
  position = job.sheet.position_of(step_id) catch refusal { fail explain(refusal) }
  sheet = job.sheet.move(position, before) catch refusal { fail explain(refusal) }
  recording.save_sheet(edit db, tx, job, sheet)
}
