// These tests break each rule in `State.rules` on purpose. The mutations never do, so nothing else
// would notice if a rule were weakened or removed.
import ./job { Crew, Details }

const mia = rules.Actor { id: "mia", rank: Role.mentor.rank() }
const abe = rules.Actor { id: "abe", rank: Role.apprentice.rank() }
const other_mentor = rules.Actor { id: "max", rank: Role.mentor.rank() }
const admin = rules.Actor { id: "ada", rank: Role.admin.rank() }
const demoted_mia = rules.Actor { id: "mia", rank: Role.apprentice.rank() }

fn sample_job(id: Str = "1") -> Job {
  Job {
    id,
    details: Details { title: "Floor", van: "Sienna" },
    crew: Crew { mentor_id: "mia", apprentice_id: "abe" },
    started_at: Moment.epoch(),
  }
}

// Returns whether the rules let `actor` make this edit to a State that has the sample job.
fn is_allowed(actor: rules.Actor, make_edit: fn(edit State)) -> Bool {
  var before = State {}
  before.save_job(sample_job())
  var after = copy before, tx = saved_state.fake_tx(actor.id, Moment.epoch(), actor.rank)
  make_edit(edit after)
  saved_state.run_rules(before, after, edit tx)
  tx.broken_rule is none
}

test "only staff can set someone else's name" {
  expect is_allowed(abe, db => db.names.put("abe", "Abe"))
  expect not is_allowed(abe, db => db.names.put("mia", "Mia"))
  expect is_allowed(mia, db => db.names.put("abe", "Abe"))
}

test "only its mentor or an admin says who is on a job" {
  expect is_allowed(mia, db => db.save_job(sample_job("2")))
  expect not is_allowed(each(abe, other_mentor, demoted_mia), db => db.save_job(sample_job("2")))

  handed_over = Job { ..sample_job(), crew: Crew { mentor_id: "max", apprentice_id: "abe" } }
  expect is_allowed(each(mia, admin), db => db.save_job(handed_over))
  expect not is_allowed(each(abe, other_mentor, demoted_mia), db => db.save_job(handed_over))
}
