// The store's rules about people's names, and who is on a job. rules.stet says how to read them.
import server/saved_state { Tx }
import ./job { Job }
import ./roles { Role }
import ./rules { Actor, every_job }
import ./state { State }

pub fn check(before: State, after: State, actor: Actor, edit tx: Tx) {
  who_names = tx.keeps_rule(
    "only staff can set someone else's name",
    after.names.all_changes(before.names, (member_id, _, _) => may_name(actor, member_id)),
  )
  proved require who_names

  who_chooses_the_crew = tx.keeps_rule(
    "only its mentor or an admin says who is on a job",
    every_job(before, after, (was, now) => crew_is_chosen_rightly(actor, was, now)),
  )
  proved require who_chooses_the_crew
}

fn may_name(actor: Actor, member_id: Str) -> Bool {
  member_id == actor.id or actor.rank >= Role.mentor.rank()
}

// A mentor starts a job as its mentor. After that, they or an admin can change who is on it.
fn crew_is_chosen_rightly(actor: Actor, was: Job?, now: Job?) -> Bool {
  match (was, now) {
    (none, some(job)) => actor.mentors(job)
    (some(earlier), some(job)) =>
      job.crew == earlier.crew or actor.mentors(earlier) or actor.rank >= Role.admin.rank()
    (_, none) => true
  }
}
