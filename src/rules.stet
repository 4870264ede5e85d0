// How a saved job may change. `State.rules` tests each of these on every change, from the job as it
// `was` to the job as it is `now`. They share no code with the mutations, so one slip can't be in
// both.
import ./job { Job }
import ./roles { Role }

// Whoever is making the change.
pub data Actor { id: Text, rank: Int }

fn Actor.mentors(self, job: Job) -> Bool {
  @id == job.crew.mentor_id and @rank >= Role.mentor.rank()
}

// A mentor starts a job as its mentor. After that, they or an admin can change who is on it.
pub fn crew_is_chosen_rightly(actor: Actor, was: Job?, now: Job?) -> Bool {
  match (was, now) {
    (none, some(job)) => actor.mentors(job)
    (some(earlier), some(job)) =>
      job.crew == earlier.crew or actor.mentors(earlier) or actor.rank >= Role.admin.rank()
    (_, none) => true
  }
}
