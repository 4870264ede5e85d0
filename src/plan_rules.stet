// The store's rules about a job's plan. rules.stet says how to read them.
import server/saved_state { Tx }
import ./job { Job }
import ./rules { Actor, every_job, steps_of }
import ./state { State }

pub fn check(before: State, after: State, actor: Actor, edit tx: Tx) {
  who_plans = tx.keeps_rule(
    "only its mentor changes a job's steps",
    every_job(before, after, (was, now) => plan_is_the_mentors(actor, was, now)),
  )
  proved require who_plans

  done_steps_stay = tx.keeps_rule(
    "a step that's done isn't rewritten or removed",
    every_job(before, after, (was, now) => finished_steps_keep_their_plans(was, now)),
  )
  proved require done_steps_stay

  reopened_steps_stay = tx.keeps_rule(
    "a step that has been reopened is never removed",
    every_job(before, after, (was, now) => reopened_steps_are_kept(was, now)),
  )
  proved require reopened_steps_stay

  versions_are_new = tx.keeps_rule(
    "a step that changes gets a new version",
    every_job(before, after, (was, now) => versions_are_never_reused(was, now)),
  )
  proved require versions_are_new
}

// Only the mentor changes what the job is, or deletes it.
fn plan_is_the_mentors(actor: Actor, was: Job?, now: Job?) -> Bool {
  earlier = was else return true
  if actor.mentors(earlier) { return true }
  job = now else return false
  (old_steps, steps) = (earlier.sheet.steps[..], job.sheet.steps[..])
  job.details == earlier.details and steps.size == old_steps.size and every i in 0..steps.size {
    steps[i].id == old_steps[i].id and steps[i].plan == old_steps[i].plan
  }
}

// A step that's done or approved isn't removed, and nor is it made to say something else.
fn finished_steps_keep_their_plans(was: Job?, now: Job?) -> Bool {
  steps = steps_of(now)
  steps_of(was).all(earlier => {
    earlier.progress is :open
      or steps.any(step => step.id == earlier.id and step.plan == earlier.plan)
  })
}

// A step that has ever been reopened isn't removed, by itself or with its job.
fn reopened_steps_are_kept(was: Job?, now: Job?) -> Bool {
  steps = steps_of(now)
  steps_of(was).all(earlier => earlier.attempt <= 1 or steps.any(step => step.id == earlier.id))
}

// An id and a revision never come round again, so a step that has them is the one that was seen.
fn versions_are_never_reused(was: Job?, now: Job?) -> Bool {
  (some(earlier), some(job)) = (was, now) else return true
  job.sheet.next_id >= earlier.sheet.next_id and job.sheet.steps.all(step => {
    step.id >= earlier.sheet.next_id or earlier.sheet.steps.any(old_step => {
      old_step.id == step.id and (old_step == step or old_step.revision < step.revision)
    })
  })
}
