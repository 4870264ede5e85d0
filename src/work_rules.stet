// The store's rules about marking, approving and reopening steps. rules.stet says how to read them.
import server/saved_state { Tx }
import ./job { Job, Target }
import ./rules { Actor, every_changed_step, every_job, has_progress, is_approval_undone, steps_of }
import ./sheet { lies_over }
import ./state { RecordTable, State }
import ./step { Step }

pub fn check(before: State, after: State, actor: Actor, edit tx: Tx) {
  who_approves = tx.keeps_rule(
    "only the mentor approves, and never their own work",
    every_job(before, after, (was, now) => approvals_are_the_mentors(actor, was, now)),
  )
  proved require who_approves

  no_own_work = tx.keeps_rule(
    "nobody approves a step that they've ever marked done",
    every_job(before, after, (was, now) => approves_no_own_work(before.record, actor, was, now)),
  )
  proved require no_own_work

  who_marks_done = tx.keeps_rule(
    "only the apprentice marks a step as done",
    every_job(before, after, (was, now) => work_is_the_apprentices(actor, was, now)),
  )
  proved require who_marks_done

  who_opens_approved_work = tx.keeps_rule(
    "only the mentor reopens approved work",
    every_job(before, after, (was, now) => only_the_mentor_reopens(actor, was, now)),
  )
  proved require who_opens_approved_work

  who_opens_done_work = tx.keeps_rule(
    "only the crew turn a done step back to open",
    every_job(before, after, (was, now) => only_the_crew_turn_work_back(actor, was, now)),
  )
  proved require who_opens_done_work

  attempts_count_rework = tx.keeps_rule(
    "rework starts a new attempt, and nothing else does",
    every_job(before, after, (was, now) => rework_starts_an_attempt(actor, was, now)),
  )
  proved require attempts_count_rework

  reasons_stay = tx.keeps_rule(
    "a reason for rework stays until it's approved",
    every_job(before, after, (was, now) => reasons_stay_until_approved(was, now)),
  )
  proved require reasons_stay
}

// A step becomes approved only by its job's mentor, in their own name and at the true time, once
// someone else has done it.
fn approvals_are_the_mentors(actor: Actor, was: Job?, now: Job?) -> Bool {
  steps_of(now).all(step => {
    :approved(approval) = step.progress else return true
    job = was else return false
    if job.sheet.steps.has(step) { return true }
    actor.mentors(job) and actor.made(approval) and job.sheet.steps.any(earlier => {
      earlier.id == step.id and earlier.progress is :done(work) and work.by != actor.id
    })
  })
}

// Nobody approves a step that the record says they marked done, in any attempt.
fn approves_no_own_work(rows: RecordTable, actor: Actor, was: Job?, now: Job?) -> Bool {
  (some(earlier), some(job)) = (was, now) else return true
  job.sheet.steps.all(step => {
    step.progress is not :approved(_)
      or earlier.sheet.steps.has(step)
      or rows.count_by(it => it.marked_done, (job.id, step.id, actor.id)) == 0
  })
}

// A step becomes done only by its job's apprentice, in their own name and at the true time. It was
// open until then, so nobody can put their name to work that's already waiting. The only other way
// is for its approval to be undone, which has rules of its own.
fn work_is_the_apprentices(actor: Actor, was: Job?, now: Job?) -> Bool {
  steps_of(now).all(step => {
    :done(work) = step.progress else return true
    job = was else return false
    if job.sheet.steps.has(step) { return true }
    if job.sheet.steps.any(earlier => is_approval_undone(earlier, step)) { return true }
    job.crew.apprentice_id == actor.id
      and actor.made(work)
      and job.sheet.steps.any(earlier => earlier.id == step.id and earlier.progress is :open)
  })
}

fn only_the_mentor_reopens(actor: Actor, was: Job?, now: Job?) -> Bool {
  job = was else return true
  steps = steps_of(now)
  actor.mentors(job)
    or job.sheet.steps.all(step => step.progress is not :approved(_) or steps.has(step))
}

// Work that's done goes back to open only if its apprentice takes it back, or its mentor reopens
// it.
fn only_the_crew_turn_work_back(actor: Actor, was: Job?, now: Job?) -> Bool {
  job = was else return true
  every_changed_step(was, now, (earlier, step) => {
    not is_back_to_open(earlier, step) or actor.mentors(job) or job.crew.apprentice_id == actor.id
  })
}

// When the mentor reopens a step, it starts a new attempt and says why, and nothing else does
// either. The page withholds Approve by the attempt, and photos are kept by it.
fn rework_starts_an_attempt(actor: Actor, was: Job?, now: Job?) -> Bool {
  job = was else return true
  every_changed_step(was, now, (earlier, step) => {
    if is_back_to_open(earlier, step) and actor.mentors(job) {
      step.attempt > earlier.attempt and step.setback is not none
    } else {
      step.attempt == earlier.attempt
        and (step.setback == earlier.setback or step.progress is :approved(_))
    }
  })
}

// A step that was sent back says why until it's approved, or is sent back for another reason.
fn reasons_stay_until_approved(was: Job?, now: Job?) -> Bool {
  every_changed_step(was, now, (earlier, step) => {
    earlier.setback is not some(:sent_back(_))
      or step.setback == earlier.setback
      or step.progress is :approved(_)
      or (is_back_to_open(earlier, step) and step.setback is some(:sent_back(_)))
  })
}

fn is_back_to_open(earlier: Step, step: Step) -> Bool {
  earlier.progress is not :open and step.progress is :open
}

// ## What `State.save_job` requires of a request

// A step changes its progress, or is removed, only if it's the very version that was `seen`. The
// exception is a step that's reopened along with that one, because it lies over it.
pub spec fn decides_only_what_was_seen(was: Job, now: Job, seen: Target?) -> Bool {
  (old_steps, steps) = (was.sheet.steps[..], now.sheet.steps[..])
  every i in 0..old_steps.size {
    has_progress(steps, old_steps[i].id, old_steps[i].progress) or any j in 0..old_steps.size {
      seen is some(target)
        and target.job_id == was.id
        and target.version.step_id == old_steps[j].id
        and target.version.revision == old_steps[j].revision
        and (i == j
          or (lies_over(old_steps, i, j)
            and has_progress(steps, old_steps[i].id, :open)
            and has_progress(steps, old_steps[j].id, :open)))
    }
  }
}
