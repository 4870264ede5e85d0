// How a saved job may change, from the job as it `was` to the job as it is `now`. state.stet holds
// every change to these. They share no code with the mutations, so one slip can't be in both.
import ./job { Job, PhotoVersion, Target }
import ./roles { Role }
import ./sheet { lies_over }
import ./state { Photo, State }
import ./step { Mark, Progress, Step }

// Whoever is making the change, and when.
pub data Actor { id: Text, rank: Int, at: Moment }

fn Actor.mentors(self, job: Job) -> Bool {
  @id == job.crew.mentor_id and @rank >= Role.mentor.rank()
}

fn Actor.made(self, mark: Mark) -> Bool { mark.by == @id and mark.at == @at }

// A mentor starts a job as its mentor. After that, they or an admin can change who is on it.
pub fn crew_is_chosen_rightly(actor: Actor, was: Job?, now: Job?) -> Bool {
  match (was, now) {
    (none, some(job)) => actor.mentors(job)
    (some(earlier), some(job)) =>
      job.crew == earlier.crew or actor.mentors(earlier) or actor.rank >= Role.admin.rank()
    (_, none) => true
  }
}

// Only the mentor changes what the job is, or deletes it.
pub fn plan_is_the_mentors(actor: Actor, was: Job?, now: Job?) -> Bool {
  earlier = was else return true
  if actor.mentors(earlier) { return true }
  job = now else return false
  (old_steps, steps) = (earlier.sheet.steps[..], job.sheet.steps[..])
  job.details == earlier.details and steps.size == old_steps.size and every i in 0..steps.size {
    steps[i].id == old_steps[i].id and steps[i].plan == old_steps[i].plan
  }
}

// A step that's done or approved isn't removed, and nor is it made to say something else.
pub fn finished_steps_keep_their_plans(was: Job?, now: Job?) -> Bool {
  steps = steps_of(now)
  steps_of(was).all(earlier => {
    earlier.progress is :open
      or steps.any(step => step.id == earlier.id and step.plan == earlier.plan)
  })
}

// A step that has ever been reopened isn't removed, by itself or with its job.
pub fn reopened_steps_are_kept(was: Job?, now: Job?) -> Bool {
  steps = steps_of(now)
  steps_of(was).all(earlier => earlier.attempt <= 1 or steps.any(step => step.id == earlier.id))
}

// An id and a revision never come round again, so a step that has them is the one that was seen.
pub fn versions_are_never_reused(was: Job?, now: Job?) -> Bool {
  (some(earlier), some(job)) = (was, now) else return true
  job.sheet.next_id >= earlier.sheet.next_id and job.sheet.steps.all(step => {
    step.id >= earlier.sheet.next_id or earlier.sheet.steps.any(old_step => {
      old_step.id == step.id and (old_step == step or old_step.revision < step.revision)
    })
  })
}

// A step becomes approved only by its job's mentor, in their own name and at the true time, once
// someone else has done it.
pub fn approvals_are_the_mentors(actor: Actor, was: Job?, now: Job?) -> Bool {
  steps_of(now).all(step => {
    :approved(approval) = step.progress else return true
    job = was else return false
    if job.sheet.steps.has(step) { return true }
    actor.mentors(job) and actor.made(approval) and job.sheet.steps.any(earlier => {
      earlier.id == step.id and earlier.progress is :done(work) and work.by != actor.id
    })
  })
}

// A step becomes done only by its job's apprentice, in their own name and at the true time. It was
// open until then, so nobody can put their name to work that's already waiting. The only other way
// is for its approval to be undone, which has rules of its own.
pub fn work_is_the_apprentices(actor: Actor, was: Job?, now: Job?) -> Bool {
  steps_of(now).all(step => {
    :done(work) = step.progress else return true
    job = was else return false
    if job.sheet.steps.has(step) { return true }
    if job.sheet.steps.any(earlier => is_approval_undone(earlier, step)) { return true }
    job.crew.apprentice_id == actor.id
      and actor.made(work)
      and job.sheet.steps.any(earlier => earlier.id == step.id and earlier.progress is :open)
  })
}

pub fn is_approval_undone(earlier: Step, step: Step) -> Bool {
  earlier.id == step.id and earlier.progress is :approved(_) and step.progress is :done(_)
}

// Only the job's mentor undoes an approval, only their own, and only within ten minutes of it.
pub fn undos_are_own_and_prompt(actor: Actor, was: Job?, now: Job?) -> Bool {
  job = was else return true
  every_changed_step(was, now, (earlier, step) => {
    not is_approval_undone(earlier, step)
      or (actor.mentors(job)
        and earlier.progress is :approved(approval)
        and approval.by == actor.id
        and actor.at - approval.at < 10m)
  })
}

pub fn only_the_mentor_reopens(actor: Actor, was: Job?, now: Job?) -> Bool {
  job = was else return true
  steps = steps_of(now)
  actor.mentors(job)
    or job.sheet.steps.all(step => step.progress is not :approved(_) or steps.has(step))
}

// Work that's done goes back to open only if its apprentice takes it back, or its mentor reopens
// it.
pub fn only_the_crew_undo_work(actor: Actor, was: Job?, now: Job?) -> Bool {
  job = was else return true
  every_changed_step(was, now, (earlier, step) => {
    not is_back_to_open(earlier, step) or actor.mentors(job) or job.crew.apprentice_id == actor.id
  })
}

// When the mentor reopens a step, it starts a new attempt and says why, and nothing else does
// either. The page withholds Approve by the attempt, and photos are kept by it.
pub fn rework_starts_an_attempt(actor: Actor, was: Job?, now: Job?) -> Bool {
  job = was else return true
  every_changed_step(was, now, (earlier, step) => {
    if is_back_to_open(earlier, step) and actor.mentors(job) {
      step.attempt > earlier.attempt and step.setback is not none
    } else {
      step.attempt == earlier.attempt
        and (step.setback == earlier.setback or step.progress is :approved(_))
    }
  })
}

// A step that was sent back says why until it's approved, or is sent back for another reason.
pub fn reasons_stay_until_approved(was: Job?, now: Job?) -> Bool {
  every_changed_step(was, now, (earlier, step) => {
    earlier.setback is not some(:sent_back(_))
      or step.setback == earlier.setback
      or step.progress is :approved(_)
      or (is_back_to_open(earlier, step) and step.setback is some(:sent_back(_)))
  })
}

fn is_back_to_open(earlier: Step, step: Step) -> Bool {
  earlier.progress is not :open and step.progress is :open
}

// Tests each step that has changed, apart from those that were added or removed.
pub fn every_changed_step(was: Job?, now: Job?, rule: fn(Step, Step) -> Bool) -> Bool {
  (some(earlier), some(job)) = (was, now) else return true
  job.sheet.steps.all(step => {
    step.id >= earlier.sheet.next_id
      or earlier.sheet.steps.has(step)
      or earlier.sheet.steps.any(old_step => old_step.id == step.id and rule(old_step, step))
  })
}

// A step changes its progress, or is removed, only if it's the very version that was `seen`. The
// exception is a step that's reopened along with that one, because it lies over it.
pub spec fn decides_only_what_was_seen(was: Job, now: Job, seen: Target?) -> Bool {
  (old_steps, steps) = (was.sheet.steps[..], now.sheet.steps[..])
  every i in 0..old_steps.size {
    has_progress(steps, old_steps[i].id, old_steps[i].progress) or any j in 0..old_steps.size {
      seen is some(target)
        and target.job_id == was.id
        and target.version.step_id == old_steps[j].id
        and target.version.revision == old_steps[j].revision
        and (i == j
          or (lies_over(old_steps, i, j)
            and has_progress(steps, old_steps[i].id, :open)
            and has_progress(steps, old_steps[j].id, :open)))
    }
  }
}

// A step becomes approved only if nobody else has added or removed a photo of it since its mentor
// looked.
pub spec fn approves_only_photos_seen(db: State, was: Job, now: Job, seen: PhotoVersion?) -> Bool {
  every step in now.sheet.steps {
    if step.progress is :approved(approval) and not was.sheet.steps.has(step) {
      seen is some(version) and has_seen_photos(db, now.id, step.id, approval.by, version)
    }
  }
}

pub spec fn has_seen_photos(
  db: State,
  job_id: Str,
  step_id: Int,
  person_id: Str,
  seen: PhotoVersion,
) -> Bool {
  seen.changes_by_others + db.photo_changes.count_in(:under((job_id, step_id, person_id)))
    == db.photo_changes.count_in(:under((job_id, step_id)))
}

spec fn has_progress(steps: [Step], id: Int, progress: Progress) -> Bool {
  any step in steps { step.id == id and step.progress == progress }
}

// A report is made only by the job's apprentice, in their own name and at the true time, and under
// a number that the job has never used. So one that's unanswered is never edited.
pub fn reports_are_the_apprentices(actor: Actor, was: Job?, now: Job?) -> Bool {
  job = now else return true
  earlier = was else return job.sheet.unanswered.is_empty()
  job.sheet.next_report >= earlier.sheet.next_report and job.sheet.unanswered.all(report => {
    earlier.sheet.unanswered.has(report)
      or (report.number >= earlier.sheet.next_report
        and earlier.crew.apprentice_id == actor.id
        and report.by == actor.id
        and report.at == actor.at)
  })
}

// A report is lifted only by its job's mentor, if they didn't make it, and never with its job.
pub fn only_the_mentor_lifts_reports(actor: Actor, was: Job?, now: Job?) -> Bool {
  earlier = was else return true
  job = now else return earlier.sheet.unanswered.is_empty()
  earlier.sheet.unanswered.all(report => {
    job.sheet.unanswered.has(report) or (actor.mentors(earlier) and report.by != actor.id)
  })
}

// A step isn't marked done or approved while it, or anything beneath it, has an unanswered report.
// Undoing an approval marks nothing, since the work was already done.
pub spec fn marks_nothing_held(was: Job, now: Job) -> Bool {
  opaque  // The store's rules don't need this, and their proofs get lost inside it.

  old_steps = was.sheet.steps[..]
  every top in 0..old_steps.size {
    has_progress(now.sheet.steps, old_steps[top].id, old_steps[top].progress)
      or (every step in now.sheet.steps {
        step.id != old_steps[top].id
          or step.progress is :open
          or is_approval_undone(old_steps[top], step)
      })
      or every bottom in 0..old_steps.size {
        if top == bottom or lies_over(old_steps, top, bottom) {
          every report in was.sheet.unanswered { report.step_id != old_steps[bottom].id }
        }
      }
  }
}

// A report is lifted only if its step is the very version that was `seen`.
pub spec fn answers_only_what_was_seen(was: Job, now: Job, seen: Target?) -> Bool {
  opaque  // The store's rules don't need this either.

  every report in was.sheet.unanswered {
    now.sheet.unanswered.has(report)
      or (seen is some(target)
        and target.job_id == was.id
        and target.version.step_id == report.step_id
        and any step in was.sheet.steps {
          step.id == report.step_id and step.revision == target.version.revision
        })
  }
}

// The crew add and remove photos only in their own names, and only of the attempt that's under way.
pub fn is_own_current_photo(actor: Actor, job: Job, step_id: Int, photo: Photo) -> Bool {
  (actor.mentors(job) or job.crew.apprentice_id == actor.id)
    and photo.by == actor.id
    and job.sheet.steps.any(step => {
      step.id == step_id and step.attempt == photo.attempt and step.progress is not :approved(_)
    })
}

// A photo is final once its attempt has been approved or reopened.
pub fn is_final(job: Job?, step_id: Int, photo: Photo) -> Bool {
  job is some(saved) and saved.sheet.steps.any(step => {
    step.id == step_id
      and (step.progress is :approved(_) or (step.attempt > 1 and photo.attempt < step.attempt))
  })
}

// Such a photo is also still final once its approval has been undone.
pub fn is_still_final(job: Job?, step_id: Int, photo_id: Str) -> Bool {
  job is some(saved)
    and saved.sheet.steps.any(step => step.id == step_id and step.final_photos.has(photo_id))
}

// An undo lists all of its step's photos as final, and nothing else changes that list.
pub fn undos_keep_photos_final(db: State, was: Job?, now: Job?) -> Bool {
  job = now else return true
  every_changed_step(was, now, (earlier, step) => {
    if is_approval_undone(earlier, step) {
      lists_all_photos(db, job.id, step.id, step.final_photos)
    } else {
      step.final_photos == earlier.final_photos
    }
  })
}

pub fn lists_all_photos(db: State, job_id: Str, step_id: Int, ids: [Text]) -> Bool {
  db.photos.keys_in(:under((job_id, step_id))).all(key => ids.has(key.2))
}

pub fn has_step(job: Job?, step_id: Int) -> Bool {
  job is some(saved) and saved.sheet.steps.any(step => step.id == step_id)
}

// Anyone else's photo goes only when the mentor removes its step or job.
pub fn removes_step(actor: Actor, was: Job, now: Job?, step_id: Int) -> Bool {
  actor.mentors(was) and not has_step(now, step_id)
}

fn steps_of(job: Job?) -> List<Step> { job?.sheet.steps else [] }
