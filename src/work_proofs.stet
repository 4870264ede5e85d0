// Proves just when each of work.stet's mutations is accepted, and what it then saves. A server that
// refused everything would keep the store's rules, but not these claims. Nothing calls this code.
// The claims aren't on the mutations themselves, since the store's proofs have to see inside those.
import calls { Seen }
import server/backend { Tx, User }
import ./job { Job, PhotoVersion, Target }
import ./outlook
import ./record_rules
import ./roles { Role }
import ./rules
import ./state { State }
import ./step { Mark, Note, Progress, Reason, Step }
import ./work

// `outlook.stage` is what the apprentice is told to go ahead by.
pub fn marking_done(user: User, edit db: State, edit tx: Tx, seen: Seen<Target>, note: Note) {
  claim succeeds == is_current(old db, seen.value, (job, _, position) => {
    job.crew.apprentice_id == user.id
      and position < job.sheet.steps.size
      and outlook.stage(job.sheet, position) is :ready
  })

  claim if succeeds {
    is_now(db, seen.value, :done(Mark { by: user.id, at: tx.now, note }))
  }

  work.mark_done(user, edit db, edit tx, seen, note)
}

pub fn taking_back(user: User, edit db: State, edit tx: Tx, seen: Seen<Target>) {
  claim succeeds == is_current(old db, seen.value, (job, step, _) => {
    job.crew.apprentice_id == user.id and step.progress is :done(_)
  })

  claim if succeeds { is_now(db, seen.value, :open) }

  work.take_back(user, edit db, edit tx, seen)
}

pub fn approving(
  user: User,
  edit db: State,
  edit tx: Tx,
  seen: Seen<Target>,
  photos_seen: Seen<PhotoVersion>,
  note: Note,
) {
  claim if succeeds {
    is_now(db, seen.value, :approved(Mark { by: user.id, at: tx.now, note }))
  }

  claim succeeds == is_current(old db, seen.value, (job, step, position) => {
    mentors(user, job)
      and not job.sheet.has_hold_on(position)
      and step.progress is :done(mark)
      and mark.by != user.id
      and not record_rules.has_marked_done((old db).record, user.id, job.id, step.id)
      and rules.has_seen_photos(old db, job.id, step.id, user.id, photos_seen.value)
  })

  work.approve(user, edit db, edit tx, seen, photos_seen, note)
}

pub fn reopening(user: User, edit db: State, edit tx: Tx, seen: Seen<Target>, reason: Reason) {
  claim succeeds == is_current(old db, seen.value, (job, step, _) => {
    mentors(user, job) and step.progress is not :open
  })

  claim if succeeds { is_now(db, seen.value, :open) }

  work.reopen(user, edit db, edit tx, seen, reason)
}

// Whether the step is saved as just the version that was seen, and meets this condition.
spec fn is_current(db: State, target: Target, passes: fn(Job, Step, Size) -> Bool) -> Bool {
  db.saved_job(target.job_id) is some(job) and any position in 0..job.sheet.steps.size {
    step = job.sheet.steps[position]
    step.id == target.version.step_id
      and step.revision == target.version.revision
      and passes(job, step, position)
  }
}

spec fn is_now(db: State, target: Target, progress: Progress) -> Bool {
  db.saved_job(target.job_id) is some(job) and any step in job.sheet.steps {
    step.id == target.version.step_id and step.progress == progress
  }
}

spec fn mentors(user: User, job: Job) -> Bool {
  job.crew.mentor_id == user.id and user.role >= Role.mentor.rank()
}
