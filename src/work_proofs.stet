// Proves just when each mutation in work.stet and reports.stet is accepted, and what it then saves.
// A server that refused everything would keep the store's rules, but not these claims. Nothing
// calls this code.
// The claims aren't on the mutations themselves, since the store's proofs have to see inside those.
import calls { Seen }
import server/backend { Tx, User }
import server/backend_uploads { SavedFile }
import ./entry { Entry }
import ./job { Job, PhotoVersion, Target }
import ./outlook
import ./photo_rules
import ./record_rules
import ./report { Answer, Words }
import ./reports
import ./roles { Role }
import ./state { State }
import ./step { Mark, Note, Progress, Reason, Step }
import ./work

// `outlook.stage` is what the apprentice is told to go ahead by.
pub fn marking_done(user: User, edit db: State, edit tx: Tx, seen: Seen<Target>, note: Note) {
  claim succeeds == is_current(old db, seen.value, (job, _, position) => {
    job.crew.apprentice_id == user.id
      and position < job.sheet.steps.size
      and outlook.stage(job.sheet, position) is :ready
  })

  claim if succeeds {
    is_now(db, seen.value, :done(Mark { by: user.id, at: tx.now, note }))
  }

  work.mark_done(user, edit db, edit tx, seen, note)
}

pub fn taking_back(user: User, edit db: State, edit tx: Tx, seen: Seen<Target>) {
  claim succeeds == is_current(old db, seen.value, (job, step, _) => {
    job.crew.apprentice_id == user.id and step.progress is :done(_)
  })

  claim if succeeds { is_now(db, seen.value, :open) }

  work.take_back(user, edit db, edit tx, seen)
}

pub fn approving(
  user: User,
  edit db: State,
  edit tx: Tx,
  seen: Seen<Target>,
  photos_seen: Seen<PhotoVersion>,
  note: Note,
) {
  claim if succeeds {
    is_now(db, seen.value, :approved(Mark { by: user.id, at: tx.now, note }))
  }

  claim succeeds == is_current(old db, seen.value, (job, step, position) => {
    mentors(user, job)
      and not job.sheet.has_hold_on(position)
      and step.progress is :done(mark)
      and mark.by != user.id
      and not record_rules.has_marked_done((old db).record, user.id, job.id, step.id)
      and photo_rules.has_seen_photos(old db, job.id, step.id, user.id, photos_seen.value)
  })

  work.approve(user, edit db, edit tx, seen, photos_seen, note)
}

pub fn undoing(user: User, edit db: State, edit tx: Tx, seen: Seen<Target>) {
  claim succeeds == is_current(old db, seen.value, (job, step, _) => {
    mentors(user, job)
      and step.progress is :approved(approval)
      and approval.by == user.id
      and tx.now - approval.at < 10m
      and every top in job.sheet.steps { not top.covers(step) or top.progress is :open }
  })

  // The store's rules say whose mark that is, and that the attempt is the same.
  claim if succeeds {
    db.saved_job(seen.value.job_id) is some(job) and any step in job.sheet.steps {
      step.id == seen.value.version.step_id and step.progress is :done(_)
    }
  }

  work.undo_approval(user, edit db, edit tx, seen)
}

pub fn reopening(user: User, edit db: State, edit tx: Tx, seen: Seen<Target>, reason: Reason) {
  claim succeeds == is_current(old db, seen.value, (job, step, _) => {
    mentors(user, job) and step.progress is not :open
  })

  claim if succeeds { is_now(db, seen.value, :open) }

  work.reopen(user, edit db, edit tx, seen, reason)
}

pub fn reporting(
  user: User,
  edit db: State,
  tx: Tx,
  job_id: Str,
  step_id: Int,
  words: Words,
  photo: SavedFile?,
) {
  claim succeeds
    == ((old db).saved_job(job_id) is some(job)
      and job.crew.apprentice_id == user.id
      and (any step in job.sheet.steps { step.id == step_id })
      and job.sheet.unanswered.size < 20
      and (photo is none or (photo is some(file) and file.is_picture())))

  claim if succeeds {
    (old db).saved_job(job_id) is some(was)
      and db.saved_job(job_id) is some(job)
      and job.sheet.steps == was.sheet.steps
      and any report in job.sheet.unanswered {
        report.number == was.sheet.next_report
          and report.step_id == step_id
          and report.words == words
          and report.has_photo == (photo is not none)
      }
  }

  claim if succeeds {
    is_first_new_entry(old db, db, job_id, added => identical(added.photo, photo))
  }

  reports.make(user, edit db, tx, job_id, step_id, words, photo)
}

pub fn answering(
  user: User,
  edit db: State,
  edit tx: Tx,
  seen: Seen<Target>,
  number: Int,
  given: Answer,
) {
  claim succeeds == is_current(old db, seen.value, (job, step, _) => {
    mentors(user, job)
      and (any report in job.sheet.unanswered {
        report.number == number and report.step_id == step.id and report.by != user.id
      })
      and match given.remedy {
        :go_ahead => true
        :rework => step.progress is not :open
        :repair_first(_) => step.progress is :open and job.sheet.steps.size < 100
      }
  })

  claim if succeeds {
    db.saved_job(seen.value.job_id) is some(job)
      and every report in job.sheet.unanswered { report.number != number }
  }

  claim if succeeds {
    is_first_new_entry(old db, db, seen.value.job_id, added => {
      added.change is :answer(it) and it.number == number and it.answer == given
    })
  }

  reports.answer(user, edit db, edit tx, seen, number, given)
}

// Whether the step is saved as just the version that was seen, and meets this condition.
spec fn is_current(db: State, target: Target, passes: fn(Job, Step, Size) -> Bool) -> Bool {
  db.saved_job(target.job_id) is some(job) and any position in 0..job.sheet.steps.size {
    step = job.sheet.steps[position]
    step.id == target.version.step_id
      and step.revision == target.version.revision
      and passes(job, step, position)
  }
}

spec fn is_now(db: State, target: Target, progress: Progress) -> Bool {
  db.saved_job(target.job_id) is some(job) and any step in job.sheet.steps {
    step.id == target.version.step_id and step.progress == progress
  }
}

// Whether the job's record has gained an entry, and the first that it gained meets this condition.
spec fn is_first_new_entry(
  before: State,
  after: State,
  job_id: Str,
  passes: fn(Entry) -> Bool,
) -> Bool {
  every key: (Text, Int) {
    if key.0 == job_id and key.1 == before.record.count_in(:under(job_id)) {
      record_rules.entry_at(after.record, key) is some(added) and passes(added)
    }
  }
}

spec fn mentors(user: User, job: Job) -> Bool {
  job.crew.mentor_id == user.id and user.role >= Role.mentor.rank()
}
