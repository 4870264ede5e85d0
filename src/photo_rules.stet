// The store's rules about a step's photos. rules.stet says how to read them.
import server/private_rows { Private }
import server/saved_state { Tx }
import ./job { Job, PhotoVersion }
import ./rules { Actor, every_changed_step, every_job, has_step, is_approval_undone, opened }
import ./state { Photo, State }

// A photo's job, step and id.
type Key = (Text, Int, Text)

pub fn check(before: State, after: State, actor: Actor, edit tx: Tx) {
  who_adds = tx.keeps_rule(
    "only the crew add photos, of the present attempt",
    after.photos.all_changes(before.photos, (key, was, now) => {
      now is none or (was is none and is_added_rightly(before, actor, key, now))
    }),
  )
  proved require who_adds

  who_removes = tx.keeps_rule(
    "only whoever added a photo removes it, until it's inspected",
    after.photos.all_changes(before.photos, (key, was, now) => {
      now is not none or is_removed_rightly(before, after, actor, key, opened(was))
    }),
  )
  proved require who_removes

  final_ones_stay = tx.keeps_rule(
    "a photo that's final is never lost",
    after.photos.all_changes(
      before.photos,
      (key, was, _) => not is_final(before, key, opened(was)),
    ),
  )
  proved require final_ones_stay

  undos_list_them = tx.keeps_rule(
    "photos stay final after an undo",
    every_job(before, after, (was, now) => undos_keep_photos_final(before, was, now)),
  )
  proved require undos_list_them

  changes_are_counted = tx.keeps_rule(
    "each photo that's added or removed is counted",
    after.photos.all_changes(before.photos, (key, _, _) => is_counted(before, after, actor, key)),
  )
  proved require changes_are_counted

  counts_stay = tx.keeps_rule(
    "a change of photos stays counted, against whoever made it",
    after.photo_changes.all_changes(before.photo_changes, (key, was, _) => {
      if was is none { key.2 == actor.id } else { is_step_gone(after, key.0, key.1) }
    }),
  )
  proved require counts_stay
}

// ## Adding and removing

fn is_added_rightly(before: State, actor: Actor, key: Key, row: Private<Photo>?) -> Bool {
  row?.owner == key.0
    and opened(row) is some(photo)
    and photo.at == actor.at
    and opened(before.jobs.get(key.0)) is some(job)
    and is_own_current_photo(actor, job, key.1, photo)
}

// Anyone else's photo goes only when the mentor removes its step or job.
fn is_removed_rightly(before: State, after: State, actor: Actor, key: Key, was: Photo?) -> Bool {
  job = opened(before.jobs.get(key.0)) else return false
  (actor.mentors(job) and is_step_gone(after, key.0, key.1))
    or (was is some(photo) and is_own_current_photo(actor, job, key.1, photo))
}

// The crew add and remove photos only in their own names, and only of the attempt that's under way.
fn is_own_current_photo(actor: Actor, job: Job, step_id: Int, photo: Photo) -> Bool {
  (actor.mentors(job) or job.crew.apprentice_id == actor.id)
    and photo.by == actor.id
    and job.sheet.steps.any(step => {
      step.id == step_id and step.attempt == photo.attempt and step.progress is not :approved(_)
    })
}

fn is_counted(before: State, after: State, actor: Actor, key: Key) -> Bool {
  is_step_gone(after, key.0, key.1)
    or after.photo_changes.count_under((key.0, key.1, actor.id))
      > before.photo_changes.count_under((key.0, key.1, actor.id))
}

fn is_step_gone(db: State, job_id: Str, step_id: Int) -> Bool {
  not has_step(opened(db.jobs.get(job_id)), step_id)
}

// ## Final photos

// A photo is final once its attempt has been approved or reopened, even if that approval is undone.
fn is_final(db: State, key: Key, saved: Photo?) -> Bool {
  (some(job), some(photo)) = (opened(db.jobs.get(key.0)), saved) else return false
  is_of_an_inspected_attempt(job, key.1, photo) or is_listed_by_an_undo(job, key.1, key.2)
}

pub fn is_of_an_inspected_attempt(job: Job, step_id: Int, photo: Photo) -> Bool {
  job.sheet.steps.any(step => {
    step.id == step_id
      and (step.progress is :approved(_) or (step.attempt > 1 and photo.attempt < step.attempt))
  })
}

fn is_listed_by_an_undo(job: Job, step_id: Int, photo_id: Str) -> Bool {
  job.sheet.steps.any(step => step.id == step_id and step.final_photos.has(photo_id))
}

// An undo lists all of its step's photos as final, and nothing else changes that list.
fn undos_keep_photos_final(db: State, was: Job?, now: Job?) -> Bool {
  job = now else return true
  every_changed_step(was, now, (earlier, step) => {
    if is_approval_undone(earlier, step) {
      lists_all_photos(db, job.id, step.id, step.final_photos)
    } else {
      step.final_photos == earlier.final_photos
    }
  })
}

pub fn lists_all_photos(db: State, job_id: Str, step_id: Int, ids: [Text]) -> Bool {
  db.photos.keys_in(:under((job_id, step_id))).all(key => ids.has(key.2))
}

// ## What `State.save_job` requires of a request

// A step becomes approved only if nobody else has added or removed a photo of it since its mentor
// looked.
pub spec fn approves_only_photos_seen(db: State, was: Job, now: Job, seen: PhotoVersion?) -> Bool {
  every step in now.sheet.steps {
    if step.progress is :approved(approval) and not was.sheet.steps.has(step) {
      seen is some(version) and has_seen_photos(db, now.id, step.id, approval.by, version)
    }
  }
}

pub spec fn has_seen_photos(
  db: State,
  job_id: Str,
  step_id: Int,
  person_id: Str,
  seen: PhotoVersion,
) -> Bool {
  seen.changes_by_others + db.photo_changes.count_in(:under((job_id, step_id, person_id)))
    == db.photo_changes.count_in(:under((job_id, step_id)))
}
