// The store's rules about undoing an approval. rules.stet says how to read them, and
// photo_rules.stet what an undo does to photos.
import server/saved_state { Tx }
import ./job { Job }
import ./record_rules { entry_at }
import ./rules { Actor, every_changed_step, every_job, is_approval_undone }
import ./state { RecordTable, State }
import ./step { Mark }

pub fn check(before: State, after: State, actor: Actor, edit tx: Tx) {
  who_undoes_and_when = tx.keeps_rule(
    "a mentor undoes only their own approval, within ten minutes",
    every_job(before, after, (was, now) => undos_are_own_and_prompt(actor, was, now)),
  )
  proved require who_undoes_and_when

  mark_comes_back = tx.keeps_rule(
    "an undo brings back the apprentice's mark",
    every_job(before, after, (was, now) => undos_restore_the_work(before.record, was, now)),
  )
  proved require mark_comes_back
}

// Only the job's mentor undoes an approval, only their own, and only within ten minutes of it.
fn undos_are_own_and_prompt(actor: Actor, was: Job?, now: Job?) -> Bool {
  job = was else return true
  every_changed_step(was, now, (earlier, step) => {
    not is_approval_undone(earlier, step)
      or (actor.mentors(job)
        and earlier.progress is :approved(approval)
        and approval.by == actor.id
        and actor.at - approval.at < 10m)
  })
}

// A step whose approval is undone gets back the mark that the record has for it.
fn undos_restore_the_work(rows: RecordTable, was: Job?, now: Job?) -> Bool {
  job = now else return true
  every_changed_step(was, now, (earlier, step) => {
    not is_approval_undone(earlier, step)
      or (step.progress is :done(work) and is_last_mark(rows, job.id, step.id, work))
  })
}

// Whether this is the name, time and note from when the step was last marked done.
pub fn is_last_mark(rows: RecordTable, job_id: Str, step_id: Int, work: Mark) -> Bool {
  keys = rows.all_by(it => it.marked_done).under((job_id, step_id)).keys()
  keys.any(key => {
    entry_at(rows, key) is some(saved)
      and saved.change is :step(change)
      and (saved.by, saved.at) == (work.by, work.at)
      and change.note == work.note
      and keys.all(other => other.1 <= key.1)
  })
}
