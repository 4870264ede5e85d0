// The store's rules about making and lifting reports. rules.stet says how to read them, and
// record_rules.stet how reports and answers are recorded.
import server/saved_state { Tx }
import ./job { Job, Target }
import ./rules { Actor, every_job, has_progress, is_approval_undone }
import ./sheet { lies_over }
import ./state { State }

pub fn check(before: State, after: State, actor: Actor, edit tx: Tx) {
  who_reports = tx.keeps_rule(
    "only the apprentice reports, and never edits one",
    every_job(before, after, (was, now) => reports_are_the_apprentices(actor, was, now)),
  )
  proved require who_reports

  who_answers = tx.keeps_rule(
    "only the mentor lifts a report, and not their own",
    every_job(before, after, (was, now) => only_the_mentor_lifts_reports(actor, was, now)),
  )
  proved require who_answers
}

// A report is made only by the job's apprentice, in their own name and at the true time, and under
// a number that the job has never used. So one that's unanswered is never edited.
fn reports_are_the_apprentices(actor: Actor, was: Job?, now: Job?) -> Bool {
  job = now else return true
  earlier = was else return job.sheet.unanswered.is_empty()
  job.sheet.next_report >= earlier.sheet.next_report and job.sheet.unanswered.all(report => {
    earlier.sheet.unanswered.has(report)
      or (report.number >= earlier.sheet.next_report
        and earlier.crew.apprentice_id == actor.id
        and report.by == actor.id
        and report.at == actor.at)
  })
}

// A report is lifted only by its job's mentor, if they didn't make it, and never with its job.
fn only_the_mentor_lifts_reports(actor: Actor, was: Job?, now: Job?) -> Bool {
  earlier = was else return true
  job = now else return earlier.sheet.unanswered.is_empty()
  earlier.sheet.unanswered.all(report => {
    job.sheet.unanswered.has(report) or (actor.mentors(earlier) and report.by != actor.id)
  })
}

// ## What `State.save_job` requires of a request

// A step isn't marked done or approved while it, or anything beneath it, has an unanswered report.
// Undoing an approval marks nothing, since the work was already done.
pub spec fn marks_nothing_held(was: Job, now: Job) -> Bool {
  opaque  // The store's rules don't need this, and their proofs get lost inside it.

  old_steps = was.sheet.steps[..]
  every top in 0..old_steps.size {
    has_progress(now.sheet.steps, old_steps[top].id, old_steps[top].progress)
      or (every step in now.sheet.steps {
        step.id != old_steps[top].id
          or step.progress is :open
          or is_approval_undone(old_steps[top], step)
      })
      or every bottom in 0..old_steps.size {
        if top == bottom or lies_over(old_steps, top, bottom) {
          every report in was.sheet.unanswered { report.step_id != old_steps[bottom].id }
        }
      }
  }
}

// A report is lifted only if its step is the very version that was `seen`.
pub spec fn answers_only_what_was_seen(was: Job, now: Job, seen: Target?) -> Bool {
  opaque  // The store's rules don't need this either.

  every report in was.sheet.unanswered {
    now.sheet.unanswered.has(report)
      or (seen is some(target)
        and target.job_id == was.id
        and target.version.step_id == report.step_id
        and any step in was.sheet.steps {
          step.id == report.step_id and step.revision == target.version.revision
        })
  }
}
