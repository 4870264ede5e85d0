// What the store's rules have in common. Each subject has a file, such as work_rules.stet, whose
// `check` lists its rules, and `State.rules` calls those after every change. A rule compares the
// State `before` and `after`, and so each row as it `was` and as it is `now`, which is none if it
// didn't exist then. `keeps_rule` stops a change that breaks it from being saved, and the
// `proved require` on the next line shows that no mutation ever does.
//
// The rules share no code with the mutations, so one slip can't be in both.
import server/private_rows { Private }
import ./job { Job }
import ./roles { Role }
import ./state { State }
import ./step { Mark, Progress, Step }

// Whoever is making the change, and when.
pub data Actor { id: Text, rank: Int, at: Moment }

pub fn Actor.mentors(self, job: Job) -> Bool {
  @id == job.crew.mentor_id and @rank >= Role.mentor.rank()
}

pub fn Actor.made(self, mark: Mark) -> Bool { mark.by == @id and mark.at == @at }

// Looks inside any row. main.stet lets only the rules call this.
pub fn opened<T: Copy + Owned>(stored: Private<T>?) -> T? {
  row = try stored
  row.read(private_rows.read_as(row.owner))
}

// Tests each job that was added, changed or deleted.
pub fn every_job(before: State, after: State, rule: fn(Job?, Job?) -> Bool) -> Bool {
  after.jobs.all_changes(before.jobs, (_, was, now) => rule(opened(was), opened(now)))
}

// Tests each step that has changed, apart from those that were added or removed.
pub fn every_changed_step(was: Job?, now: Job?, rule: fn(Step, Step) -> Bool) -> Bool {
  (some(earlier), some(job)) = (was, now) else return true
  job.sheet.steps.all(step => {
    step.id >= earlier.sheet.next_id
      or earlier.sheet.steps.has(step)
      or earlier.sheet.steps.any(old_step => old_step.id == step.id and rule(old_step, step))
  })
}

pub fn steps_of(job: Job?) -> List<Step> { job?.sheet.steps else [] }

pub fn has_step(job: Job?, step_id: Int) -> Bool {
  job is some(saved) and saved.sheet.steps.any(step => step.id == step_id)
}

pub spec fn has_progress(steps: [Step], id: Int, progress: Progress) -> Bool {
  any step in steps { step.id == id and step.progress == progress }
}

pub fn is_approval_undone(earlier: Step, step: Step) -> Bool {
  earlier.id == step.id and earlier.progress is :approved(_) and step.progress is :done(_)
}

// A deleted job leaves no record and no photos, and a removed step no photos.
pub fn leaves_nothing(after: State, was: Job?, now: Job?) -> Bool {
  job = was else return true
  if now is none {
    return after.record.count_under(job.id) == 0 and after.photos.count_under(job.id) == 0
  }

  job.sheet.steps.all(
    step => has_step(now, step.id) or after.photos.count_under((job.id, step.id)) == 0
  )
}
