// Who may see and do what. Queries and mutations get their rows from these functions, and don't
// test the user themselves.
import calls
import server/backend { User }
import server/private_rows { Private }
import ./job { Job, Target }
import ./record_rules
import ./refusals
import ./report { Report }
import ./roles { Role }
import ./state { Photo, State }
import ./step { Step }

pub fn is_mentor(user: User) -> Bool { user.role >= Role.mentor.rank() }
pub fn is_admin(user: User) -> Bool { user.role >= Role.admin.rank() }

// Returns none if the user may not see this job. There's no other way to look inside one.
pub fn read_job(user: User, stored: Private<Job>) -> Job? {
  claim if result is some(job) {
    job.crew.apprentice_id == user.id
      or (job.crew.mentor_id == user.id and user.role >= Role.mentor.rank())
      or user.role >= Role.admin.rank()
  }

  job = try stored.read(private_rows.read_as(stored.owner))
  if may(user, job, :read) { job } else { none }
}

pub type Action = read | work | photograph | inspect | answer | plan | reassign

// The first row that matches wins.
table permits(
  action: Action,
  is_its_mentor: Bool,
  is_its_apprentice: Bool,
  is_an_admin: Bool,
) -> Bool {
  :work                             | _    | true | _    => true
  :inspect or :answer or :plan      | true | _    | _    => true
  :read or :photograph or :reassign | true | _    | _    => true
  :read or :photograph              | _    | true | _    => true
  :read or :reassign                | _    | _    | true => true
  _                                 | _    | _    | _    => false
}

table Action.refusal(self) -> Str {
  :read       => "That job has been deleted, or you aren't on it."
  :work       => "Only this job's apprentice can do that."
  :photograph => "Only this job's mentor and its apprentice can add or remove photos."
  :inspect    => "Only this job's mentor can approve its steps or ask for rework."
  :answer     => "Only this job's mentor can answer its reports."
  :plan       => "Only this job's mentor can change it."
  :reassign   => "Only this job's mentor or an admin can change who is on it."
}

pub fn may(user: User, job: Job, action: Action) -> Bool {
  permits(
    action,
    is_its_mentor: job.crew.mentor_id == user.id and is_mentor(user),
    is_its_apprentice: job.crew.apprentice_id == user.id,
    is_an_admin: is_admin(user),
  )
}

// The page goes by this, so it offers only what the server would allow.
pub fn allowed(user: User, job: Job) -> List<Action> {
  Action.all.filter(action => may(user, job, action))
}

// Returns the job if the user may do `action` to it. A stranger can't tell whether it exists.
pub fn job(db: State, user: User, id: Str, action: Action) -> Job {
  stored = db.jobs.get(id) else fail calls.not_found(Action.read.refusal())
  found = read_job(user, stored) else fail calls.not_found(Action.read.refusal())
  if found.id != id { panic("a job is saved under its own id") }
  if not may(user, found, action) { fail calls.forbidden(action.refusal()) }
  found
}

// Returns the job, and the position of a step that's still just as the user saw it.
pub fn step(db: State, user: User, target: Target, action: Action) -> (Job, Size) {
  found = job(db, user, target.job_id, action)
  position = found.sheet.position_as_seen(target.version) catch refusal {
    fail refusals.explain(refusal)
  }

  (found, position)
}

// Looks inside rows that belong to a job, such as its record's. Whoever may read the job may.
pub fn read_rows<T: Copy + Owned>(
  db: State,
  user: User,
  job_id: Str,
  rows: [Private<T>],
) -> List<T> {
  claim if succeeds {
    db.jobs.row(job_id) is some(stored) and read_job(user, stored) is not none
  }

  reader = private_rows.read_as(job(db, user, job_id, :read).id)
  rows.map(row => copy (row.read(reader) else panic("these rows are the job's")))
}

// A step only shows who marked it done last, so this asks the record about every attempt.
pub fn has_marked_done(db: State, user: User, job_id: Str, step_id: Int) -> Bool {
  claim result == record_rules.has_marked_done(db.record, user.id, job_id, step_id)

  // The store's rule goes by the index.
  claim result == (db.record.count_by(it => it.marked_done, (job_id, step_id, user.id)) != 0)

  db.record.count_by(it => it.marked_done, (job_id, step_id, user.id)) > 0
}

// Nobody answers their own report, even after a change of roles.
pub fn has_made(user: User, report: Report) -> Bool { report.by == user.id }

// Returns why the user may not remove this photo of a step, or none if they may.
pub fn photo_refusal(user: User, of_step: Step, photo: Photo) -> Str? {
  if photo.by != user.id { return "Only whoever added a photo can remove it." }
  if of_step.is_approved() or of_step.attempt != photo.attempt {
    return "That work has been inspected, so its photos are kept."
  }

  if of_step.final_photos.has(photo.id) { return "That photo was once approved, so it's kept." }

  none
}

// The jobs that the user is on, oldest first.
pub fn own_jobs(db: State, user: User) -> List<Job> {
  claim every job in result { is_on(user, job) or user.role >= Role.admin.rank() }
  claim every id: Text {
    if db.saved_job(id) is some(job) and is_on(user, job) { result.has(job) }
  }

  db.jobs.all_with_key(it => it.person, user.id).values().filter_map(row => read_job(user, row))
}

pub fn visible_jobs(db: State, user: User) -> List<Job> {
  claim every job in result { is_on(user, job) or user.role >= Role.admin.rank() }
  claim every id: Text {
    if db.saved_job(id) is some(job) and (is_on(user, job) or user.role >= Role.admin.rank()) {
      result.has(job)
    }
  }

  if not is_admin(user) { return own_jobs(db, user) }
  db.jobs.all().values().filter_map(row => read_job(user, row))
}

spec fn is_on(user: User, job: Job) -> Bool {
  job.crew.apprentice_id == user.id
    or (job.crew.mentor_id == user.id and user.role >= Role.mentor.rank())
}
