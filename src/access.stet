// Who may see and do what. Queries and mutations get their rows from these functions, and don't
// test the user themselves.
import server/backend { User }
import server/private_rows { Private }
import ./job { Job }
import ./roles { Role }
import ./state { State }

pub fn is_mentor(user: User) -> Bool { user.role >= Role.mentor.rank() }
pub fn is_admin(user: User) -> Bool { user.role >= Role.admin.rank() }

// Returns none if the user may not see this job. There's no other way to look inside one.
pub fn read_job(user: User, stored: Private<Job>) -> Job? {
  claim if result is some(job) {
    job.crew.apprentice_id == user.id
      or (job.crew.mentor_id == user.id and user.role >= Role.mentor.rank())
      or user.role >= Role.admin.rank()
  }

  job = try stored.read(private_rows.read_as(stored.owner))
  if mentors(user, job) or works_on(user, job) or is_admin(user) { job } else { none }
}

fn mentors(user: User, job: Job) -> Bool { job.crew.mentor_id == user.id and is_mentor(user) }
fn works_on(user: User, job: Job) -> Bool { job.crew.apprentice_id == user.id }

// The jobs that the user is on, oldest first.
pub fn own_jobs(db: State, user: User) -> List<Job> {
  db.jobs.all_with_key(it => it.person, user.id).values().filter_map(row => read_job(user, row))
}

pub fn visible_jobs(db: State, user: User) -> List<Job> {
  if not is_admin(user) { return own_jobs(db, user) }
  db.jobs.all().values().filter_map(row => read_job(user, row))
}
