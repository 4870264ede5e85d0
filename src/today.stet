// What's in front of someone today: the work that they should inspect, and the work they can do.
import server/backend { User }
import ./access
import ./job { Job }
import ./job_sheet { JobSheet }
import ./outlook
import ./queue { Inspection }
import ./roles { Role }
import ./state { State }

// `jobs` has the unfinished jobs that the user is on, oldest first.
pub data Today { jobs: List<JobSheet>, inspections: List<Inspection> }

export query get(user: User, db: State) -> Today {
  // No mentor is sent to inspect someone else's job.
  claim if succeeds {
    every it in result.inspections {
      any job in access.own_jobs(db, user) { job.id == it.job_id and mentors(user, job) }
    }
  }

  // No work that's marked done is left out, and no unanswered report, to hold up the apprentice
  // unnoticed.
  claim if succeeds {
    every job in access.own_jobs(db, user) {
      if mentors(user, job) { queue.has_all_waiting(result.inspections, job) }
    }
  }

  jobs = access.own_jobs(db, user).filter(job => not outlook.is_finished(job.sheet))
  Today {
    jobs: jobs.map(job => job_sheet.shown(db, user, job)),
    inspections: queue.in_order(jobs.filter(job => access.may(user, job, :inspect))),
  }
}

spec fn mentors(user: User, job: Job) -> Bool {
  job.crew.mentor_id == user.id and user.role >= Role.mentor.rank()
}
