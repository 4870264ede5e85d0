// What's in front of someone today: the work that they should inspect, and the work they can do.
import server/backend { User }
import ./access
import ./job_sheet { JobSheet }
import ./outlook
import ./queue { Inspection }
import ./state { State }

// `jobs` has the unfinished jobs that the user is on, oldest first.
pub data Today { jobs: List<JobSheet>, inspections: List<Inspection> }

export query get(user: User, db: State) -> Today {
  jobs = access.own_jobs(db, user).filter(job => not outlook.is_finished(job.sheet))
  Today {
    jobs: jobs.map(job => job_sheet.shown(db, user, job)),
    inspections: queue.in_order(jobs.filter(job => access.may(user, job, :inspect))),
  }
}
