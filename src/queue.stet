// The order in which a mentor should inspect the work that's waiting, and answer reports.
import ./job { Job }
import ./outlook
import ./sheet { holds, lies_over }

// For work, `holding_up` counts the steps over it, none of which can be done until it's approved.
// For a report, it counts the unapproved steps that it holds.
pub data Inspection {
  job_id: Text,
  position: Size,
  holding_up: Size,
  since: Moment,
  report: Int? = none,  // The report's number, or none for the step's own work.
}

// Whatever holds up the most steps comes first, and then whatever has waited longest.
pub fn in_order(jobs: [Job]) -> List<Inspection> {
  claim is_permutation(result, jobs.flat_map(waiting_in))
  claim every i in 1..result.size {
    result[i - 1].holding_up > result[i].holding_up
      or (result[i - 1].holding_up == result[i].holding_up
        and result[i - 1].since <= result[i].since)
  }

  claim every it in result {
    any job in jobs { job.id == it.job_id }
  }

  claim every job in jobs { has_all_waiting(result, job) }

  jobs.flat_map(waiting_in).sorted_by(it => (-it.holding_up, it.since))
}

pub spec fn has_all_waiting(inspections: [Inspection], job: Job) -> Bool {
  every i in 0..job.sheet.steps.size {
    if job.sheet.steps[i].progress is :done(_) {
      any it in inspections {
        it.job_id == job.id and it.position == i and it.report is none
      }
    }
  }
    and every report in job.sheet.unanswered {
      any it in inspections { it.job_id == job.id and it.report == report.number }
    }
}

fn waiting_in(job: Job) -> List<Inspection> {
  claim is_permutation(result, work_in(job) + reports_in(job))

  work_in(job) + reports_in(job)
}

fn work_in(job: Job) -> List<Inspection> {
  spec steps = job.sheet.steps
  claim every i in 0..steps.size {
    (steps[i].progress is :done(_)) == any it in result { it.position == i }
  }

  claim every it in result {
    it.holding_up
      == range_list(0, steps.size).filter(top => lies_over(steps, top, it.position)).size
  }

  // Each is listed once, under its own job, and has waited since it was marked done.
  claim every i in 1..result.size { result[i - 1].position < result[i].position }
  claim every it in result {
    it.job_id == job.id
      and it.report is none
      and it.position < steps.size
      and steps[it.position].progress is :done(work)
      and it.since == work.at
  }

  var waiting = List<Inspection>()
  for position, step in job.sheet.steps {
    :done(work) = step.progress else continue
    holding_up = outlook.positions_over(job.sheet, position).size
    waiting.push(Inspection { job_id: job.id, position, holding_up, since: work.at })
  }

  waiting
}

fn reports_in(job: Job) -> List<Inspection> {
  spec steps = job.sheet.steps
  claim result.size == job.sheet.unanswered.size
  claim every i in 0..result.size {
    (it, report) = (result[i], job.sheet.unanswered[i])
    it.job_id == job.id
      and it.report == report.number
      and it.position < steps.size
      and steps[it.position].id == report.step_id
      and it.since == report.at
      and it.holding_up
        == range_list(0, steps.size)
          .filter(top => holds(report, steps, top) and not steps[top].is_approved()).size
  }

  job.sheet.unanswered.map(report => Inspection {
    job_id: job.id,
    position: job.sheet.position_reported(report),
    holding_up: outlook.positions_held_up(job.sheet, report).size,
    since: report.at,
    report: report.number,
  })
}
