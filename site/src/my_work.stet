// What an apprentice can go ahead with, on each of their jobs, and what has to wait.
import ../../src/job_sheet { JobSheet, ShownStep }
import ./panel_links
import ./report_notes { ReportBadge, ReportLine }
import ./stages { ProgressBar, ProgressLegend, StepNumber, look_of }
import ./step_row { StepRow }

pub view MyWork(jobs: [JobSheet]) {
  live ready = jobs.sum(job => job.tally.ready)

  <header>
    <hgroup>
      <h1>"My work"</h1>
      if @ready > 0 {
        <p>"You can go ahead with {@ready.with_noun("step", "steps")}."</p>
      }
    </hgroup>
  </header>
  if jobs.is_empty() {
    <p class="empty">"You have no jobs under way. Ask your mentor to put you on one."</p>
  }
  for job in jobs { <JobWork job={job}/> }
}

view JobWork(job: JobSheet) {
  // Rework comes first, since the mentor is expecting it, and then whatever has most waiting on it.
  live ready = job.steps
    .filter(step => step.stage is :ready)
    .sorted_by(step => (look_of(step) != :redo, -step.over.size))

  <section class="job-work">
    <header>
      <hgroup>
        <h2><a href="/jobs/{job.id}">{job.details.title}</a></h2>
        <p>"{job.details.van} · Mentor: {job.mentor}"</p>
      </hgroup>
    </header>
    if job.steps.is_empty() {
      <p class="empty">"{job.mentor} hasn't listed any steps yet."</p>
    } else {
      <div class="job-progress">
        <ProgressBar tally={job.tally}/><ProgressLegend tally={job.tally}/>
      </div>
      <div class="beside">
        <div class="stack go-ahead">
          <Group title="Go ahead" job={job} steps={@ready}/>
          if @ready.is_empty() {
            awaited = if job.unanswered.is_empty() { "inspected your work" } else { "had a look" }
            <p class="empty">"Nothing can go ahead until {job.mentor} has {awaited}."</p>
          }
        </div>
        <div class="stack waiting">
          <Unanswered job={job}/>
          <Group
            title="Leave uncovered for {job.mentor}"
            job={job}
            steps={job.steps.filter(step => step.stage is :to_inspect)}
          />
          <HeldBack job={job}/>
        </div>
      </div>
    }
  </section>
}

view Unanswered(job: JobSheet) {
  live title = "Reports for {job.mentor} to answer"

  if not job.unanswered.is_empty() {
    <h3>{@title}</h3>
    <ol class="steps" aria-label={@title}>
      for report in job.unanswered {
        step = job.steps[report.step_number - 1]
        <li class="step-row">
          <StepNumber step={step}/>
          <div class="step-text">
            <a class="step-title" href={panel_links.on_today(step)}>{step.plan.title}</a>
            <p><ReportBadge label="Report {report.number}"/></p>
            <p class="typed excerpt">{report.words}</p>
            <ReportLine report={report}/>
          </div>
        </li>
      }
    </ol>
  }
}

// This is folded away, so that the next job's work isn't pushed off a phone's screen.
view HeldBack(job: JobSheet) {
  live held = job.steps.filter(step => step.stage is :held)

  if not @held.is_empty() {
    <details>
      <summary>"Don't start yet: {@held.size.with_noun("step", "steps")}"</summary>
      <StepList label="Don't start yet" job={job} steps={@held}/>
    </details>
  }
}

view Group(title: Str, job: JobSheet, steps: [ShownStep]) {
  if not steps.is_empty() {
    <h3>{title}</h3>
    <StepList label={title} job={job} steps={steps}/>
  }
}

view StepList(label: Str, job: JobSheet, steps: [ShownStep]) {
  <ol class="steps" aria-label={label}>
    for step in steps {
      <StepRow job={job} step={step} href={panel_links.on_today(step)}/>
    }
  </ol>
}
