// A mentor's inspections, across all of their jobs.
import icons { Icon }
import ../../src/job_sheet { JobSheet, ShownReport, ShownStep }
import ../../src/today { Today }
import ./panel_links
import ./report_notes { HoldChips, ReportBadge, ReportLine }
import ./stages { Look, ProgressBar, ProgressLegend }
import ./step_notes { MarkLine }

pub view Inspections(agenda: Today) {
  live mentored = agenda.jobs.filter(job => job.allowed.has(:inspect))

  <header>
    <hgroup>
      <h1>"Inspections"</h1>
      <p>"Whatever is holding up the most steps comes first."</p>
    </hgroup>
    <a class="button" href="/jobs/new"><Icon name={icons.plus}/>"New job"</a>
  </header>
  <div class="beside">
    if @mentored.is_empty() {
      <p class="empty">"You have no jobs under way. Start one, and list its steps."</p>
    } else if agenda.inspections.is_empty() {
      <p class="empty">"Nobody is waiting on you. Steps appear here as they're marked done."</p>
    } else {
      <ol class="steps queue">
        for it in agenda.inspections key (it.job_id, it.position, it.report) {
          job = agenda.jobs.first_where(job => job.id == it.job_id) else continue
          step = job.steps[it.position]
          if job.unanswered.first_where(report => report.number == it.report) is some(report) {
            <ReportRow job={job} step={step} report={report} holding_up={it.holding_up}/>
          } else {
            <InspectionRow job={job} step={step} holding_up={it.holding_up}/>
          }
        }
      </ol>
    }
    <div class="stack">
      for job in @mentored { <JobCard job={job}/> }
    </div>
  </div>
}

view InspectionRow(job: JobSheet, step: ShownStep, holding_up: Int) {
  live href = panel_links.on_today(step)

  <li class="step-row">
    <HoldsUp count={holding_up} look={if holding_up > 0 { :to_inspect } else { :held }}/>
    <div class="step-text">
      <a class="step-title" href={@href}>{step.plan.title}</a>
      <p class="muted">"{job.details.title} · {job.details.van}"</p>
      <MarkLine step={step}/>
      <HoldChips job={job} step={step}/>
      <p class="step-chips">
        if step.frees > 0 {
          <span class="badge primary">
            "Frees {step.frees.with_noun("step", "steps")} right away"
          </span>
        }
        if step.attempt > 1 { <span class="badge">"Attempt {step.attempt}"</span> }
      </p>
    </div>
    <div class="step-side">
      <a class="button primary" href={@href} aria-label="Inspect {step.plan.title}">
        <Icon name={icons.eye}/>
        "Inspect"
      </a>
    </div>
  </li>
}

view ReportRow(job: JobSheet, step: ShownStep, report: ShownReport, holding_up: Int) {
  live href = panel_links.on_today(step)

  <li class="step-row">
    <HoldsUp count={holding_up} look={:reported}/>
    <div class="step-text">
      <p><ReportBadge label="Report {report.number}"/></p>
      <a class="step-title" href={@href}>{step.plan.title}</a>
      <p class="muted">"{job.details.title} · {job.details.van}"</p>
      <p class="typed excerpt">{report.words}</p>
      <ReportLine report={report}/>
    </div>
    <div class="step-side">
      <a
        class="button primary"
        href={@href}
        aria-label="Answer report {report.number} on {step.plan.title}"
      >
        <Icon name={icons.flag}/>
        "Answer"
      </a>
    </div>
  </li>
}

view HoldsUp(count: Int, look: Look) {
  <p class="holding-up" data-look={look.name}>
    <small>"Holds up "</small>
    <strong>"{count}"</strong>
    <small>
      if count == 1 { " step" } else { " steps" }
    </small>
  </p>
}

view JobCard(job: JobSheet) {
  <article class="card job-card">
    <hgroup>
      <h2><a href="/jobs/{job.id}">{job.details.title}</a></h2>
      <p>"{job.details.van} · {job.apprentice else "No apprentice yet"}"</p>
    </hgroup>
    if job.steps.is_empty() {
      <a href="/jobs/{job.id}?tab=plan">"List its steps"</a>
    } else {
      <div class="job-progress">
        <ProgressBar tally={job.tally}/><ProgressLegend tally={job.tally}/>
      </div>
      if job.tally.ready == 0 {
        <p class="status warning">"Nothing can go ahead until you inspect."</p>
      }
    }
  </article>
}
