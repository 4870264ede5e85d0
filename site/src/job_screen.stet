// One job's sheet.
import icons { Icon }
import router
import widgets/tabs
import ../../src/job_sheet { JobSheet }
import ./job_menu { JobMenu }
import ./job_record { JobRecord }
import ./layers { Layers }
import ./layout { Shell }
import ./panel_links { first_attempt }
import ./plan_editor { PlanEditor }
import ./stages { ProgressBar, ProgressLegend }
import ./step_panel { StepPanel }
import ./step_row { StepRow }

table Tab | label: Str {
  sheet   | "Job sheet"
  plan    | "Edit steps"
  record  | "Record"
}

view JobScreen(
  id: Text,
  edit tab: Tab = :sheet,
  step: Int? = none,
  edit attempt: Int = first_attempt,
  edit photos: Int? = none,
) at "/jobs/{id}" in Shell {
  live job = await Server.job_sheet.get(id)
  live offered = Tab.all.filter(it => it != :plan or @job.allowed.has(:plan))
  live shown_tab = if @offered.has(@tab) { @tab } else { Tab.sheet }

  <title>{@job.details.title}</title>
  <JobHeader job={@job}/>
  <tabs.Tabs
    id="job"
    aria-label="Parts of this job"
    items={@offered}
    selected={@shown_tab}
    on.select={@tab = value}
  >
    view label(it) { {it.label} }
  </tabs.Tabs>
  <tabs.Panel id="job">
    match @shown_tab {
      :sheet => <Steps job={@job}/>
      :plan => <PlanEditor job={@job}/>
      :record => <JobRecord job={@job}/>
    }
  </tabs.Panel>
  if step is some(step_id) {
    <StepPanel
      job={@job}
      step_id={step_id}
      attempt_seen={edit @attempt}
      photos_seen={edit @photos}
      on.close={router.return_to("/jobs/{id}")}
    />
  }
}

view JobHeader(job: JobSheet) {
  <header>
    <hgroup>
      <h1>{job.details.title}</h1>
      <p class="facts">
        <span><Icon name={icons.van}/>{job.details.van}</span>
        <span><Icon name={icons.eye}/>"Mentor: {job.mentor}"</span>
        <span><Icon name={icons.wrench}/>"Apprentice: {job.apprentice else "nobody yet"}"</span>
      </p>
    </hgroup>
    if job.allowed.has(:reassign) { <JobMenu job={job}/> }
  </header>
  if not job.details.notes.is_blank() { <p class="typed job-notes">{job.details.notes}</p> }
  if job.is_finished {
    <p class="alert success">"This job is finished. Every step has been approved."</p>
  } else if not job.steps.is_empty() {
    <div class="job-progress">
      <ProgressBar tally={job.tally}/><ProgressLegend tally={job.tally}/>
    </div>
  }
}

view Steps(job: JobSheet) {
  if job.steps.is_empty() {
    <div class="empty">
      <p>"{job.mentor} hasn't listed any steps yet."</p>
      if job.allowed.has(:plan) {
        <a class="button" href="/jobs/{job.id}?tab=plan">"List the steps"</a>
      }
    </div>
  } else {
    <div class="beside halves">
      <ol class="steps">
        // Each attempt gets a new row, so that its button isn't stopped for the rework that it
        // shows.
        for step in job.steps key (step.id, step.attempt) {
          <StepRow job={job} step={step} href={panel_links.on_sheet(step)}/>
        }
      </ol>
      <Layers job={job}/>
    </div>
  }
}
