// How an unanswered report shows, on its own step and on those that it holds.
import widgets/relative_time { RelativeTime }
import ../../src/job_sheet { JobSheet, ShownReport, ShownStep }
import ./photo_queue { QueuedPhoto }
import ./photo_viewer { PhotoViewer }
import ./stages { StageIcon }

pub fn reports_holding_up(job: JobSheet, step: ShownStep) -> List<ShownReport> {
  job.unanswered.filter(report => report.holding_up.has(step.number))
}

pub view ReportBadge(label: Str) {
  <span class="stage-badge" data-look="reported"><StageIcon look={:reported}/>{label}</span>
}

pub view ReportLine(report: ShownReport) {
  <p class="muted">"Reported by {report.name} "<RelativeTime at={report.at} is_past={true}/></p>
}

// Names the reports that a step waits for.
pub view HoldChips(job: JobSheet, step: ShownStep) {
  reports = reports_holding_up(job, step)

  if not reports.is_empty() {
    <p class="step-chips hold">
      <span class="muted">
        if step.stage is :to_inspect {
          "Can't be approved until there's an answer to "
        } else {
          "Waiting for an answer to "
        }
      </span>
      for report in reports {
        <span class="step-chip" data-look="reported">
          <StageIcon look={:reported}/>
          <span>"Report {report.number} on {job.steps[report.step_number - 1].plan.title} "</span>
        </span>
      }
    </p>
  }
}

pub view ReportPhoto(job_id: Text, number: Int) {
  var is_open = false
  live label = "Photo of report {number}"

  <div class="photos">
    <button class="plain" aria-label="Open the photo of report {number}" on.click={@is_open = true}>
      <QueuedPhoto address={address(job_id, number)}/>
    </button>
  </div>
  if @is_open {
    <PhotoViewer
      label={@label}
      frame_label={@label}
      address={address(job_id, number)}
      alt={@label}
      on.close={@is_open = false}
    >
      <button class="end" on.click={@is_open = false}>"Done"</button>
    </PhotoViewer>
  }
}

fn address(job_id: Str, number: Int) -> Url { "/report_photos/{job_id}/{number}" }
