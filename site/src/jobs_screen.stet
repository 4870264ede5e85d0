// Every job that this person may see.
import icons { Icon }
import locale
import extra/data_table { DataTable }
import ../../src/account
import ../../src/jobs { Status }
import ./layout { Shell }
import ./stages { Look, ProgressBar }

table words(status: Status) -> Str {
  :planning            => "No steps yet"
  :under_way           => "Under way"
  :awaiting_inspection => "To inspect"
  :finished            => "Finished"
}

table look_of(status: Status) -> Look {
  :planning            => :held
  :under_way           => :ready
  :awaiting_inspection => :to_inspect
  :finished            => :approved
}

fn filter_option(status: Status) -> data_table.FilterOption {
  data_table.FilterOption { value: status.name, label: words(status) }
}

view JobsScreen() at "/jobs" in Shell {
  live me = await Server.account.me()
  live listed = await Server.jobs.list()
  live columns = [
    data_table.column("title", "Job", cell_class: "wrap", also_shows: ["van"]),
    data_table.column("status", "Status", options: Status.all.map(filter_option)),
    data_table.column("progress", "Progress", has_data: false),
    data_table.column("apprentice", "Apprentice"),
    data_table.column("mentor", "Mentor"),
    data_table.column("started_at", "Started", cell_class: "wide-only"),
  ]
  live table = data_table.table(@listed, job => job.id, @columns)

  <title>"Jobs"</title>
  <header>
    <h1>"Jobs"</h1>
    if @me.is_mentor {
      <a class="button primary" href="/jobs/new"><Icon name={icons.plus}/>"New job"</a>
    }
  </header>
  if @listed.is_empty() {
    <p class="empty">
      if @me.is_mentor {
        "There are no jobs yet. Start one, and list its steps."
      } else {
        "You aren't on a job yet. Ask your mentor to put you on one."
      }
    </p>
  } else {
    <DataTable table={@table} label="Jobs">
      view cell(job, field) {
        match field {
          "title" => <div class="job-name">
            <a class="row-link" href="/jobs/{job.id}">{job.title}</a><small>{job.van}</small>
          </div>
          "status" => <span class="stage-badge" data-look={look_of(job.status).name}>
            {words(job.status)}
          </span>
          "progress" => if job.step_count > 0 {
            <div class="job-progress in-table">
              <ProgressBar tally={job.tally}/>
              <small>"{job.tally.approved} of {job.step_count} approved"</small>
            </div>
          }
          "started_at" => if locale.local_date(job.started_at) is some(day) { {locale.date(day)} }
          else => "{@table.cell_text(job, field)}"
        }
      }
    </DataTable>
  }
}
