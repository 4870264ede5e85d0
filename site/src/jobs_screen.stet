// Every job that this person may see.
import icons { Icon }
import locale
import extra/data_table { DataTable }
import ../../src/account
import ../../src/jobs
import ./layout { Shell }

view JobsScreen() at "/jobs" in Shell {
  live me = await Server.account.me()
  live listed = await Server.jobs.list()
  live columns = [
    data_table.column("title", "Job", cell_class: "wrap", also_shows: ["van"]),
    data_table.column("apprentice", "Apprentice"),
    data_table.column("mentor", "Mentor"),
    data_table.column("started_at", "Started", cell_class: "wide-only"),
  ]
  live table = data_table.table(@listed, job => job.id, @columns)

  <title>"Jobs"</title>
  <header>
    <h1>"Jobs"</h1>
    if @me.is_mentor {
      <a class="button primary" href="/jobs/new"><Icon name={icons.plus}/>"New job"</a>
    }
  </header>
  if @listed.is_empty() {
    <p class="empty">
      if @me.is_mentor {
        "There are no jobs yet. Start one, and list its steps."
      } else {
        "You aren't on a job yet. Ask your mentor to put you on one."
      }
    </p>
  } else {
    <DataTable table={@table} label="Jobs">
      view cell(job, field) {
        match field {
          "title" => <div class="job-name">
            <a class="row-link" href="/jobs/{job.id}">{job.title}</a><small>{job.van}</small>
          </div>
          "started_at" => if locale.local_date(job.started_at) is some(day) { {locale.date(day)} }
          else => "{@table.cell_text(job, field)}"
        }
      }
    </DataTable>
  }
}
