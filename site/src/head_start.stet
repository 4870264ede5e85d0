// What a job with no steps offers its mentor, so that they needn't type them all.
import ../../src/jobs
import ../../src/standard_plans { StandardPlan }
import ../../src/steps

table name(plan: StandardPlan) -> Str {
  :floor => "New floor and tie-downs"
  :ramp  => "Ramp motor"
  :lift  => "Platform lift"
}

pub view HeadStart(job_id: Text) {
  live listed = Server.jobs.list()
  live sources = (@listed else []).filter(job => job.step_count > 0)

  <div class="card stack">
    <hgroup>
      <h2>"No steps yet"</h2>
      <p>
        "Add them one by one, deepest work first. Or start from a list, and edit it to suit this van."
      </p>
    </hgroup>
    <div class="row">
      for plan in StandardPlan.all {
        <button on.click={await Server.steps.use_standard_plan(job_id, plan)}>{name(plan)}</button>
      }
    </div>
    if not @sources.is_empty() {
      <form on.submit={await Server.steps.copy_from(job_id, form)}>
        <label>
          "From another job"
          <select name="source_id">
            for job in @sources { <option value={job.id}>"{job.title} ({job.van})"</option> }
          </select>
        </label>
        <button>"Copy its steps"</button>
      </form>
    }
  </div>
}
