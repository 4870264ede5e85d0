// Where a mentor starts a job.
import router
import ../../src/jobs
import ../../src/people
import ./job_menu { PersonOptions }
import ./layout { Field, Shell, TextArea }

view NewJobScreen() at "/jobs/new" in Shell {
  live everyone = await Server.people.list()

  <title>"New job"</title>
  <h1>"New job"</h1>
  <form
    class="card form-card"
    on.submit={
      id = await Server.jobs.start(form)
      router.push("/jobs/{id}?tab=plan")
    }
  >
    <Field label="Job" name="title" placeholder="Replace the tie-down track" required autofocus/>
    <Field label="Van" name="van" placeholder="Make, model and plate" required/>
    <TextArea label="Notes" name="notes" placeholder="What the apprentice should know first"/>
    <div>
      <label>
        "Apprentice"
        <select name="apprentice_id">
          <option value="">"Nobody yet"</option>
          <PersonOptions
            people={@everyone.filter(it => it.role == :apprentice and not it.is_disabled)}
          />
        </select>
      </label>
    </div>
    <footer>
      <button type="button" on.click={router.return_to("/jobs")}>"Cancel"</button>
      <button class="primary">"Start job"</button>
    </footer>
  </form>
}
