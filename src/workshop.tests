// The people and the job that most scenes begin with.
import calls { Seen }
import server/scenarios { TestClient }
import ./job { Details, Target }
import ./job_sheet { ShownStep }
import ./sheet { floor }
import ./steps
import ./step { Title }
import ./jobs
import ./people { invited }

// Mia is a mentor, and Abe is her apprentice.
pub data Workshop { mia: TestClient, mia_id: Text, abe: TestClient, abe_id: Text }

pub fn workshop(mentor: Str = "mia", apprentice: Str = "abe") -> Workshop {
  ((mia, mia_id), (abe, abe_id)) = (invited(mentor, :mentor), invited(apprentice))
  Workshop { mia, mia_id, abe, abe_id }
}

pub fn details(title: Title) -> Details { Details { title, van: "Sienna 4KX" } }

// Starts a job for Abe that has no steps, and returns its id.
pub fn Workshop.start_job(self, title: Title) -> Text {
  @mia.send(Server.jobs.start(details(title), @abe_id))
}

// Starts a job with the same five steps as `sheet.floor`, and returns its id.
pub fn Workshop.start_floor(self, title: Title = "Floor") -> Text {
  id = @start_job(title)
  for step in floor().steps { @mia.send(Server.steps.add(id, step.plan)) }
  id
}

pub fn step_of(person: TestClient, job_id: Str, step_id: Int) -> ShownStep {
  steps = person.send(Server.job_sheet.get(job_id)).steps
  copy (steps.first_where(step => step.id == step_id) else panic("there's no such step"))
}

// The step as a screen that was opened just now would show it.
pub fn seen(person: TestClient, job_id: Str, step_id: Int) -> Seen<Target> {
  Seen.of(step_of(person, job_id, step_id).target)
}
