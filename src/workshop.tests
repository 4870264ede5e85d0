// The people and the job that most scenes begin with.
import server/scenarios { TestClient }
import ./job { Details }
import ./step { Title }
import ./jobs
import ./people { invited }

// Mia is a mentor, and Abe is her apprentice.
pub data Workshop { mia: TestClient, mia_id: Text, abe: TestClient, abe_id: Text }

pub fn workshop() -> Workshop {
  ((mia, mia_id), (abe, abe_id)) = (invited("mia", :mentor), invited("abe"))
  Workshop { mia, mia_id, abe, abe_id }
}

pub fn details(title: Title) -> Details { Details { title, van: "Sienna 4KX" } }

// Starts a job for Abe that has no steps, and returns its id.
pub fn Workshop.start_job(self, title: Title) -> Text {
  @mia.send(Server.jobs.start(details(title), @abe_id))
}
