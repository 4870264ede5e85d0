import calls { Seen }
import server/scenarios { TestClient, anonymous, kill, start, wait }
import ./account { joined, signed_in }
import ./jobs { Heading }
import ./main { play }
import ./people { invited }
import ./photos { png, upload }
import ./steps
import ./work
import ./workshop { JobStep, album_of, details, no_photos, record_of, seen, workshop }

with scenarios

const on_hold =
  "A problem has been reported with this step, or with work beneath it. That needs an answer first."

test "a report holds back marking and approving, even from a screen that was opened earlier" {
  play(() => {
    shop = workshop()
    job = shop.start_carpeting()
    shop.complete([job.bolts, job.wiring])
    shop.mark_done(job.labels)
    (ready, waiting) = (seen(shop.abe, job.floor), seen(shop.mia, job.labels))
    shop.report(job.wiring)
    shop.report(job.labels)
    expect shop.abe.send(Server.work.mark_done(ready)) fails e and e.message == on_hold
    expect shop.mia.send(Server.work.approve(waiting, no_photos())) fails e and e.message == on_hold
    expect shop.stages(job.id) == [:approved, :approved, :held, :held, :to_inspect]

    // The report puts that screen out of date for nothing else.
    shop.abe.send(Server.work.take_back(waiting))
    expect shop.stages(job.id)[4] is :held
  })
}

test "a report's photo is kept for the job's readers alone, and isn't one of the step's" {
  play(() => {
    shop = workshop()
    job = shop.start_carpeting()
    shop.report(job.bolts)
    shop.abe.send(Server.reports.add(job.id, job.wiring.id, "Nicked", upload()))
    wait(30h)
    kill()
    start([])
    expect album_of(shop.mia, job.wiring).photos.is_empty()
    expect record_of(shop.mia, job.id).map(it => it.has_photo) == [false, true]
    for reader in [copy shop.abe, copy shop.mia, signed_in("admin")] {
      // A reply is read as text.
      expect reader.get("/report_photos/{job.id}/2").bytes() == png()
    }

    for stranger in [joined("ada"), invited("max", :mentor).0] {
      expect stranger.get("/report_photos/{job.id}/2").status() == 404
    }

    expect anonymous().get("/report_photos/{job.id}/2").status() == 401
    expect [1, 3].all(number => shop.mia.get("/report_photos/{job.id}/{number}").status() == 404)
  })
}

// Sends words that the page's types would have stopped.
fn status_of_report(person: TestClient, step: JobStep, words: Str) -> Int {
  body = "\{\"job_id\": \"{step.job_id}\", \"step_id\": {step.id}, \"words\": \"{words}\"}"
  person.post("/_calls/reports/add", body).status()
}

test "only the apprentice reports, with words, any photo a picture, and up to 20 unanswered" {
  play(() => {
    shop = workshop()
    job = shop.start_carpeting()
    rust = Server.reports.add(job.id, job.bolts.id, "Rust")
    for other in [copy shop.mia, signed_in("admin")] {
      expect other.send(rust) fails e and e.message == "Only this job's apprentice can do that."
    }

    expect joined("ada").send(rust) fails e and e.kind is :not_found
    for words in ["", "  ", "é".repeat(2_001)] {
      expect status_of_report(shop.abe, job.bolts, words) == 400
    }

    expect shop.abe.send(
      Server.reports.add(job.id, job.bolts.id, "Rust", upload("<html>".bytes))
    ) fails e and e.message == "Choose a JPEG, PNG, GIF or WebP picture."
    expect shop.report(JobStep { job_id: job.id, id: 6 }) fails e
      and e.message == "That step has been removed from the job."
    expect record_of(shop.mia, job.id).is_empty()

    for _ in 0..20 {
      expect status_of_report(shop.abe, job.bolts, "é".repeat(2_000)) == 200
    }

    expect shop.report(job.labels) fails e
      and e.message == "A job can have up to 20 unanswered reports."
    expect record_of(shop.mia, job.id).size == 20
  })
}

test "a reported job is kept, and its reports aren't copied with its steps" {
  play(() => {
    shop = workshop()
    job = shop.start_carpeting()
    shop.report(job.bolts)
    expect shop.mia.send(Server.jobs.list())[0].status is :awaiting_inspection
    expect not shop.mia.send(Server.jobs.may_delete(job.id))
    expect shop.mia.send(Server.jobs.delete(Seen.of(Heading {
      id: job.id,
      details: details("Carpeting"),
    }))) fails e and e.message == "A problem has been reported on this job, so it has to be kept."

    other = shop.start_job("Copy")
    shop.mia.send(Server.steps.copy_from(other, job.id))
    expect shop.stages(other) == [:ready, :ready, :held, :held, :ready]
    expect shop.mia.send(Server.jobs.may_delete(other))
  })
}
