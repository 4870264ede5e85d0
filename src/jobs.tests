import test_tabs { css }
import server/scenarios { TestClient, anonymous }
import ./account { joined, signed_in }
import ./main { play }
import ./people { invited }
import ./workshop { details, record_of, workshop }
import ./job_sheet

with scenarios

fn titles(person: TestClient) -> List<Text> {
  person.send(Server.jobs.list()).map(job => job.title)
}

test "a mentor starts a job, and its apprentice sees it" with test_tabs {
  play(() => {
    shop = workshop()
    (desk, bay) = (shop.mia.open_tab("/jobs"), shop.abe.open_tab("/jobs"))
    expect bay.has_text(css("main"), "You aren't on a job yet.") and not bay.is_visible("New job")
    desk.click("New job")
    desk.type("Job", "New floor")
    desk.type("Van", " ")
    desk.type("Apprentice", "abe (abe@example.com)")
    desk.click("Start job")
    expect desk.is_visible("Say which van, in up to 120 characters.")
    desk.type("Van", "Sienna 4KX")
    desk.click("Start job")
    expect test_tabs.becomes_true(5s, () => bay.is_visible("New floor"))
  })
}

test "a job is listed only for its mentor, its apprentice and an admin" {
  play(() => {
    shop = workshop()
    (_, _) = (shop.start_job("Floor"), shop.mia.send(Server.jobs.start(details("Ramp"), none)))
    expect titles(shop.mia) == ["Ramp", "Floor"] and titles(signed_in("admin")) == ["Ramp", "Floor"]
    expect titles(shop.abe) == ["Floor"]
    expect titles(invited("max", :mentor).0).is_empty() and titles(joined("sam")).is_empty()
    expect titles(anonymous()) fails e and e.kind is :signed_out
  })
}

test "only a mentor starts a job, and for someone else who works here" {
  play(() => {
    shop = workshop()
    expect shop.abe.send(Server.jobs.start(details("Floor"), none)) fails e and e.kind is :forbidden
    expect shop.mia.send(Server.jobs.start(details("Floor"), shop.mia_id)) fails e
      and e.message == "You can't be your own apprentice."
    shop.mia.send(Server.people.set_disabled(shop.abe_id, true))
    expect shop.mia.send(Server.jobs.start(details("Floor"), each(shop.abe_id, "nobody"))) fails e
      and e.message == "That person no longer works here."
  })
}

test "a stranger can't tell someone else's job from one that doesn't exist" {
  play(() => {
    shop = workshop()
    id = shop.start_job("Floor")
    expect shop.mia.send(Server.job_sheet.get(id)).allowed
      == [:read, :photograph, :inspect, :answer, :plan, :reassign]
    expect shop.abe.send(Server.job_sheet.get(id)).allowed == [:read, :work, :photograph]
    expect signed_in("admin").send(Server.job_sheet.get(id)).allowed == [:read, :reassign]
    for stranger in [joined("sam"), invited("max", :mentor).0] {
      expect stranger.send(Server.job_sheet.get(each(id, "nothing"))) fails e
        and e.kind is :not_found
        and e.message == "That job has been deleted, or you aren't on it."
    }
  })
}

test "a mentor corrects a job's details, and deletes it with its record" with test_tabs {
  play(() => {
    shop = workshop()
    job = shop.start_floor()
    shop.remove(job.bolts)
    desk = shop.mia.open_tab("/jobs/{job.id}")
    desk.click("Manage job")
    desk.click("Edit details")
    desk.type("Job", "Rear floor")
    desk.click("Save")
    expect titles(shop.abe) == ["Rear floor"]
    expect not shop.abe.open_tab("/jobs/{job.id}").is_visible("Manage job")

    desk.click("Manage job")
    desk.click("Delete job")
    desk.click("Delete")
    expect desk.address() == "/jobs" and titles(shop.abe).is_empty()
    expect record_of(shop.mia, job.id) fails e and e.kind is :not_found
  })
}

test "only its mentor renames or deletes a job, and it's kept once work has been done" {
  play(() => {
    shop = workshop()
    job = shop.start_floor()
    deletion = Server.jobs.delete(Seen.of(Heading { id: job.id, details: details("Floor") }))
    renaming = Server.jobs.update(job.id, Edit.of(details("Floor"), details("Mine")))
    for other in [copy shop.abe, signed_in("admin")] {
      expect other.send(deletion) fails e and e.kind is :forbidden
      expect other.send(renaming) fails e and e.kind is :forbidden
    }

    shop.mark_done(job.bolts)
    expect shop.mia.send(deletion) fails e
      and e.message == "Some of this job's steps have been done, so it has to be kept."
  })
}

test "a mentor can't erase a job's record by reopening its work" with test_tabs {
  play(() => {
    shop = workshop()
    job = shop.start_floor()
    shop.complete([job.bolts])
    shop.send_back(job.bolts)
    deletion = Server.jobs.delete(Seen.of(Heading { id: job.id, details: details("Floor") }))
    if each(false, true) { expect shop.remove(job.bolts) fails e and e.kind is :invalid }

    expect shop.mia.send(deletion) fails e
      and e.message == "Some of this job's steps have been done, so it has to be kept."
    expect record_of(shop.abe, job.id)[1].change is :step(it) and it.event is :approved
    desk = shop.mia.open_tab("/jobs/{job.id}")
    desk.click("Manage job")
    expect desk.is_visible("Edit details") and not desk.is_visible("Delete job")
  })
}

test "nor by removing a step that was marked done and taken back" {
  play(() => {
    shop = workshop()
    job = shop.start_floor()
    shop.mark_done(job.bolts)
    shop.take_back(job.bolts)
    shop.remove(job.bolts)
    expect shop.mia.send(Server.jobs.delete(Seen.of(Heading {
      id: job.id,
      details: details("Floor"),
    }))) fails e and e.message == "Some of this job's steps have been done, so it has to be kept."
  })
}

test "the list shows where each job stands, and finds one by its van" with test_tabs {
  play(() => {
    shop = workshop()
    first = shop.start_floor("First")
    shop.complete([first.bolts, first.wiring, first.plywood, first.vinyl, first.decal])
    second = shop.start_floor("Second")
    shop.complete([second.bolts, second.wiring])
    third = shop.start_floor("Third")
    shop.complete([third.bolts])
    shop.mark_done(third.wiring)
    _ = shop.mia.send(Server.jobs.start(Details { title: "Fourth", van: "Transit" }, none))

    desk = shop.mia.open_tab("/jobs")
    expect desk.texts(css("td .stage-badge"))
      == ["No steps yet", "To inspect", "Under way", "Finished"]
    expect desk.texts(css(".in-table small"))
      == ["1 of 5 approved", "2 of 5 approved", "5 of 5 approved"]
    desk.type(css("input[type=search]"), "transit")
    expect test_tabs.becomes_true(2s, () => desk.texts(css(".row-link")) == ["Fourth"])
  })
}
