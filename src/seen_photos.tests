// An approval makes a step's photos final, so the mentor has to have been shown them.
import tasks
import test_tabs { css }
import server/scenarios { TestClient, kill, start, wait }
import ./main { play }
import ./photos { png, upload }
import ./today
import ./work
import ./workshop {
  JobStep, add_photo, album_of, panel_of, photo_ids, photos_seen, record_of, seen, step_of,
  workshop,
}

with scenarios, test_tabs

type Meddling = swap | add | remove | add_and_remove

fn meddle(person: TestClient, step: JobStep, meddling: Meddling) {
  if meddling is not :remove { add_photo(person, step) }
  if meddling is :add { return }
  photo_id = photo_ids(person, step)[if meddling is :add_and_remove { 1 } else { 0 }]
  person.send(Server.photos.remove(step.job_id, step.id, photo_id))
}

test "a mentor has to look again before she approves a step whose photos have changed" {
  set_time_limit(2m)
  play(() => {
    shop = workshop()
    job = shop.start_short_job()
    add_photo(shop.abe, job.bolts)
    shop.mark_done(job.bolts)
    desk = shop.mia.open_tab("/")
    desk.click("Inspect Bolts")
    desk.type("Note for the record", "Torque checked")

    keeps_up = each(false, true)
    if not keeps_up { desk.set_network(:offline) }
    meddle(shop.abe, job.bolts, Meddling.all[each(0..Meddling.all.size)])
    wait(5s)
    if not keeps_up {
      desk.click("Approve")
      desk.set_network(:ok)
      wait(20s)
    }

    expect shop.stages(job.id) == [:to_inspect, :held] and step_of(shop.mia, job.bolts).attempt == 1
    expect record_of(shop.mia, job.id).size == 1
    expect desk.has_text(css("dialog"), "photos have changed") and desk.is_disabled("Approve")

    shown = photo_ids(shop.mia, job.bolts)
    desk.click("Look again")
    expect desk.count(css(".photos img")) == shown.size
    desk.click("Approve")
    expect shop.stages(job.id) == [:approved, :ready]
    expect step_of(shop.mia, job.bolts).mark?.note == "Torque checked"
    for photo_id in shown {
      expect shop.abe.send(Server.photos.remove(job.id, job.bolts.id, photo_id)) fails e
        and e.kind is :forbidden
    }

    expect photo_ids(shop.mia, job.bolts) == shown
  })
}

test "rework with a new photo gets one warning, which outlasts a reload and takes one press" {
  play(() => {
    shop = workshop()
    job = shop.start_mirrors()
    shop.mark_done(job.bolts)
    desk = shop.mia.open_tab("/jobs/{job.id}")
    desk.click("Inspect Bolts")
    shop.send_back(job.bolts)
    add_photo(shop.abe, job.bolts, attempt: 2)
    shop.mark_done(job.bolts)
    wait(5s)
    warnings = css("dialog [role=alert] p")
    ending =
      "so you can't approve it from here until you've looked again. Its photos have changed too."
    expect desk.texts(warnings) == ["This step was reworked after you opened it, {ending}"]
    expect not desk.is_visible("Approve")

    desk.reload()
    expect desk.texts(warnings) == ["This step is at attempt 2, {ending}"]
    expect not desk.is_visible("Approve")

    desk.click("Inspect attempt 2")
    desk.click("Approve")
    expect shop.stages(job.id)[0] is :approved
  })
}

test "one's own photos take no extra step, and nobody's get in the way of asking for rework" {
  play(() => {
    shop = workshop()
    job = shop.start_short_job()
    for (person, button) in [(copy shop.abe, "Mark done"), (copy shop.mia, "Approve")] {
      tab = person.open_tab(panel_of(job.bolts))
      tab.add_file("bolts.png", "image/png", png())
      tab.drop_files(css(".photos"), ["bolts.png"])
      tab.click(button)
    }

    expect shop.stages(job.id) == [:approved, :ready]
    for person in [copy shop.abe, copy shop.mia] {
      expect album_of(person, job.bolts).photos.map(it => it.may_remove) == [false, false]
    }

    shop.mark_done(job.floor)
    desk = shop.mia.open_tab(panel_of(job.floor))
    add_photo(shop.abe, job.floor)
    wait(5s)
    desk.click("Ask for rework…")
    desk.type("What needs redoing?", "It creaks.")
    desk.click("Send back")
    expect shop.stages(job.id) == [:approved, :ready] and step_of(shop.mia, job.floor).attempt == 2
  })
}

test "looking again keeps the note, even on a device that can't store a draft" {
  play(() => {
    shop = workshop()
    job = shop.start_short_job()
    shop.mark_done(job.bolts)
    desk = shop.mia.open_tab("/jobs/{job.id}")
    desk.set_storage_full(true)
    desk.click("Inspect Bolts")
    add_photo(shop.abe, job.bolts)
    wait(5s)
    desk.type("Note for the record", "Torque checked")
    desk.click("Look again")
    expect desk.value("Note for the record") == "Torque checked"
  })
}

test "a panel offers no approval until it has the photos to show" {
  play(() => {
    shop = workshop()
    job = shop.start_short_job()
    add_photo(shop.abe, job.bolts)
    shop.mark_done(job.bolts)
    desk = shop.mia.open_tab("/")
    desk.set_network(:offline)
    desk.click("Inspect Bolts")
    expect desk.count(css("dialog")) == 1 and not desk.is_visible("Approve")
    desk.set_network(:ok)
    wait(10s)
    expect desk.count(css(".photos img")) == 1 and not desk.is_disabled("Approve")
  })
}

test "a change of photos refuses only an approval, even after a restart, and the step keeps its place" {
  play(() => {
    shop = workshop()
    job = shop.start_floor()
    add_photo(shop.abe, job.bolts)
    for step in [job.bolts, job.wiring] {
      shop.mark_done(step)
      wait(1m)
    }

    (waiting, queue) = (seen(shop.mia, job.bolts), shop.mia.send(Server.today.get()).inspections)
    late_approval = Server.work.approve(waiting, photos_seen(shop.mia, job.bolts))
    other_approval =
      Server.work.approve(seen(shop.mia, job.wiring), photos_seen(shop.mia, job.wiring))
    meddle(shop.abe, job.bolts, Meddling.all[each(0..Meddling.all.size)])
    kill()
    start([])
    expect shop.mia.send(late_approval) fails e
      and e.message == "This step's photos have changed since you looked, so nothing was saved."
    expect shop.mia.send(Server.today.get()).inspections == queue
    shop.mia.send(other_approval)
    shop.abe.send(Server.work.take_back(waiting))
  })
}

test "of an approval and a change of photos that race, just one goes through" {
  play(() => {
    shop = workshop()
    job = shop.start_short_job()
    add_photo(shop.abe, job.bolts)
    shop.mark_done(job.bolts)
    (shown, adds) = (photo_ids(shop.mia, job.bolts), each(false, true))
    approval = Server.work.approve(seen(shop.mia, job.bolts), photos_seen(shop.mia, job.bolts))
    simulate(only: [], () => {
      statuses = tasks.map_index(2, i => {
        if i == 0 { return shop.mia.post_call(approval).status() }
        if adds {
          return shop.abe.post_call(Server.photos.add(job.id, job.bolts.id, 1, upload())).status()
        }

        shop.abe.post_call(Server.photos.remove(job.id, job.bolts.id, shown[0])).status()
      })

      if shop.stages(job.id)[0] is :approved {
        expect statuses == [200, if adds { 400 } else { 403 }]
          and photo_ids(shop.mia, job.bolts) == shown
      } else {
        expect statuses == [400, 200]
      }
    })
  })
}
