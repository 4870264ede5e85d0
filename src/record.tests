import calls { Edit, Seen }
import test_tabs { BrowserTab, css }
import server/scenarios { kill, start, wait }
import ./account { joined }
import ./job { Details }
import ./jobs { Heading }
import ./main { play }
import ./people { invited }
import ./step { Plan }
import ./steps
import ./work
import ./workshop { no_photos, panel_of, record_of, seen, sienna, step_of, workshop }

with scenarios

test "the record says who did what, in order, and lasts through a restart" with test_tabs {
  play(() => {
    shop = workshop()
    job = shop.start_floor()
    shop.remove(job.wiring)
    shop.mark_done(job.bolts, "Torqued.")
    shop.mia.send(Server.work.approve(seen(shop.mia, job.bolts), no_photos(), "Checked all six."))
    shop.mark_done(job.plywood)
    shop.send_back(job.bolts)
    shop.mark_done(job.bolts)
    shop.take_back(job.bolts)
    kill()
    start([])

    bay = shop.abe.open_tab("/jobs/{job.id}")
    bay.click("Record")
    expect bay.texts(css(".timeline .what")) == [
      "mia removed “Wiring”",
      "mia changed the plan for “Plywood”",
      "abe marked “Bolts” done",
      "mia approved “Bolts”",
      "abe marked “Plywood” done",
      "mia asked for rework on “Bolts”",
      "mia reopened “Plywood”, along with the work beneath it",
      "abe marked “Bolts” done",
      "abe took back “Bolts”",
    ]
    expect bay.texts(css(".timeline .note")) == ["Torqued.", "Checked all six.", "It's loose."]

    bay.visit(panel_of(job.plywood))
    expect bay.count(css("dialog .timeline li")) == 3
  })
}

// What each entry says, apart from its note and its time.
fn lines(tab: BrowserTab) -> List<Text> {
  tab.texts(css(".timeline :is(.what, .renamed, .covers)"))
}

test "removing a step is recorded with what the steps over it now cover" with test_tabs {
  play(() => {
    shop = workshop()
    job = shop.start_short_job()
    shop.mia.send(Server.steps.add(job.id, Plan { title: "Carpet", covers: [job.floor.id] }))
    shop.complete([job.bolts])
    shop.mark_done(job.floor)
    shop.take_back(job.floor)
    shop.remove(job.floor)
    expect lines(shop.abe.open_tab("/jobs/{job.id}?tab=record"))[4..] == [
      "mia removed “Floor”",
      "mia changed the plan for “Carpet”",
      "No longer covers “Floor”",
      "Now covers “Bolts”",
    ]
  })
}

test "a change of plan names what's no longer covered, by its title at the time" with test_tabs {
  play(() => {
    shop = workshop()
    job = shop.start_short_job()
    shop.mark_done(job.bolts)
    shop.send_back(job.bolts)
    for (step, plan) in [
      (job.floor, Plan { title: "Floor" }),
      (job.bolts, Plan { title: "Anchors" }),
    ] {
      _ = shop.mia.send(
        Server.steps.revise(job.id, step.id, Edit.of(step_of(shop.mia, step).plan, plan))
      )
      expect shop.stages(job.id) == [:ready, :ready]
    }

    expect lines(shop.abe.open_tab("/jobs/{job.id}?tab=record"))[2..] == [
      "mia changed the plan for “Floor”",
      "No longer covers “Bolts”",
      "mia changed the plan for “Anchors”",
      "Renamed from “Bolts” to “Anchors”",
    ]
    expect lines(shop.abe.open_tab(panel_of(job.floor)))
      == ["mia changed the plan for “Floor”", "No longer covers “Bolts”"]
  })
}

test "a change of a step's title is recorded with the old one and the new" with test_tabs {
  play(() => {
    shop = workshop()
    job = shop.start_mirrors()
    shop.mark_done(job.bolts)
    shop.send_back(job.bolts)
    for (step, plan) in [
      (job.bolts, Plan { title: "Labels" }),
      (job.floor, Plan { title: "Plywood" }),
      (job.mirrors, Plan { title: "Mirrors", instructions: "Fold them in." }),
    ] {
      _ = shop.mia.send(
        Server.steps.revise(job.id, step.id, Edit.of(step_of(shop.mia, step).plan, plan))
      )
    }

    of_bolts: List<Text> = [
      "abe marked “Bolts” done",
      "mia asked for rework on “Bolts”",
      "mia changed the plan for “Labels”",
      "Renamed from “Bolts” to “Labels”",
    ]

    expect lines(shop.abe.open_tab(panel_of(job.bolts))) == of_bolts
    desk = shop.mia.open_tab("/jobs/{job.id}?tab=record")
    desk.set_printing(each(false, true))
    expect desk.count(css(".timeline li")) == 5 and lines(desk)[..4] == of_bolts
    expect lines(desk)[4..] == [
      "mia changed the plan for “Plywood”",
      "Renamed from “Floor” to “Plywood”",
      "No longer covers “Labels”",
      "mia changed the plan for “Mirrors”",
    ]
  })
}

test "a change of van is recorded, and the same details or new notes aren't" with test_tabs {
  play(() => {
    shop = workshop()
    job = shop.start_short_job()
    shop.complete([job.bolts, job.floor])
    wait(3h)
    desk = shop.mia.open_tab("/jobs/{job.id}?tab=record")
    desk.click("Manage job")
    desk.click("Edit details")
    desk.type("Van", "Odyssey")
    desk.click("Save")
    expect lines(desk)[4..] == ["mia changed the van from “Sienna” to “Odyssey”"]
    entries = record_of(shop.abe, job.id)
    expect entries[3].at + 3h <= entries[4].at < entries[3].at + 3h + 1m
    expect shop.stages(job.id) == [:approved, :approved]

    odyssey = Details { ..sienna, van: "Odyssey" }
    for saved in [copy odyssey, Details { ..odyssey, notes: "Blue." }] {
      expect shop.mia.send(Server.jobs.update(job.id, Edit.of(odyssey, saved))) == saved
    }

    expect record_of(shop.abe, job.id) == entries
  })
}

test "a change of title is recorded too, and doesn't stop the job from being deleted"
    with test_tabs {
  play(() => {
    shop = workshop()
    job = shop.start_short_job()
    details = Details { ..sienna, title: "Rear floor" }
    _ = shop.mia.send(Server.jobs.update(job.id, Edit.of(sienna, details)))
    expect lines(shop.abe.open_tab("/jobs/{job.id}?tab=record"))
      == ["mia changed the job's title from “New floor” to “Rear floor”"]
    expect shop.mia.send(Server.jobs.may_delete(job.id))
    shop.mia.send(Server.jobs.delete(Seen.of(Heading { id: job.id, details })))
    expect shop.mia.send(Server.jobs.list()).is_empty()
  })
}

test "a refused call, a move and an edit that changes nothing leave no entry" {
  play(() => {
    shop = workshop()
    (job, plan) = (shop.start_floor(), Plan { title: "Decal" })
    expect shop.mark_done(job.vinyl) fails _
    shop.mia.send(Server.steps.move(job.id, job.decal.id, job.bolts.id))
    _ = shop.mia.send(Server.steps.revise(job.id, job.decal.id, Edit.of(plan, plan)))
    expect record_of(shop.mia, job.id).is_empty()
  })
}

test "a job's record has only its own entries, and only its own readers" {
  play(() => {
    shop = workshop()
    (first, second) = (shop.start_floor(), shop.start_floor())
    shop.complete([first.bolts])
    wait(3h)
    shop.mark_done(second.decal)
    entries = record_of(shop.abe, second.id)
    expect entries.size == 1 and entries[0].at > record_of(shop.abe, first.id)[1].at + 2h
    for stranger in [joined("sam"), invited("max", :mentor).0] {
      expect record_of(stranger, first.id) fails e and e.kind is :not_found
    }
  })
}

test "the record keeps the name that someone had at the time" with test_tabs {
  play(() => {
    shop = workshop()
    job = shop.start_floor()
    shop.mark_done(job.bolts)
    bay = shop.abe.open_tab("/account")
    bay.type("Your name", "Abe Novak")
    bay.click("Save name")
    shop.mark_done(job.wiring)
    expect record_of(shop.mia, job.id).map(it => it.name) == ["abe", "Abe Novak"]
  })
}

test "a mentor can't pass their approval off as a colleague's by borrowing their name"
    with test_tabs {
  play(() => {
    (shop, _) = (workshop(), invited("max", :mentor))
    job = shop.start_floor()
    shop.mark_done(job.bolts)
    _ = shop.mia.send(Server.account.rename(Edit.of("mia", "max")))
    shop.approve(job.bolts)
    _ = shop.mia.send(Server.account.rename(Edit.of("max", "mia")))
    expect shop.abe.open_tab("/jobs/{job.id}?tab=record").texts(css(".timeline .what"))
      == ["abe marked “Bolts” done", "max (now called mia) approved “Bolts”"]
  })
}

type Alias = mia | max | abe

// Mia and Abe take turns at the bolts, and each takes a name just before their turn.
test "whatever names people take, each line gives the one that its author has now" (
  aliases: List<Alias>,
) with test_tabs {
  set_time_limit(2m)
  play(() => {
    shop = workshop()
    (job, authors) = (shop.start_floor(), [copy shop.abe, copy shop.mia])
    for turn, alias in aliases {
      was = authors[turn % 2].send(Server.account.me()).name
      _ = authors[turn % 2].send(Server.account.rename(Edit.of(was, alias.name)))
      if turn % 2 == 0 { shop.mark_done(job.bolts) } else { shop.send_back(job.bolts) }
    }

    lines = shop.mia.open_tab("/jobs/{job.id}?tab=record").texts(css(".timeline .what"))
    expect lines.size == aliases.size
    for turn, alias in aliases {
      now = authors[turn % 2].send(Server.account.me()).name
      who = if alias.name == now { "{now}" } else { "{alias.name} (now called {now})" }
      what = if turn % 2 == 0 { "marked “Bolts” done" } else { "asked for rework on “Bolts”" }
      expect lines[turn] == "{who} {what}"
    }
  })
}
