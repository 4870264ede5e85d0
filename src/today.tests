import test_tabs { becomes_true, css }
import server/scenarios { wait }
import ./account { signed_in }
import ./main { play }
import ./people { invited }
import ./step { Plan }
import ./steps
import ./workshop { titles_under, workshop }

with scenarios, test_tabs

test "inspections are ordered across jobs by all that each holds up, and then by the wait" {
  play(() => {
    shop = workshop()
    (first, second) = (shop.start_floor("First"), shop.start_floor("Second"))

    // The bolts now hold up three steps. The trim is reached in two ways, and counts once.
    shop.mia.send(Server.steps.add(first.id, Plan {
      title: "Trim",
      covers: [first.bolts.id, first.vinyl.id],
    }))

    shop.complete([second.bolts, second.wiring])
    for step in [second.decal, second.plywood, first.wiring, first.bolts] {
      shop.mark_done(step)
      wait(1m)
    }

    desk = shop.mia.open_tab("/")
    expect desk.texts(css(".queue .step-title")) == ["Wiring", "Bolts", "Plywood", "Decal"]
    expect desk.texts(css(".holding-up strong")) == ["3", "3", "1", "0"]
    expect desk.texts(css(".queue .badge")) == ["Frees 1 step right away"]
    expect desk.texts(css(".job-card .status")) == ["Nothing can go ahead until you inspect."]

    desk.click("Inspect Wiring")
    desk.click("Approve")
    expect desk.address() == "/"
    expect desk.texts(css(".queue .step-title")) == ["Bolts", "Plywood", "Decal"]
    expect desk.count(css(".queue .badge", text: "Frees 1 step right away")) == 2
  })
}

test "a step is in its own mentor's inspections, and nobody else's" {
  play(() => {
    shop = workshop()
    job = shop.start_floor()
    expect shop.mia.open_tab("/").has_text(css("main"), "Nobody is waiting on you.")
    shop.mark_done(job.bolts)
    expect shop.mia.send(Server.today.get()).inspections.size == 1
    for other in [copy shop.abe, signed_in("admin"), invited("max", :mentor).0] {
      expect other.send(Server.today.get()).inspections.is_empty()
    }
  })
}

test "the apprentice is told what can go ahead in the meantime, with rework first" {
  play(() => {
    shop = workshop()
    job = shop.start_floor()
    shop.mark_done(job.decal)
    shop.send_back(job.decal)
    bay = shop.abe.open_tab("/")
    expect titles_under(bay, "Go ahead") == ["Decal", "Bolts", "Wiring"]

    bay.click("Mark Bolts done")
    expect bay.is_visible("You can go ahead with 2 steps.")
    expect titles_under(bay, "Go ahead") == ["Decal", "Wiring"]
    expect titles_under(bay, "Leave uncovered for mia") == ["Bolts"]
    bay.click("Don't start yet: 2 steps")
    expect titles_under(bay, "Don't start yet") == ["Plywood", "Vinyl"]

    bay.click("Mark Wiring done")
    bay.click("Mark Decal done")
    expect bay.is_visible("Nothing can go ahead until mia has inspected your work.")
    shop.approve(job.bolts)
    shop.approve(job.wiring)
    expect becomes_true(5s, () => titles_under(bay, "Go ahead") == ["Plywood"])
  })
}

test "of the steps that can go ahead, those with most waiting on them come first" {
  play(() => {
    shop = workshop()
    job = shop.start_floor()
    shop.mia.send(Server.steps.add(job.id, Plan { title: "Panel", covers: [job.wiring.id] }))
    expect titles_under(shop.abe.open_tab("/"), "Go ahead") == ["Wiring", "Bolts", "Decal"]
  })
}

test "a finished job leaves both people's first screens, and comes back if it's reopened" {
  play(() => {
    shop = workshop()
    job = shop.start_floor()
    shop.complete([job.bolts, job.wiring, job.plywood, job.vinyl, job.decal])
    (desk, bay) = (shop.mia.open_tab("/"), shop.abe.open_tab("/"))
    expect [desk, bay].all(tab => tab.has_text(css("main"), "You have no jobs under way."))
    shop.send_back(job.vinyl)
    expect becomes_true(5s, () => titles_under(bay, "Go ahead") == ["Vinyl"])
  })
}
