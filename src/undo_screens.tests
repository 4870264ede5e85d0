// Undoing an approval from a step's panel.
import test_tabs { becomes_true, css }
import server/scenarios { move_clock, wait }
import ./account { signed_in }
import ./main { play }
import ./people { invited }
import ./workshop { add_photo, hand_over, panel_of, step_of, workshop }

with scenarios, test_tabs

test "the mentor undoes an approval from its panel, and the record says so" {
  play(() => {
    shop = workshop()
    job = shop.start_mirrors()
    shop.mark_done(job.bolts, "45 Nm")
    wait(20m)
    (desk, bay) = (shop.mia.open_tab("/jobs/{job.id}"), shop.abe.open_tab("/jobs/{job.id}"))
    desk.click("Inspect Bolts")
    desk.click("Approve")
    wait(2m)
    desk.click("Bolts")
    desk.click("Undo approval")
    expect desk.address() == "/jobs/{job.id}"
    wait(5s)
    expect bay.texts(css(".steps .step-side"))
      == ["To inspect", "Held back", "Mark done", "Mark done"]

    desk.click("Inspect Bolts")
    expect desk.has_text(css("dialog"), "Done by abe 22 minutes ago")
    expect desk.texts(css("dialog .callout")) == ["45 Nm"] and not desk.is_visible("Undo approval")
    expect desk.texts(css(".timeline .what"))
      == ["abe marked “Bolts” done", "mia approved “Bolts”", "mia undid the approval of “Bolts”"]
    expect desk.count(css("[data-look=redo]")) == 0

    wait(18m)
    desk.click("Approve")
    wait(5m)
    desk.click("Bolts")
    expect desk.is_visible("Undo approval")
  })
}

test "the offer ends after ten minutes by the server's clock, even in a panel that's left open" {
  play(() => {
    shop = workshop()
    job = shop.start_mirrors()
    move_clock(each(0s, 1h, -1h))  // The tabs keep their own time.
    shop.complete([job.labels])
    sheet = shop.mia.open_tab("/jobs/{job.id}")
    sheet.click("Labels")
    sheet.click("Close")
    wait(4m)
    panel = shop.mia.open_tab(panel_of(job.labels))
    wait(5m + 50s)
    expect panel.is_visible("Undo approval")
    wait(10s)
    expect not panel.is_visible("Undo approval") and panel.is_visible("Reopen…")
    sheet.click("Labels")
    expect not sheet.is_visible("Undo approval") and sheet.is_visible("Reopen…")

    shop.send_back(job.labels)
    shop.complete([job.labels])
    expect becomes_true(5s, () => panel.is_visible("Undo approval"))
  })
}

test "nobody is offered an undo but the mentor who gave the approval" {
  play(() => {
    (shop, (max, max_id)) = (workshop(), invited("max", :mentor))
    job = shop.start_mirrors()
    shop.complete([job.labels])
    hand_over(shop.mia, job.id, max_id, shop.abe_id)
    for person in [max, copy shop.abe, signed_in("admin")] {
      tab = person.open_tab(panel_of(job.labels))
      expect tab.has_text(css("dialog"), "Approved by mia") and not tab.is_visible("Undo approval")
    }
  })
}

test "a panel that missed an undo and a new approval has its own undo refused" {
  play(() => {
    shop = workshop()
    job = shop.start_mirrors()
    shop.complete([job.labels])
    desk = shop.mia.open_tab(panel_of(job.labels))
    desk.set_network(:offline)
    shop.undo(job.labels)
    shop.approve(job.labels)
    desk.click("Undo approval")
    desk.set_network(:ok)
    wait(20s)
    expect desk.has_text(css("body"), "has changed since") and shop.stages(job.id)[2] is :approved
  })
}

test "an undo of redone work isn't shown as rework, and its old reason stays in its history" {
  play(() => {
    shop = workshop()
    job = shop.start_mirrors()
    shop.mark_done(job.labels)
    shop.send_back(job.labels, "Crooked")
    shop.complete([job.labels])
    (desk, phone) = (shop.mia.open_tab("/jobs/{job.id}"), shop.mia.open_tab("/jobs/{job.id}"))
    for tab in [copy desk, copy phone] { tab.click("Labels") }
    phone.click("Undo approval")
    wait(5s)
    expect desk.is_visible("Attempt 2") and desk.is_visible("Approve")
    expect not desk.has_text(css("dialog"), "reworked") and desk.count(css("dialog .callout")) == 0
    expect desk.texts(css(".timeline .note")) == ["Crooked"]

    phone.click("Inspect Labels")
    phone.click("Ask for rework…")
    phone.type("What needs redoing?", "Wrong label")
    phone.click("Send back")
    step = step_of(shop.abe, job.labels)
    expect (step.stage, step.attempt, step.setback) == (:ready, 3, some(:sent_back("Wrong label")))
  })
}

test "an undo isn't called rework by a panel whose address doesn't have the attempt" {
  play(() => {
    shop = workshop()
    job = shop.start_mirrors()
    shop.mark_done(job.labels)
    (desk, old_tab) = (shop.mia.open_tab("/jobs/{job.id}"), shop.mia.open_tab("/jobs/{job.id}"))
    for tab in [copy desk, copy old_tab] { tab.click("Inspect Labels") }
    desk.click("Ask for rework…")
    desk.type("What needs redoing?", "Crooked")
    desk.click("Send back")
    shop.complete([job.labels])
    wait(5s)
    if each(true, false) { desk.forward() } else { desk.visit(panel_of(job.labels)) }
    expect desk.texts(css("dialog :is(.stage-badge, .badge)")) == ["Approved", "Attempt 2"]

    shop.undo(job.labels)
    wait(5s)
    expect desk.texts(css("dialog .stage-badge")) == ["To inspect"]
    expect not desk.has_text(css("dialog"), "reworked")
    old_tab.reload()
    expect old_tab.is_visible("Inspect attempt 2") and not old_tab.is_visible("Approve")

    desk.click("Inspect attempt 2")
    desk.click("Approve")
    expect shop.stages(job.id)[2] is :approved
  })
}

test "a covered step's panel says why its approval can't be undone, until it's clear" {
  play(() => {
    shop = workshop()
    job = shop.start_mirrors()
    shop.complete([job.bolts])
    desk = shop.mia.open_tab(panel_of(job.bolts))
    shop.mark_done(job.floor)
    wait(5s)
    expect desk.has_text(css("dialog"), "can't be undone while “Floor” covers the work")
    expect not desk.is_visible("Undo approval") and desk.is_visible("Reopen…")
    shop.take_back(job.floor)
    wait(5s)
    desk.click("Undo approval")
    expect shop.stages(job.id)[0] is :to_inspect
  })
}

test "Edit steps says why a step whose photos were once approved can't be removed" {
  play(() => {
    shop = workshop()
    job = shop.start_mirrors()
    add_photo(shop.abe, job.bolts)
    for step in [job.bolts, job.labels] {
      shop.complete([step])
      shop.undo(step)
      shop.take_back(step)
    }

    desk = shop.mia.open_tab("/jobs/{job.id}?tab=plan")
    expect desk.is_visible("Edit Bolts") and not desk.is_visible("Remove Bolts")
    expect desk.texts(css(".kept")) == [
      "This step can't be removed, since its photos were once approved. You can still reword it.",
    ]

    desk.click("Remove Labels")
    desk.click("Remove")
    expect shop.stages(job.id).size == 3
  })
}
