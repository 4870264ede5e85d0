// The job sheet and a step's panel, as the mentor and the apprentice use them side by side.
import calls
import test_tabs { BrowserTab, becomes_true, css }
import server/scenarios { wait }
import ./account { signed_in }
import ./main { play }
import ./workshop { panel_of, step_of, workshop }
import ./step { Plan }
import ./steps

with scenarios, test_tabs

// What's at the end of each step's row, which is its button or else its stage.
fn row_ends(tab: BrowserTab) -> List<Text> { tab.texts(css(".steps .step-side")) }

test "a step is done, inspected and approved, and each person sees the other's part" {
  play(() => {
    shop = workshop()
    job = shop.start_floor()
    shop.complete([job.wiring])
    (desk, bay) = (shop.mia.open_tab("/jobs/{job.id}"), shop.abe.open_tab("/jobs/{job.id}"))
    expect row_ends(desk) == ["Go ahead", "Approved", "Held back", "Held back", "Go ahead"]
    expect bay.texts(css(".steps .step-chips"))
      == ["Waiting for 1. Bolts", "Waiting for 3. Plywood"]

    bay.click("Bolts")
    bay.type("Note for your mentor", "Torqued twice.")
    bay.click("Mark done")
    expect row_ends(bay) == ["To inspect", "Approved", "Held back", "Held back", "Mark done"]
    expect bay.texts(css(".legend li"))
      == ["1 approved", "1 to inspect", "1 can go ahead", "2 held back"]

    expect becomes_true(5s, () => desk.is_visible("Inspect Bolts"))
    desk.click("Inspect Bolts")
    expect desk.is_visible("Torqued twice.")
    expect desk.texts(css(".neighbors .step-chips")) == ["Gets covered by 3. Plywood 4. Vinyl"]
    desk.click("Approve")
    expect desk.address() == "/jobs/{job.id}"
    expect becomes_true(5s, () => bay.is_visible("Mark Plywood done"))
    expect row_ends(bay) == ["Approved", "Approved", "Mark done", "Held back", "Mark done"]
  })
}

test "reopening warns the mentor of what else reopens, and tells the apprentice what to take off" {
  play(() => {
    shop = workshop()
    job = shop.start_floor()
    shop.complete([job.bolts, job.wiring, job.plywood, job.vinyl, job.decal])
    desk = shop.mia.open_tab("/jobs/{job.id}")
    expect desk.has_text(css("main"), "This job is finished.")
    desk.click("Wiring")
    desk.click("Reopen…")
    expect desk.texts(css(".step-form .step-chips")) == ["This also reopens 3. Plywood 4. Vinyl"]
    desk.type("What needs redoing?", " ")
    desk.click("Send back")
    expect desk.is_visible("Say what needs redoing, in up to 2,000 characters.")
    desk.type("What needs redoing?", "It's chafing.")
    desk.click("Send back")
    expect row_ends(desk) == ["Approved", "Redo", "Held back", "Held back", "Approved"]
    expect not desk.has_text(css("main"), "This job is finished.")

    bay = shop.abe.open_tab("/jobs/{job.id}")
    expect bay.texts(css(".callout p"))
      == ["Rework: It's chafing.", "First take off 4. Vinyl 3. Plywood"]
  })
}

test "a layer that was never laid isn't said to be reopened, or in the way" {
  play(() => {
    shop = workshop()
    job = shop.start_floor()
    shop.complete([job.bolts, job.wiring, job.plywood])
    desk = shop.mia.open_tab(panel_of(job.bolts))
    desk.click("Reopen…")
    expect desk.texts(css(".step-form .step-chips")) == ["This also reopens 3. Plywood"]
    shop.send_back(job.bolts)
    expect shop.abe.open_tab("/jobs/{job.id}").texts(css(".callout .step-chips"))
      == ["First take off 3. Plywood"]
  })
}

test "a layer that hasn't been laid again isn't said to be in the way" {
  play(() => {
    shop = workshop()
    job = shop.start_mirrors()
    shop.complete([job.bolts, job.floor])
    shop.send_back(job.bolts)
    bay = shop.abe.open_tab("/")
    expect bay.texts(css(".callout p")) == ["Rework: It's loose.", "First take off 2. Floor"]

    shop.mark_done(job.bolts)
    shop.send_back(job.bolts)
    wait(5s)
    expect bay.texts(css(".callout p")) == ["Rework: It's loose."]

    shop.complete([job.bolts])
    shop.mark_done(job.floor)
    shop.send_back(job.bolts)
    wait(5s)
    expect bay.texts(css(".callout p")) == ["Rework: It's loose.", "First take off 2. Floor"]
  })
}

test "nor is one that came off for work which was then marked done and taken back" {
  play(() => {
    shop = workshop()
    job = shop.start_mirrors()
    shop.complete([job.bolts, job.floor])
    shop.send_back(job.bolts)
    bay = shop.abe.open_tab("/")
    expect bay.texts(css(".callout p")) == ["Rework: It's loose.", "First take off 2. Floor"]

    shop.mark_done(job.bolts)
    shop.take_back(job.bolts)
    wait(5s)
    expect bay.texts(css(".callout p")) == ["Rework: It's loose."]
  })
}

test "each step that's sent back has its own layers to take off" {
  play(() => {
    shop = workshop()
    job = shop.start_carpeting()
    shop.complete([job.bolts, job.wiring, job.floor, job.carpet])
    for step in [job.bolts, job.wiring] { shop.send_back(step) }
    (bay, both) = (shop.abe.open_tab("/jobs/{job.id}"), "First take off 4. Carpet 3. Floor")
    expect bay.texts(css(".callout .step-chips")) == [both, both]

    shop.mark_done(job.bolts)
    shop.send_back(job.bolts)
    wait(5s)
    expect bay.texts(css(".callout p")) == ["Rework: It's loose.", "Rework: It's loose.", both]
  })
}

test "a panel that missed the rework has its approval refused" {
  play(() => {
    shop = workshop()
    job = shop.start_floor()
    shop.mark_done(job.bolts)
    tablet = shop.mia.open_tab(panel_of(job.bolts))
    tablet.set_network(:offline)
    shop.send_back(job.bolts)
    shop.mark_done(job.bolts)
    wait(10s)
    expect not tablet.is_visible("Attempt 2")

    tablet.click("Approve")
    tablet.set_network(:ok)
    wait(20s)
    expect tablet.has_text(css("body"), "has changed since") and tablet.is_visible("Attempt 2")
    expect shop.stages(job.id)[0] is :to_inspect

    tablet.click("Inspect attempt 2")
    tablet.click("Approve")
    expect shop.stages(job.id)[0] is :approved
  })
}

test "a panel that kept up with the rework offers no approval until the new attempt is opened" {
  play(() => {
    shop = workshop()
    job = shop.start_floor()
    shop.mark_done(job.bolts)
    if each(false, true) { shop.approve(job.bolts) }
    tablet = shop.mia.open_tab(each(panel_of(job.bolts), "/?job={job.id}&step={job.bolts.id}"))
    bay = shop.abe.open_tab("/jobs/{job.id}")
    shop.send_back(job.bolts)
    wait(5s)
    bay.click("Mark Bolts done")
    wait(5s)
    expect tablet.has_text(css("dialog"), "reworked after you opened it")
    expect not tablet.is_visible("Approve")

    tablet.click("Inspect attempt 2")
    tablet.click("Approve")
    expect shop.stages(job.id)[0] is :approved
  })
}

test "so does a panel that was opened while the step was being redone" {
  play(() => {
    shop = workshop()
    job = shop.start_floor()
    shop.mark_done(job.bolts)
    shop.send_back(job.bolts)
    tablet = shop.mia.open_tab("/jobs/{job.id}")
    tablet.click("Bolts")
    shop.mark_done(job.bolts)
    wait(5s)
    expect tablet.is_visible("Inspect attempt 2") and not tablet.is_visible("Approve")
  })
}

test "so does a panel that went when its job was finished, and came back with the rework" {
  play(() => {
    shop = workshop()
    job = shop.start_floor()
    shop.complete([job.bolts, job.wiring, job.plywood, job.vinyl])
    shop.mark_done(job.decal)
    tablet = shop.mia.open_tab("/")
    tablet.click("Inspect Decal")
    shop.approve(job.decal)
    wait(5s)
    shop.send_back(job.decal)
    shop.mark_done(job.decal)
    wait(5s)
    expect tablet.is_visible("Inspect attempt 2") and not tablet.is_visible("Approve")
  })
}

test "a link to a panel names the attempt only if the work has been redone" {
  play(() => {
    shop = workshop()
    job = shop.start_mirrors()
    shop.mark_done(job.bolts)
    shop.send_back(job.bolts)
    (screen, panel) =
      each(("/", "/?job={job.id}&step={job.bolts.id}"), ("/jobs/{job.id}", panel_of(job.bolts)))
    (bay, link) = (shop.abe.open_tab(screen), css(".step-title", text: "Bolts"))
    expect bay.attribute(link, "href") == panel
    shop.mark_done(job.bolts)
    wait(5s)
    expect bay.attribute(link, "href") == "{panel}&attempt=2"
  })
}

test "choosing one step's new attempt doesn't choose the next step's" {
  play(() => {
    shop = workshop()
    job = shop.start_floor()
    for step in [job.bolts, job.wiring] {
      shop.mark_done(step)
      shop.send_back(step)
    }

    tablet = shop.mia.open_tab("/jobs/{job.id}")
    for (step, title) in [(job.bolts, "Bolts"), (job.wiring, "Wiring")] {
      tablet.click(title)
      shop.mark_done(step)
      wait(5s)
      tablet.click("Inspect attempt 2")
      tablet.click("Approve")
      expect tablet.address() == "/jobs/{job.id}"
    }
  })
}

test "an open panel stops the first approval of work that was taken back and done again" {
  play(() => {
    shop = workshop()
    job = shop.start_floor()
    shop.mark_done(job.bolts)
    tablet = shop.mia.open_tab(panel_of(job.bolts))
    shop.take_back(job.bolts)
    wait(5s)
    shop.mark_done(job.bolts)
    wait(5s)
    tablet.click("Approve")
    expect tablet.has_text(css("dialog"), "has changed since")
      and shop.stages(job.id)[0] is :to_inspect
  })
}

test "an apprentice who missed a change to a step's instructions has to look again" {
  play(() => {
    shop = workshop()
    job = shop.start_floor()
    is_in_panel = each(false, true)
    bay = shop.abe.open_tab(if is_in_panel { panel_of(job.bolts) } else { "/" })
    button = if is_in_panel { "Mark done" } else { "Mark Bolts done" }
    bay.set_network(each(:ok, :offline))
    stricter = Plan { title: "Bolts", instructions: "Grade 8." }
    _ = shop.mia.send(
      Server.steps.revise(job.id, job.bolts.id, calls.Edit.of(Plan { title: "Bolts" }, stricter))
    )
    wait(10s)
    bay.click(button)
    bay.set_network(:ok)
    wait(20s)
    expect bay.has_text(css("body"), "has changed since") and bay.is_visible("Grade 8.")
    expect shop.stages(job.id)[0] is :ready

    bay.click(button)
    expect shop.stages(job.id)[0] is :to_inspect
  })
}

test "an apprentice whose press is overtaken by a reopening is told not to cover the work" {
  play(() => {
    shop = workshop()
    job = shop.start_floor()
    shop.complete([job.bolts, job.wiring])
    bay = shop.abe.open_tab("/jobs/{job.id}")
    bay.set_network(:late_request(2s))
    bay.click("Mark Plywood done")
    shop.send_back(job.bolts)
    expect becomes_true(
      10s,
      () => bay.is_visible("Don't cover it yet: “Bolts” hasn't been approved."),
    )
    expect shop.stages(job.id)[2] is :held
  })
}

test "a step is marked done once, whatever the network does, and can be taken back" {
  play(() => {
    shop = workshop()
    job = shop.start_floor()
    bay = shop.abe.open_tab("/jobs/{job.id}")
    bay.set_network(each(:lost_request(1), :lost_reply(1), :repeat(5s)))
    bay.click("Mark Bolts done")
    wait(45s)
    bay.set_network(:ok)
    expect step_of(shop.abe, job.bolts).target.version.revision == 2
    expect not bay.has_text(css("body"), "has changed")
    bay.click("Bolts")
    bay.click("Take it back")
    expect shop.stages(job.id)[0] is :ready
  })
}

test "a panel offers only a report on a step that's held back, and nothing to an admin" {
  play(() => {
    shop = workshop()
    job = shop.start_floor()
    shop.mark_done(job.bolts)
    bay = shop.abe.open_tab(panel_of(job.plywood))
    expect bay.is_visible("Don't start this yet.") and bay.count(css(".step-form")) == 1
    expect bay.texts(css(".step-form button")) == ["Report a problem…"]
    office = signed_in("admin").open_tab(panel_of(job.bolts))
    expect office.count(css("dialog")) == 1 and office.count(css(".step-form")) == 0
  })
}

test "the drawing shows each step in its layer and at its stage, and opens it" {
  play(() => {
    shop = workshop()
    job = shop.start_floor()
    shop.complete([job.wiring])
    shop.mark_done(job.bolts)

    // The vinyl reaches the bolts through the plywood already, so this adds no line.
    covering_both = Plan { title: "Vinyl", covers: [job.bolts.id, job.plywood.id] }
    change = calls.Edit.of(step_of(shop.mia, job.vinyl).plan, covering_both)
    _ = shop.mia.send(Server.steps.revise(job.id, job.vinyl.id, change))
    bay = shop.abe.open_tab("/jobs/{job.id}")
    expect [0, 1, 2].map(layer => bay.texts(css(".tile[data-layer='{layer}'] span")))
      == [["Bolts", "Wiring", "Decal"], ["Plywood"], ["Vinyl"]]
    expect ["to_inspect", "approved", "held"].map(look => bay.count(css("path[data-look={look}]")))
      == [1, 1, 1]

    (top, bottom) =
      (bay.bounding_box("4. Vinyl: Held back"), bay.bounding_box("1. Bolts: To inspect"))
    expect top.y + top.height < bottom.y
    bay.click("5. Decal: Go ahead")
    expect bay.address() == panel_of(job.decal)
  })
}

test "the sheet says who is on the job, who did each step and when, and how far along it is" {
  play(() => {
    shop = workshop()
    job = shop.start_floor()
    shop.complete([job.bolts])
    wait(2h)
    shop.mark_done(job.wiring)
    shop.mark_done(job.decal)
    wait(5m)
    desk = shop.mia.open_tab("/jobs/{job.id}")
    expect desk.texts(css(".facts span")) == ["Sienna 4KX", "Mentor: mia", "Apprentice: abe"]
    expect desk.texts(css(".steps p.muted"))
      == ["Approved by mia 2 hours ago", "Done by abe 5 minutes ago", "Done by abe 5 minutes ago"]

    widths = desk.bounding_boxes(css(".progress-bar span")).map(box => box.width)
    expect widths.map(width => (width / widths[0]).round()) == [1.0, 2.0, 2.0]
    expect desk.count(css(".progress-bar [data-look=ready]")) == 0
  })
}
