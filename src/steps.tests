import test_tabs { BrowserTab, css, role }
import server/scenarios { TestClient, wait }
import ./account { joined, signed_in }
import ./job_sheet
import ./main { play }
import ./people { invited }
import ./workshop { add_photo, details, first_photo_address, panel_of, seen, step_of, workshop }
import ./jobs

with scenarios

fn outline(person: TestClient, job_id: Str) -> List<Text> {
  person.send(Server.job_sheet.get(job_id)).steps.map(step => {
    "{step.number} {step.plan.title} [{step.covers.map(number => "{number}").join(" ")}]"
  })
}

test "steps are numbered by their place, and keep what they cover when they're moved" {
  play(() => {
    shop = workshop()
    job = shop.start_floor()
    shop.mia.send(Server.steps.move(job.id, job.decal.id, job.bolts.id))
    expect outline(shop.abe, job.id)
      == ["1 Decal []", "2 Bolts []", "3 Wiring []", "4 Plywood [2 3]", "5 Vinyl [4]"]
    expect shop.mia.send(Server.steps.move(job.id, job.vinyl.id, job.wiring.id)) fails e
      and e.message == "“Vinyl” covers “Plywood”, so it has to come later."
  })
}

test "only the job's mentor can change its steps" {
  play(() => {
    shop = workshop()
    job = shop.start_floor()
    (before, plan) = (outline(shop.mia, job.id), step_of(shop.mia, job.plywood).plan)
    uncovering = Edit.of(plan, Plan { title: "Plywood" })
    for i, other in [copy shop.abe, signed_in("admin"), invited("max", :mentor).0, joined("sam")] {
      kind: calls.CallErrorKind = if i < 2 { :forbidden } else { :not_found }
      expect other.send(Server.steps.add(job.id, plan)) fails e and e.kind == kind
      expect other.send(Server.steps.revise(job.id, job.plywood.id, uncovering)) fails e
        and e.kind == kind
      expect other.send(Server.steps.remove(seen(shop.mia, job.bolts))) fails e and e.kind == kind
      expect other.send(Server.steps.move(job.id, job.decal.id, job.bolts.id)) fails e
        and e.kind == kind
    }

    expect outline(shop.mia, job.id) == before
  })
}

test "a screen that's behind can't overwrite a step, remove it, or cover one that has gone" {
  play(() => {
    shop = workshop()
    job = shop.start_floor()
    (old_screen, plan) = (seen(shop.mia, job.decal), step_of(shop.mia, job.decal).plan)
    _ = shop.mia.send(Server.steps.revise(job.id, job.decal.id, Edit.of(plan, Plan {
      title: "Label",
    })))

    expect shop.mia.send(Server.steps.revise(job.id, job.decal.id, Edit.of(plan, Plan {
      title: "Sign",
    }))) fails e and e.code == "changed_elsewhere"

    expect shop.mia.send(Server.steps.remove(old_screen)) fails e and e.code == "changed_elsewhere"

    shop.remove(job.decal)
    expect shop.mia.send(Server.steps.remove(old_screen)) fails e
      and e.message == "That step has been removed from the job."
    expect shop.mia.send(Server.steps.add(job.id, Plan {
      title: "Trim",
      covers: [job.decal.id],
    })) fails e and e.message == "A step can only cover steps that come before it on the sheet."
  })
}

const is_kept =
  "This step has been reopened, so it can't be removed. If the work is no longer wanted, reword it."

test "a step that has been sent back or reopened is kept with its photos, and can be reworded" {
  play(() => {
    shop = workshop()
    job = shop.start_short_job()
    add_photo(shop.abe, job.bolts)
    shop.complete([job.bolts, job.floor])
    shop.send_back(job.bolts, "Loose")
    for step in [job.bolts, job.floor] { expect shop.remove(step) fails e and e.message == is_kept }

    expect shop.stages(job.id) == [:ready, :held]
    expect shop.mia.get(first_photo_address(shop.mia, job.bolts)).status() == 200

    for step in [job.bolts, job.floor] {
      plan = step_of(shop.mia, step).plan
      _ = shop.mia.send(Server.steps.revise(job.id, step.id, Edit.of(plan, Plan {
        ..plan,
        title: "Leave it out",
      })))
    }

    shop.complete([job.bolts, job.floor])
    expect outline(shop.mia, job.id) == ["1 Leave it out []", "2 Leave it out [1]"]
    expect shop.stages(job.id) == [:approved, :approved]
  })
}

test "each standard plan fills an empty job, and only an empty one" {
  play(() => {
    shop = workshop()
    (id, plan) = (shop.start_job("Floor"), StandardPlan.all[each(0..StandardPlan.all.size)])
    expect shop.abe.send(Server.steps.use_standard_plan(id, plan)) fails e and e.kind is :forbidden
    shop.mia.send(Server.steps.use_standard_plan(id, plan))
    expect shop.mia.send(Server.job_sheet.get(id)).steps.map(step => step.plan)
      == standard_plans.steps(plan).map(step => step.plan)
    expect shop.mia.send(Server.steps.use_standard_plan(id, plan)) fails e
      and e.message == "This job already has steps, so none were copied."
  })
}

test "a mentor can't copy the steps of a job that they can't see" {
  play(() => {
    (source, max) = (workshop().start_floor(), invited("max", :mentor).0)
    id = max.send(Server.jobs.start(details("Mine"), none))
    expect max.send(Server.steps.copy_from(id, source.id)) fails e and e.kind is :not_found
  })
}

// ## Through the page

fn add_by_form(tab: BrowserTab, title: Str, covers: [Str]) {
  tab.type("Step", title)
  for option in covers {
    tab.type("Covers up", option)
    tab.click(role(:option, option))
  }

  tab.click("Add step")
}

test "a mentor lists steps, and the sheet shows what each is waiting for" with test_tabs {
  play(() => {
    shop = workshop()
    id = shop.start_job("Floor")
    expect shop.abe.open_tab("/jobs/{id}").is_visible("mia hasn't listed any steps yet.")
    desk = shop.mia.open_tab("/jobs/{id}")
    desk.click("List the steps")
    add_by_form(desk, "Bolts", [])
    add_by_form(desk, "Wiring", [])
    add_by_form(desk, "Plywood", ["2. Wiring", "1. Bolts"])
    add_by_form(desk, "Decal", [])
    expect outline(shop.mia, id) == ["1 Bolts []", "2 Wiring []", "3 Plywood [1 2]", "4 Decal []"]

    bay = shop.abe.open_tab("/jobs/{id}?tab=plan")
    expect not bay.is_visible("Edit steps") and not bay.is_visible("Add step")
    expect bay.texts(css(".steps .step-chips")) == ["Waiting for 1. Bolts 2. Wiring"]
    expect bay.texts(css(".legend li"))
      == ["0 approved", "0 to inspect", "3 can go ahead", "1 held back"]
  })
}

test "a mentor changes what a step covers, removes one and moves one" with test_tabs {
  play(() => {
    shop = workshop()
    job = shop.start_floor()
    desk = shop.mia.open_tab("/jobs/{job.id}?tab=plan")
    expect desk.texts(css(".plan .step-chips"))
      == ["Covers 1. Bolts 2. Wiring", "Covers 3. Plywood"]
    desk.click("Edit Plywood")
    desk.click(css("dialog .chip:first-of-type .chip-remove"))
    desk.click("Save")
    expect outline(shop.mia, job.id)[2] == "3 Plywood [2]"

    desk.click("Remove Plywood")
    expect desk.has_text(css("dialog"), "Any photos of it go too.")
    desk.click("Remove")
    desk.press_in("Move Decal", "space")
    desk.press("up")
    desk.press("space")
    expect outline(shop.mia, job.id) == ["1 Bolts []", "2 Wiring []", "3 Decal []", "4 Vinyl [2]"]
  })
}

test "the mentor is told why a reopened step can't be removed, and can still edit it"
    with test_tabs {
  play(() => {
    shop = workshop()
    job = shop.start_floor()
    shop.complete([job.bolts, job.wiring, job.plywood])
    shop.send_back(job.bolts)
    shop.mark_done(job.decal)
    shop.take_back(job.decal)
    desk = shop.mia.open_tab("/jobs/{job.id}?tab=plan")
    titles = ["Bolts", "Plywood", "Vinyl", "Decal"]
    expect titles.map(title => desk.is_visible("Remove {title}")) == [false, false, true, true]
    expect titles.all(title => desk.is_visible("Edit {title}"))
    expect desk.texts(css(".plan .kept")) == [is_kept, is_kept]

    desk.visit(panel_of(job.plywood))
    expect desk.texts(css("dialog .kept")) == [is_kept]
    expect shop.abe.open_tab(panel_of(job.plywood)).count(css(".kept")) == 0
  })
}

test "Edit steps gives one reason at a time for keeping a step, in the server's words"
    with test_tabs {
  play(() => {
    shop = workshop()
    job = shop.start_mirrors()
    add_photo(shop.abe, job.bolts)
    shop.complete([job.bolts])
    shop.undo(job.bolts)
    shop.take_back(job.bolts)
    shop.report(job.bolts)
    desk = shop.mia.open_tab("/jobs/{job.id}?tab=plan")
    has_final_photos =
      "This step can't be removed, since its photos were once approved. You can still reword it."
    expect desk.texts(css(".kept")) == [has_final_photos] and not desk.is_visible("Remove Bolts")
    expect shop.remove(job.bolts) fails e and e.message == has_final_photos

    shop.answer(job.bolts, 1)
    shop.mark_done(job.bolts)
    wait(5s)
    expect desk.count(css(".kept")) == 0 and not desk.is_visible("Remove Bolts")

    shop.send_back(job.bolts)
    shop.report(job.bolts)
    wait(5s)
    expect desk.texts(css(".kept")) == [is_kept] and not desk.is_visible("Remove Bolts")
    expect shop.remove(job.bolts) fails e and e.message == is_kept
  })
}

test "Remove asks first, and speaks of covering steps only if there are some" with test_tabs {
  play(() => {
    shop = workshop()
    job = shop.start_mirrors()
    desk = shop.mia.open_tab("/jobs/{job.id}?tab=plan")
    desk.click("Remove Bolts")
    expect desk.texts(css("dialog :is(h2, p)")) == [
      "Remove “Bolts”?",
      "The steps that cover it will stop waiting for it, but still wait for anything beneath it. Any photos of it go too.",
    ]
    desk.click("Cancel")
    expect shop.stages(job.id).size == 4

    desk.click("Remove Labels")
    expect desk.texts(css("dialog :is(h2, p)")) == ["Remove “Labels”?", "Any photos of it go too."]
  })
}

test "a copied job has the same steps and layers, and none of the approvals" with test_tabs {
  play(() => {
    shop = workshop()
    source = shop.start_floor()
    shop.mia.send(Server.steps.move(source.id, source.decal.id, source.bolts.id))
    shop.complete([source.bolts, source.wiring, source.plywood])
    id = shop.start_job("Second floor")
    desk = shop.mia.open_tab("/jobs/{id}?tab=plan")
    desk.click("Copy its steps")
    expect outline(shop.mia, id) == outline(shop.mia, source.id)
    expect shop.stages(id) == [:ready, :ready, :ready, :held, :held]
  })
}
