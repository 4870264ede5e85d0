// Reports from start to finish, with the mentor and the apprentice each at their own screen.
import test_tabs { BrowserTab, becomes_true, css }
import server/scenarios { kill, start, wait }
import ./account { signed_in }
import ./main { play }
import ./photos { png }
import ./work
import ./workshop {
  album_of, hand_over, panel_of, repair_first, rework, seen, step_of, titles_under, workshop,
}
import ./job_sheet
import ./people

with scenarios, test_tabs

// Each row of the mentor's list, as its step's title and how many steps it holds up.
fn queue(desk: BrowserTab) -> List<Text> {
  wait(5s)
  (titles, counts) = (desk.texts(css(".queue .step-title")), desk.texts(css(".holding-up strong")))
  List.filled_by(titles.size, i => {
    is_report = desk.count(css(".queue > li:nth-child({i + 1}) .stage-badge")) == 1
    if is_report { "report on {titles[i]} {counts[i]}" } else { "{titles[i]} {counts[i]}" }
  })
}

fn going_ahead(bay: BrowserTab) -> List<Text> {
  wait(5s)
  titles_under(bay, "Go ahead")
}

fn choose(desk: BrowserTab, remedy: Str, reason: Str) {
  desk.click(remedy)
  desk.type("Reason", reason)
}

fn answer(desk: BrowserTab, remedy: Str, reason: Str) {
  choose(desk, remedy, reason)
  desk.click("Send answer")
}

test "a nick in approved wiring holds the floor until the mentor says to go ahead" {
  play(() => {
    shop = workshop()
    job = shop.start_carpeting()
    shop.complete([job.bolts, job.wiring])
    earlier = seen(shop.abe, job.floor)
    bay = shop.abe.open_tab(panel_of(job.wiring))
    bay.click("Report a problem…")
    bay.type("What's wrong?", "Nicked the insulation")
    bay.add_file("nick.png", "image/png", png())
    bay.type("Photo (optional)", "nick.png")
    bay.click("Send report")
    expect shop.stages(job.id)[1] is :approved and album_of(shop.abe, job.wiring).photos.is_empty()
    bay.visit("/")
    expect going_ahead(bay) == ["Labels"]
    expect titles_under(bay, "Reports for mia to answer") == ["Wiring"]
      and bay.is_visible("Nicked the insulation")
    expect shop.abe.send(Server.work.mark_done(earlier)) fails e and e.message.contains("reported")

    kill()
    start([])
    desk = shop.mia.open_tab("/")
    expect queue(desk) == ["report on Wiring 2"]
    desk.click("Answer report 1 on Wiring")
    expect desk.texts(css(".report .typed")) == ["Nicked the insulation"]
      and desk.count(css(".report img")) == 1
    answer(desk, "Go ahead", "Only the sleeve")
    bay.reload()
    expect going_ahead(bay) == ["Floor", "Labels"] and step_of(shop.abe, job.wiring).attempt == 1

    bay.visit(panel_of(job.wiring))
    expect bay.texts(css("dialog .note")) == ["Nicked the insulation", "Only the sleeve"]
    bay.visit("/jobs/{job.id}?tab=record")
    expect bay.texts(css(".timeline .what"))[4..] == [
      "abe reported a problem with “Wiring” (report 1)",
      "mia answered report 1 on “Wiring”: Go ahead",
    ]
    bay.click(css(".timeline li:nth-child(5) button"))
    address = bay.attribute(css(".photo-viewer img"), "src") else panic("it has a source")
    expect shop.abe.get(address).bytes() == png()
  })
}

test "a loose bolt stops the carpet's approval, and Rework reopens every layer over it" {
  play(() => {
    shop = workshop()
    job = shop.start_carpeting()
    shop.complete([job.bolts, job.wiring, job.floor])
    shop.mark_done(job.carpet)
    desk = shop.mia.open_tab("/")
    desk.click("Inspect Carpet")
    shop.report(job.bolts, "One bolt spins")
    why = "Can't be approved until there's an answer to Report 1 on Bolts"
    expect becomes_true(5s, () => desk.is_disabled("Approve"))
    expect desk.texts(css("dialog .hold")) == [why] and not desk.is_disabled("Ask for rework…")
    expect shop.approve(job.carpet) fails e and e.message.contains("reported")

    desk.click("Close")
    expect queue(desk) == ["report on Bolts 1", "Carpet 0"]
    expect desk.texts(css(".queue .hold")) == [why]
    desk.click("Answer report 1 on Bolts")
    choose(desk, "Rework", "Fit a new nut")
    expect desk.texts(css(".report .step-chip")) == ["3. Floor", "4. Carpet"]
    desk.click("Send answer")
    expect shop.stages(job.id) == [:ready, :approved, :held, :held, :ready]
    expect [job.bolts, job.wiring, job.floor, job.carpet].map(it => step_of(shop.mia, it).attempt)
      == [2, 1, 2, 2]
    bay = shop.abe.open_tab("/")
    expect going_ahead(bay) == ["Bolts", "Labels"] and bay.is_visible("Rework: Fit a new nut")
    expect queue(desk).is_empty()
    desk.visit("/jobs/{job.id}?tab=record")
    expect desk.texts(css(".timeline .what"))[8..] == [
      "mia answered report 1 on “Bolts”: Rework",
      "mia asked for rework on “Bolts”",
      "mia reopened “Floor”, along with the work beneath it",
      "mia reopened “Carpet”, along with the work beneath it",
    ]
  })
}

test "rust where the floor will go is repaired first" {
  play(() => {
    shop = workshop()
    job = shop.start_carpeting()
    shop.complete([job.bolts, job.wiring])
    shop.report(job.floor, "Rust hole")
    expect shop.answer(job.floor, 1, rework) fails e and e.message.contains("nothing to redo")
    desk = shop.mia.open_tab(panel_of(job.floor))
    expect not desk.is_visible("Rework")
    choose(desk, "Repair first", "Too thin to leave")
    desk.type("New step", "Weld the pan")
    desk.type("Instructions", "Use 16 gauge.")
    desk.click("Send answer")
    expect desk.texts(css(".step-title"))
      == ["Bolts", "Wiring", "Weld the pan", "Floor", "Carpet", "Labels"]
    desk.click("Record")
    expect desk.texts(css(".timeline .what"))[5..]
      == ["mia answered report 1 on “Floor”: Repair first", "mia changed the plan for “Floor”"]
    expect desk.texts(css(".covers")) == ["Now covers “Weld the pan”"]

    bay = shop.abe.open_tab("/")
    expect going_ahead(bay) == ["Weld the pan", "Labels"] and bay.is_visible("Use 16 gauge.")
    shop.complete([shop.step_titled(job.id, "Weld the pan")])
    expect going_ahead(bay) == ["Floor", "Labels"]
  })
}

test "a report brings a finished job back, and reopening its step doesn't answer it" {
  play(() => {
    shop = workshop()
    job = shop.start_carpeting()
    shop.complete([job.bolts, job.wiring, job.floor, job.carpet, job.labels])
    (desk, bay) = (shop.mia.open_tab("/"), shop.abe.open_tab("/"))
    shop.report(job.floor, "Damp under the floor")
    expect queue(desk) == ["report on Floor 0"]
    expect [desk, bay].all(tab => tab.is_visible("Carpeting"))
    expect not shop.mia.send(Server.job_sheet.get(job.id)).is_finished
    expect shop.answer(job.floor, 1, repair_first) fails e and e.message.contains("has been done")

    if each(true, false) {
      desk.click("Answer report 1 on Floor")
      expect not desk.is_visible("Repair first")
      answer(desk, "Go ahead", "It's only spilled tea")
      wait(5s)
      expect shop.mia.send(Server.job_sheet.get(job.id)).is_finished and desk.address() == "/"
      expect [desk, bay].all(tab => tab.has_text(css("main"), "You have no jobs under way."))
    } else {
      shop.send_back(job.floor)
      expect queue(desk) == ["report on Floor 2"] and going_ahead(bay).is_empty()
      expect bay.is_visible("Nothing can go ahead until mia has had a look.")
      shop.answer(job.floor, 1, repair_first)
      expect going_ahead(bay) == ["Weld the pan"]
    }
  })
}

test "reports and work are in one order, by steps held up and then by the wait" {
  play(() => {
    shop = workshop()
    job = shop.start_carpeting()
    for (step, is_report) in [
      (job.bolts, false),
      (job.floor, true),
      (job.wiring, true),
      (job.labels, false),
    ] {
      if is_report { shop.report(step) } else { shop.mark_done(step) }
      wait(1m)
    }

    desk = shop.mia.open_tab("/")
    expect queue(desk) == ["report on Wiring 3", "Bolts 2", "report on Floor 2", "Labels 0"]
    shop.approve(job.bolts)
    shop.answer(job.wiring, 2)
    shop.mark_done(job.wiring)
    expect queue(desk) == ["report on Floor 2", "Wiring 2", "Labels 0"]
    expect not desk.has_text(css(".queue"), "Frees")
    shop.approve(job.wiring)
    expect shop.stages(job.id)[2] is :held
  })
}

test "an answer is stopped if the step is taken back meanwhile, whether or not the news has come" {
  play(() => {
    shop = workshop()
    job = shop.start_carpeting()
    shop.mark_done(job.bolts)
    shop.report(job.bolts)
    desk = shop.mia.open_tab("/")
    desk.click("Answer report 1 on Bolts")
    choose(desk, "Go ahead", "That's normal")
    taking_back = Server.work.take_back(seen(shop.abe, job.bolts))
    if each(true, false) {
      desk.set_network(:late_request(5s))
      desk.click("Send answer")
      shop.abe.send(taking_back)
      desk.set_network(:ok)
    } else {
      shop.abe.send(taking_back)
      wait(5s)
      desk.click("Send answer")
    }

    wait(20s)
    expect shop.stages(job.id)[0] is :held and desk.has_text(css(".report form"), "changed")
    expect desk.is_visible("Don't start this yet.") and desk.value("Reason") == "That's normal"
    desk.click("Send answer")
    expect shop.stages(job.id)[0] is :ready
  })
}

test "an unsent answer is kept whole, and with its own report" {
  play(() => {
    shop = workshop()
    job = shop.start_carpeting()
    shop.report(job.bolts)
    shop.report(job.wiring)
    desk = shop.mia.open_tab("/")
    desk.click("Answer report 1 on Bolts")
    choose(desk, "Repair first", "Too thin")
    desk.type("New step", "Weld")
    desk.press("escape")
    desk.reload()
    desk.click("Answer report 2 on Wiring")
    expect desk.value("Reason") == "" and not desk.is_checked("Repair first")
    desk.visit(panel_of(job.bolts))
    expect (desk.value("Reason"), desk.value("New step")) == ("Too thin", "Weld")
    desk.click("Send answer")
    expect desk.texts(css(".step-title"))[..2] == ["Weld", "Bolts"]
  })
}

test "nothing is sent until an answer is chosen, and only the mentor who didn't report is asked" {
  play(() => {
    (shop, admin) = (workshop(), signed_in("admin"))
    job = shop.start_carpeting()
    shop.report(job.bolts)
    address = panel_of(job.bolts)
    desk = shop.mia.open_tab(address)
    desk.type("Reason", "Hmm")
    desk.click("Send answer")
    expect shop.stages(job.id)[0] is :held
    expect [shop.abe, admin].all(other => not other.open_tab(address).is_visible("Send answer"))

    admin.send(Server.people.set_role(shop.abe_id, :mentor))
    hand_over(admin, job.id, shop.abe_id, none)
    own = shop.abe.open_tab(address)
    expect not own.is_visible("Send answer")
      and own.is_visible("You made this report yourself, so another mentor has to answer it.")
  })
}

test "an unsent answer that no longer fits its step is refused, and keeps its reason" {
  play(() => {
    shop = workshop()
    job = shop.start_carpeting()
    shop.mark_done(job.bolts)
    shop.report(job.bolts)
    desk = shop.mia.open_tab("/")
    desk.click("Answer report 1 on Bolts")
    choose(desk, "Rework", "Fit a new nut")
    desk.press("escape")
    shop.take_back(job.bolts)
    wait(5s)
    desk.click("Answer report 1 on Bolts")
    desk.click("Send answer")
    expect desk.has_text(css(".report form"), "nothing to redo") and shop.stages(job.id)[0] is :held
    desk.click("Go ahead")
    expect desk.value("Reason") == "Fit a new nut" and not desk.is_visible("Rework")
  })
}
