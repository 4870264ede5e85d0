// Reports as the apprentice makes them, and as the page then shows them.
import test_tabs { becomes_true, css }
import server/scenarios
import ./account { signed_in }
import ./main { play }
import ./workshop { panel_of, workshop }

with scenarios, test_tabs

test "the sheet and the drawing mark a reported step, and each held step names its reports" {
  play(() => {
    shop = workshop()
    job = shop.start_carpeting()
    shop.complete([job.bolts, job.wiring])
    shop.mark_done(job.floor)
    shop.report(job.wiring)
    shop.report(job.carpet)
    tab = each(shop.abe, shop.mia, signed_in("admin")).open_tab("/jobs/{job.id}")
    expect tab.texts(css(".step-row:has(.stage-badge[data-look=reported]) .step-title"))
      == ["Wiring", "Carpet"]
    expect tab.count(css(".tile .flag")) == 2
      and tab.is_visible("2. Wiring: Approved, problem reported")
      and tab.is_visible("4. Carpet: Held back, problem reported")
    expect tab.texts(css(".hold")) == [
      "Can't be approved until there's an answer to Report 1 on Wiring",
      "Waiting for an answer to Report 1 on Wiring Report 2 on Carpet",
    ]

    tab.click("Carpet")
    expect tab.texts(css("dialog .hold .step-chip")) == ["Report 1 on Wiring", "Report 2 on Carpet"]
    expect tab.texts(css("dialog .report .typed")) == ["Rust"]
  })
}

test "the apprentice alone is offered the form, at every stage and on a finished job" {
  play(() => {
    shop = workshop()
    job = shop.start_carpeting()
    if each(true, false) {
      shop.complete([job.bolts, job.wiring, job.floor, job.carpet, job.labels])
    } else {
      shop.mark_done(job.bolts)
    }

    address = panel_of(each(job.bolts, job.wiring, job.floor))
    for other in [copy shop.mia, signed_in("admin")] {
      expect not other.open_tab(address).is_visible("Report a problem…")
    }

    bay = shop.abe.open_tab(address)
    bay.click("Report a problem…")
    bay.type("What's wrong?", "Rust hole")
    bay.click("Send report")
    expect bay.texts(css(".report .typed")) == ["Rust hole"]
    expect not bay.has_text(css("dialog"), "Mark done")
    bay.click("Report a problem…")
    expect bay.value("What's wrong?") == ""
  })
}

test "a report's words outlast a closed panel, a reload, rework and a refusal, until it's canceled" {
  play(() => {
    shop = workshop()
    job = shop.start_carpeting()
    shop.mark_done(job.bolts)
    bay = shop.abe.open_tab(panel_of(job.bolts))
    bay.click("Report a problem…")
    bay.type("What's wrong?", "One bolt spins")
    bay.add_file("bolt.png", "image/png", "<html>".bytes)
    bay.type("Photo (optional)", "bolt.png")
    bay.click("Send report")
    expect bay.has_text(css("dialog"), "Choose a JPEG, PNG, GIF or WebP picture.")
    bay.press("escape")
    shop.send_back(job.bolts)
    bay.visit("/")
    bay.reload()

    bay.click(css(".step-title", text: "Wiring"))
    expect bay.is_visible("Report a problem…")
    bay.click("Close")
    bay.click(css(".step-title", text: "Bolts"))
    expect bay.value("What's wrong?") == "One bolt spins"
    bay.click("Cancel")
    bay.click("Report a problem…")
    expect bay.value("What's wrong?") == ""
  })
}

test "a held step still takes photos, and the mentor is told why it can't be removed" {
  play(() => {
    shop = workshop()
    job = shop.start_carpeting()
    shop.report(job.labels)
    expect shop.abe.open_tab(panel_of(job.labels)).is_visible("Add photos")
    desk = shop.mia.open_tab("/jobs/{job.id}?tab=plan")
    expect desk.is_visible("Edit Labels") and not desk.is_visible("Remove Labels")
    expect desk.texts(css(".kept"))
      == ["This step can't be removed while it has an unanswered report."]
    shop.answer(job.labels, 1)
    expect becomes_true(5s, () => desk.is_visible("Remove Labels"))
  })
}

test "a reported step's panel says nothing about removing it" {
  play(() => {
    shop = workshop()
    job = shop.start_mirrors()
    shop.report(job.mirrors, "Cracked glass")
    desk = shop.mia.open_tab(each("/", "/jobs/{job.id}"))
    desk.click(css(".step-title", text: "Mirrors"))
    expect desk.has_text(css("dialog .report"), "Cracked glass")
    expect not desk.has_text(css("dialog"), "remove")

    desk.visit("/jobs/{job.id}?tab=plan")
    expect desk.texts(css(".kept"))
      == ["This step can't be removed while it has an unanswered report."]
  })
}
