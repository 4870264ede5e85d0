// What someone types in a panel or a dialog isn't lost by a slip of the finger.
import test_tabs { BrowserTab, css }
import server/scenarios { wait }
import ./main { play }
import ./workshop { panel_of, record_of, rework, workshop }

with scenarios, test_tabs

test "the mentor's note is still there after a look at the form for rework" {
  play(() => {
    shop = workshop()
    job = shop.start_floor()
    shop.mark_done(job.bolts)
    desk = shop.mia.open_tab(panel_of(job.bolts))
    desk.type("Note for the record", "Checked all six.")
    desk.click("Ask for rework…")
    desk.click("Cancel")
    expect desk.value("Note for the record") == "Checked all six."
  })
}

test "the apprentice's note is still there if the panel is closed and opened again" {
  play(() => {
    shop = workshop()
    bay = shop.abe.open_tab("/jobs/{shop.start_floor().id}")
    bay.click("Bolts")
    bay.type("Note for your mentor", "Torqued to 40.")
    bay.press("escape")
    bay.click("Bolts")
    expect bay.value("Note for your mentor") == "Torqued to 40."
  })
}

table Form | label: Str             | button: Str {
  done     | "Note for your mentor" | "Mark done"
  approve  | "Note for the record"  | "Approve"
  rework   | "What needs redoing?"  | "Send back"
}

type Interruption = escape | close | reload | other_screen

fn open(tab: BrowserTab, form: Form, title: Str) {
  tab.click(css(".step-title", text: title))
  if form is :rework and tab.is_visible("Ask for rework…") { tab.click("Ask for rework…") }
}

test "each form's text outlasts any interruption, stays with its step, and goes once it's saved" {
  set_time_limit(2m)
  play(() => {
    (shop, form) = (workshop(), Form.all[each(0..Form.all.size)])
    job = shop.start_floor()
    if form is not :done {
      for step in [job.bolts, job.wiring] { shop.mark_done(step) }
    }

    tab = (if form is :done { copy shop.abe } else { copy shop.mia }).open_tab("/")
    open(tab, form, "Bolts")
    tab.type(form.label, "All six.")
    match Interruption.all[each(0..Interruption.all.size)] {
      :escape => tab.press("escape")
      :close => tab.click("Close")
      :reload => {
        tab.reload()
        tab.click("Close")
      }
      :other_screen => tab.visit("/jobs/{job.id}")
    }

    open(tab, form, "Wiring")
    expect tab.value(form.label) == ""
    tab.click("Close")
    open(tab, form, "Bolts")
    expect tab.value(form.label) == "All six."
    tab.click(form.button)
    expect record_of(shop.abe, job.id).last()?.change is some(:step(it))
      and (it.step_id, it.note) == (job.bolts.id, "All six.")

    // The same form comes round again for the next attempt.
    if form is not :rework { shop.send_back(job.bolts) }
    if form is not :done { shop.mark_done(job.bolts) }
    wait(5s)
    open(tab, form, "Bolts")
    expect tab.value(form.label) == ""
  })
}

test "an edit of a step or a job outlasts closing its dialog, and goes if it's canceled" {
  play(() => {
    shop = workshop()
    desk = shop.mia.open_tab("/jobs/{shop.start_floor().id}?tab=plan")
    is_of_step = each(true, false)
    field = css("dialog textarea")
    open_editor(desk, is_of_step)
    desk.type(field, "Grade 8.")
    desk.press("escape")
    open_editor(desk, is_of_step)
    expect desk.value(field) == "Grade 8."
    desk.click("Cancel")
    open_editor(desk, is_of_step)
    expect desk.value(field) == ""
  })
}

fn open_editor(tab: BrowserTab, is_of_step: Bool) {
  if is_of_step { return tab.click("Edit Bolts") }
  tab.click("Manage job")
  tab.click("Edit details")
}
