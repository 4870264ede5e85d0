// Work is never marked done without the note that the apprentice has typed for it on that device.
import test_tabs { css }
import server/scenarios { wait }
import ./main { play }
import ./sheet { bolts }
import ./workshop { step_of, workshop }

with scenarios, test_tabs

const note_field = "Note for your mentor"

test "a row's Mark done opens the panel if the step has an unsent note" {
  play(() => {
    shop = workshop()
    id = shop.start_mirrors()
    screens: List<Text> = ["/", "/jobs/{id}"]
    bay = shop.abe.open_tab(screens[each(0, 1)])
    bay.click(css(".step-title", text: "Bolts"))
    bay.type(note_field, "One bolt is stripped")
    bay.click("Close")
    bay.reload()
    bay.visit(screens[each(0, 1)])
    bay.click("Mark Labels done")
    wait(1s)
    bay.click("Mark Bolts done")
    expect shop.stages(id) == [:ready, :held, :to_inspect, :ready]
    expect bay.value(note_field) == "One bolt is stripped"

    wait(1s)
    bay.click("Mark done")
    desk = shop.mia.open_tab("/jobs/{id}?step={bolts}")
    expect desk.texts(css("dialog .callout")) == ["One bolt is stripped"]
  })
}

test "a row's Mark done takes one press once the note has been emptied or discarded" {
  play(() => {
    shop = workshop()
    id = shop.start_mirrors()
    bay = shop.abe.open_tab("/jobs/{id}?step={bolts}")
    bay.type(note_field, "One bolt is stripped")
    if each(false, true) { bay.reload() }
    is_emptied = each(true, false)
    if is_emptied { bay.type(note_field, "") }
    bay.click("Close")
    if not is_emptied { bay.click("Discard") }
    wait(1s)
    bay.click("Mark Bolts done")
    expect step_of(shop.mia, id, bolts).mark?.note == ""
  })
}
