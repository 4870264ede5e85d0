// What someone types in a step's panel isn't lost by a slip of the finger.
import test_tabs
import server/scenarios
import ./main { play }
import ./sheet { bolts }
import ./workshop { workshop }

with scenarios, test_tabs

test "the mentor's note is still there after a look at the form for rework" {
  play(() => {
    shop = workshop()
    id = shop.start_floor()
    shop.mark_done(id, bolts)
    desk = shop.mia.open_tab("/jobs/{id}?step={bolts}")
    desk.type("Note for the record", "Checked all six.")
    desk.click("Ask for rework…")
    desk.click("Cancel")
    expect desk.value("Note for the record") == "Checked all six."
  })
}

test "the apprentice's note is still there if the panel is closed and opened again" {
  play(() => {
    shop = workshop()
    bay = shop.abe.open_tab("/jobs/{shop.start_floor()}")
    bay.click("Bolts")
    bay.type("Note for your mentor", "Torqued to 40.")
    bay.press("escape")
    bay.click("Bolts")
    expect bay.value("Note for your mentor") == "Torqued to 40."
  })
}
