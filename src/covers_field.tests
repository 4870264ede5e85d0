// What's typed in Covers up only counts once a step has been picked from its list.
import test_tabs { css, role }
import server/scenarios
import ./main { play }
import ./job_sheet
import ./record
import ./sheet { bolts }
import ./workshop { flooring, mirrors, step_of, workshop }

with scenarios, test_tabs

const pick_or_clear = "Pick a step from the list, or clear this text."

test "a step isn't added while Covers up has text that wasn't picked" {
  play(() => {
    shop = workshop()
    id = shop.start_mirrors()
    desk = shop.mia.open_tab("/jobs/{id}?tab=plan")
    desk.type("Step", "Carpet")
    desk.type("Covers up", "Floor")
    if each(true, false) {
      desk.click("Add step")
    } else {
      desk.press("tab")
      desk.press("enter")
    }

    expect shop.stages(id).size == 4
    expect (desk.value("Step"), desk.value("Covers up")) == ("Carpet", "Floor")
    expect desk.texts(css(".field .field-error")) == [pick_or_clear]

    desk.click("Covers up")
    desk.click(role(:option, "2. Floor"))
    desk.click("Add step")
    carpet = step_of(shop.abe, id, 5)
    expect (carpet.plan.title, carpet.plan.covers, carpet.stage) == ("Carpet", [flooring], :held)
    expect (desk.value("Step"), desk.value("Covers up")) == ("", "")
    expect desk.count(css(".chip, .field-error")) == 0

    desk.type("Step", "Wash")
    desk.type("Covers up", "  ")
    desk.click("Add step")
    expect step_of(shop.abe, id, 6).plan.covers.is_empty()
    expect (desk.value("Step"), desk.value("Covers up")) == ("", "")
  })
}

test "an edit isn't saved while Covers up has text that wasn't picked" {
  play(() => {
    shop = workshop()
    id = shop.start_mirrors()
    desk = shop.mia.open_tab("/jobs/{id}?tab=plan")
    field = css("#edited-step-covers")
    desk.click("Edit Mirrors")
    desk.type(field, "Bolts")
    desk.press("enter")
    desk.type(field, "Floor, Labels")
    desk.press("enter")
    expect shop.mia.send(Server.record.of_job(id)).is_empty()
    desk.click("Save")
    expect shop.mia.send(Server.record.of_job(id)).is_empty()
    expect desk.texts(css("dialog .chip")) == ["1. Bolts ×"]
      and desk.value(field) == "Floor, Labels"
    expect desk.texts(css("dialog .field .field-error")) == [pick_or_clear]

    desk.type(field, "")
    desk.click("Save")
    expect step_of(shop.abe, id, mirrors).plan.covers == [bolts]
  })
}
