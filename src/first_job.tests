// The example in README.md, press by press. Change the two together.
import test_tabs { becomes_true, css, open_tab, role }
import server/scenarios
import ./account { join_by_form, sign_in_by_form }
import ./main { play }
import ./workshop { titles_under }

test "a new workshop gets from its first sign-in to laying the floor" with scenarios, test_tabs {
  play(() => {
    (desk, bay) = (open_tab("/"), open_tab("/", browser: "private window"))
    sign_in_by_form(desk, "admin", "a-password")
    join_by_form(bay, "abe")

    desk.click("New job")
    desk.type("Job", "New floor")
    desk.type("Van", "Sienna")
    desk.type("Apprentice", "abe (abe@example.com)")
    desk.click("Start job")
    desk.type("Step", "Bolts")
    desk.click("Add step")
    desk.type("Step", "Floor")
    desk.click("Covers up")
    desk.click(role(:option, "1. Bolts"))
    desk.click("Add step")

    expect becomes_true(5s, () => bay.is_visible("Don't start yet: 1 step"))
    expect titles_under(bay, "Go ahead") == ["Bolts"]
    bay.click("Mark Bolts done")
    expect bay.is_visible("Nothing can go ahead until Admin has inspected your work.")

    desk.click("Inspections")
    expect desk.texts(css(".holding-up")) == ["Holds up 1 step"]
    desk.click("Inspect Bolts")
    desk.click("Approve")
    expect becomes_true(5s, () => titles_under(bay, "Go ahead") == ["Floor"])
    expect bay.is_visible("Mark Floor done")
  })
}
