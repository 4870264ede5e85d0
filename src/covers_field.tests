// What's typed in Covers up only counts once a step has been picked from its list.
import random
import test_tabs { BrowserTab, css, role }
import server/scenarios { wait }
import ./main { play }
import ./job_sheet
import ./workshop { record_of, step_of, workshop }

with scenarios, test_tabs

const pick_or_clear = "Pick a step from the list, or clear this text."

test "a step isn't added while Covers up has text that wasn't picked" {
  play(() => {
    shop = workshop()
    job = shop.start_mirrors()
    desk = shop.mia.open_tab("/jobs/{job.id}?tab=plan")
    desk.type("Step", "Carpet")
    desk.type("Covers up", "Floor")
    if each(true, false) {
      desk.click("Add step")
    } else {
      desk.press("tab")
      desk.press("enter")
    }

    expect shop.stages(job.id).size == 4
    expect (desk.value("Step"), desk.value("Covers up")) == ("Carpet", "Floor")
    expect desk.texts(css(".field .field-error")) == [pick_or_clear]

    desk.click("Covers up")
    desk.click(role(:option, "2. Floor"))
    desk.click("Add step")
    carpet = step_of(shop.abe, shop.step_titled(job.id, "Carpet"))
    expect (carpet.plan.title, carpet.plan.covers, carpet.stage)
      == ("Carpet", [job.floor.id], :held)
    expect (desk.value("Step"), desk.value("Covers up")) == ("", "")
    expect desk.count(css(".chip, .field-error")) == 0

    desk.type("Step", "Wash")
    desk.type("Covers up", "  ")
    desk.click("Add step")
    expect step_of(shop.abe, shop.step_titled(job.id, "Wash")).plan.covers.is_empty()
    expect (desk.value("Step"), desk.value("Covers up")) == ("", "")
  })
}

test "an edit isn't saved while Covers up has text that wasn't picked" {
  play(() => {
    shop = workshop()
    job = shop.start_mirrors()
    desk = shop.mia.open_tab("/jobs/{job.id}?tab=plan")
    field = css("#edited-step-covers")
    desk.click("Edit Mirrors")
    desk.type(field, "Bolts")
    desk.press("enter")
    desk.type(field, "Floor, Labels")
    desk.press("enter")
    expect record_of(shop.mia, job.id).is_empty()
    desk.click("Save")
    expect record_of(shop.mia, job.id).is_empty()
    expect desk.texts(css("dialog .chip")) == ["1. Bolts ×"]
      and desk.value(field) == "Floor, Labels"
    expect desk.texts(css("dialog .field .field-error")) == [pick_or_clear]

    desk.type(field, "")
    desk.click("Save")
    expect step_of(shop.abe, job.mirrors).plan.covers == [job.bolts.id]
  })
}

fn fumble(desk: BrowserTab, field: Str, choice: Size) {
  texts = ["Bolts", "2. Floor", " lab", "Bolts, Floor", "Mirrors", " ", ""]
  match choice {
    0..=6 => desk.type(field, texts[choice])
    7..=9 => desk.press_in(field, "enter")
    10 => desk.press_in(field, "escape")
    11 => desk.press_in(field, "backspace")
    12 => desk.press_in(field, "tab")
    else => desk.reload()
  }
}

// This runs in Chromium, so it takes a few seeds in place of a generated parameter.
test "either form saves just what Covers up shows, or else nothing" {
  set_time_limit(5m)
  play(() => {
    var rng = random.new(each(1, 2, 3, 4, 5))
    shop = workshop()
    (job, is_new) = (shop.start_mirrors(), each(true, false))
    desk = shop.mia.open_tab("/jobs/{job.id}?tab=plan")
    (form, prefix) = if is_new { ("form.card", "#new-step") } else { ("dialog", "#edited-step") }
    (title, field) = (css("{prefix}-title"), css("{prefix}-covers"))
    for turn in 0..16 {
      if desk.count(field) == 0 { desk.click(css(".plan li:nth-child(4) [aria-label^=Edit]")) }
      desk.type(title, "Try {turn}")
      (typed, chips) = (desk.value(field), desk.texts(css("{form} .chip")))
      is_saving = rng.below(3) == 0
      if is_saving {
        desk.click(css("{form} .primary"))
      } else {
        fumble(desk, field, rng.below(14))
      }

      wait(1s)

      steps = shop.mia.send(Server.job_sheet.get(job.id)).steps
      if steps.first_where(it => it.plan.title == "Try {turn}") is some(saved) {
        expect typed.is_blank()
        expect saved.covers.map(number => "{number}. {steps[number - 1].plan.title} ×")
          == chips.sorted()
        expect not is_new or desk.value(field) == ""
      } else if is_saving {
        expect not typed.is_blank() and desk.texts(css("{form} .field-error")) == [pick_or_clear]
        expect (desk.value(title), desk.value(field)) == ("Try {turn}", typed)
        expect desk.texts(css("{form} .chip")) == chips
      }
    }
  })
}
