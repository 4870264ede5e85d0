// Work is never marked done without the note that the apprentice has typed for it on that device.
import random
import test_tabs { BrowserTab, css }
import server/scenarios { wait }
import ./main { play }
import ./workshop { panel_of, step_of, workshop }

with scenarios, test_tabs

const note_field = "Note for your mentor"

test "a row's Mark done opens the panel if the step has an unsent note" {
  play(() => {
    shop = workshop()
    job = shop.start_mirrors()
    screens: List<Text> = ["/", "/jobs/{job.id}"]
    bay = shop.abe.open_tab(screens[each(0, 1)])
    bay.click(css(".step-title", text: "Bolts"))
    bay.type(note_field, "One bolt is stripped")
    bay.click("Close")
    bay.reload()
    bay.visit(screens[each(0, 1)])
    bay.click("Mark Labels done")
    wait(1s)
    bay.click("Mark Bolts done")
    expect shop.stages(job.id) == [:ready, :held, :to_inspect, :ready]
    expect bay.value(note_field) == "One bolt is stripped"

    wait(1s)
    bay.click("Mark done")
    desk = shop.mia.open_tab(panel_of(job.bolts))
    expect desk.texts(css("dialog .callout")) == ["One bolt is stripped"]
  })
}

test "a row's Mark done takes one press once the note has been emptied or discarded" {
  play(() => {
    shop = workshop()
    job = shop.start_mirrors()
    bay = shop.abe.open_tab(panel_of(job.bolts))
    bay.type(note_field, "One bolt is stripped")
    if each(false, true) { bay.reload() }
    is_emptied = each(true, false)
    if is_emptied { bay.type(note_field, "") }
    bay.click("Close")
    if not is_emptied { bay.click("Discard") }
    wait(1s)
    bay.click("Mark Bolts done")
    expect step_of(shop.mia, job.bolts).mark?.note == ""
  })
}

test "a note isn't left out by a device that can't store it" {
  play(() => {
    shop = workshop()
    job = shop.start_mirrors()
    bay = shop.abe.open_tab(panel_of(job.bolts))
    bay.set_storage_full(true)
    bay.type(note_field, "One bolt is stripped")
    bay.click("Close")
    wait(1s)
    bay.click("Mark Bolts done")
    expect shop.stages(job.id)[0] is :ready and bay.value(note_field) == "One bolt is stripped"
  })
}

fn press_if_offered(tab: BrowserTab, target: Str) -> Bool {
  is_offered = tab.count(target) > 0
  if is_offered { tab.click(target) }
  is_offered
}

fn shows(tab: BrowserTab, note: Str) -> Bool {
  tab.value(note_field) == note or tab.has_text(css("dialog form"), note)
}

// Abe has two tabs on one device. Each run is slow, so there are only a few seeds.
test "whichever Mark done is pressed, the work has the note that's on the device" {
  set_time_limit(5m)
  play(() => {
    var rng = random.new(u64(each(0..24)))
    shop = workshop()
    job = shop.start_mirrors()
    screens: List<Text> = ["/", "/jobs/{job.id}"]
    tabs = screens.map(address => shop.abe.open_tab(address))
    var note = ""
    for turn in 0..24 {
      tab = tabs[rng.below(2)]
      is_in_panel = tab.count(css("dialog")) > 0
      match rng.below(8) {
        0..=2 => {
          if not is_in_panel { tab.click(css(".step-title", text: "Bolts")) }
          _ = press_if_offered(tab, css("dialog button", text: "Continue here"))
          note = if rng.below(4) > 0 { "Note {turn}" } else { " ".repeat(rng.below(2)) }
          tab.type(note_field, note)
          if rng.below(2) == 0 { tab.click("Close") }
        }
        3 => if rng.below(2) == 0 { tab.reload() } else { tab.visit(screens[rng.below(2)]) }
        4 => if is_in_panel and press_if_offered(tab, css("dialog button", text: "Discard")) {
          if not shows(tab, note) { note = "" }  // It may have been an old draft of spaces.
        }
        else => {
          is_at_hand = note.is_blank() or (is_in_panel and tab.value(note_field) == note)
          tab.click(if is_in_panel { "Mark done" } else { "Mark Bolts done" })
          mark = step_of(shop.mia, job.bolts).mark
          expect (mark is not none) == is_at_hand
          if mark is some(work) {
            expect work.note.trim() == note.trim()
            note = ""
            if rng.below(2) == 0 { shop.send_back(job.bolts) } else { shop.take_back(job.bolts) }

            for each_tab in tabs { each_tab.reload() }
          } else {
            expect shows(tab, note)
          }
        }
      }

      wait(2s)
    }
  })
}
