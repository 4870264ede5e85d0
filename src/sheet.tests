import ./step { Plan, Title }

// The ids of the steps in `floor`.
pub const bolts = 1
pub const wiring = 2
pub const plywood = 3
pub const vinyl = 4
pub const decal = 5

// Vinyl lies on plywood, which hides the bolts and the wiring. The decal has nothing to do with
// them.
pub fn floor() -> Sheet {
  steps: List<Step> = [
    planned(bolts, "Bolts", []),
    planned(wiring, "Wiring", []),
    planned(plywood, "Plywood", [bolts, wiring]),
    planned(vinyl, "Vinyl", [plywood]),
    planned(decal, "Decal", []),
  ]

  Sheet { steps, next_id: 6 }
}

fn planned(id: Int, title: Title, covers: List<Int>) -> Step {
  Step { id, plan: Plan { title, covers } }
}

pub fn mark_by(name: Str) -> Mark { Mark { by: name, at: Moment.epoch() } }

pub fn done(sheet: Sheet, id: Int) -> Sheet {
  sheet.mark_done(sheet.position_of(id), mark_by("abe"))
}

pub fn approved(sheet: Sheet, ids: [Int]) -> Sheet {
  var latest = copy sheet
  for id in ids {
    latest = done(latest, id).approve(latest.position_of(id), mark_by("mia"))
  }

  latest
}

pub fn sent_back(sheet: Sheet, id: Int) -> Sheet { sheet.reopen(sheet.position_of(id), "Loose") }

pub fn reported(sheet: Sheet, id: Int) -> Sheet {
  sheet.report(sheet.position_of(id), "Rust", has_photo: false, by: "abe", at: Moment.epoch())
}

fn open_ids(sheet: Sheet) -> List<Int> { sheet.steps.filter(it => it.is_open()).map(it => it.id) }

test "a covering step waits until all that's beneath it is approved, and not just done" {
  expect done(floor(), plywood) fails Refusal.held_back("Bolts")
  half_inspected = done(approved(floor(), [bolts]), wiring)
  expect done(half_inspected, plywood) fails Refusal.held_back("Wiring")

  inspected = approved(floor(), [bolts, wiring])
  expect done(inspected, vinyl) fails Refusal.held_back("Plywood")
  expect open_ids(done(inspected, plywood)) == [vinyl, decal]
}

test "only finished work is approved, and never by whoever did it" {
  expect floor().approve(0, mark_by("mia")) fails Refusal.not_waiting
  expect done(floor(), bolts).approve(0, mark_by("abe")) fails Refusal.own_work
  expect approved(floor(), [bolts]).approve(0, mark_by("mia")) fails Refusal.not_waiting
}

test "a step can be taken back until it's approved" {
  expect done(floor(), bolts).take_back(0).steps[0].is_open()
  expect approved(floor(), [bolts]).take_back(0) fails Refusal.not_waiting
}

test "reopening a step reopens every layer over it, and nothing else" {
  reopened = sent_back(done(approved(floor(), [bolts, wiring, plywood, decal]), vinyl), bolts)
  expect open_ids(reopened) == [bolts, plywood, vinyl]
  expect reopened.steps.map(it => it.attempt) == [2, 1, 2, 2, 1]
  expect reopened.steps.map(it => it.setback)
    == [some(:sent_back("Loose")), none, some(:uncovered), some(:uncovered), none]
}

test "the reason for rework stays until the step is approved" {
  reopened = sent_back(done(floor(), bolts), bolts)
  expect reopened.steps[2].setback is none  // The plywood was never laid.
  expect done(reopened, bolts).steps[0].setback == some(:sent_back("Loose"))
  expect approved(reopened, [bolts]).steps[0].setback is none
}

test "a step that's done again isn't the one that was seen before the rework" {
  first_try = done(floor(), bolts)
  second_try = done(sent_back(first_try, bolts), bolts)
  expect second_try.position_as_seen(first_try.steps[0].version()) fails Refusal.out_of_date
  expect second_try.position_as_seen(second_try.steps[0].version()) == 0
}

test "a sheet can't hide unapproved work, or have a step that waits on itself" {
  var steps = floor().steps
  steps[2].progress = :done(mark_by("abe"))
  expect not hides_only_approved_work(steps)
  steps[0].plan.covers.push(each(bolts, vinyl))
  expect not covers_only_earlier(steps, 6)
}
