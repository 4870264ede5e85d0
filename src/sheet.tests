import ./step { Plan, Title }

// The ids of the steps in `floor`.
pub const bolts = 1
pub const wiring = 2
pub const plywood = 3
pub const vinyl = 4
pub const decal = 5

// Vinyl lies on plywood, which hides the bolts and the wiring. The decal has nothing to do with
// them.
pub fn floor() -> Sheet {
  steps: List<Step> = [
    planned(bolts, "Bolts", []),
    planned(wiring, "Wiring", []),
    planned(plywood, "Plywood", [bolts, wiring]),
    planned(vinyl, "Vinyl", [plywood]),
    planned(decal, "Decal", []),
  ]

  Sheet { steps, next_id: 6 }
}

fn planned(id: Int, title: Title, covers: List<Int>) -> Step {
  Step { id, plan: Plan { title, covers } }
}

pub fn mark_by(name: Str) -> Mark { Mark { by: name, at: Moment.epoch() } }

pub fn done(sheet: Sheet, id: Int) -> Sheet {
  sheet.mark_done(sheet.position_of(id), mark_by("abe"))
}

pub fn approved(sheet: Sheet, ids: [Int]) -> Sheet {
  var latest = copy sheet
  for id in ids {
    latest = done(latest, id).approve(latest.position_of(id), mark_by("mia"))
  }

  latest
}

pub fn sent_back(sheet: Sheet, id: Int) -> Sheet { sheet.reopen(sheet.position_of(id), "Loose") }

pub fn undone(sheet: Sheet, id: Int, photo_ids: [Text] = []) -> Sheet {
  sheet.undo_approval(sheet.position_of(id), mark_by("abe"), photo_ids)
}

pub fn reported(sheet: Sheet, id: Int) -> Sheet {
  sheet.report(sheet.position_of(id), "Rust", has_photo: false, by: "abe", at: Moment.epoch())
}

fn open_ids(sheet: Sheet) -> List<Int> { sheet.steps.filter(it => it.is_open()).map(it => it.id) }

test "a covering step waits until all that's beneath it is approved, and not just done" {
  expect done(floor(), plywood) fails Refusal.held_back("Bolts")
  half_inspected = done(approved(floor(), [bolts]), wiring)
  expect done(half_inspected, plywood) fails Refusal.held_back("Wiring")

  inspected = approved(floor(), [bolts, wiring])
  expect done(inspected, vinyl) fails Refusal.held_back("Plywood")
  expect open_ids(done(inspected, plywood)) == [vinyl, decal]
}

test "only finished work is approved, and never by whoever did it" {
  expect floor().approve(0, mark_by("mia")) fails Refusal.not_waiting
  expect done(floor(), bolts).approve(0, mark_by("abe")) fails Refusal.own_work
  expect approved(floor(), [bolts]).approve(0, mark_by("mia")) fails Refusal.not_waiting
}

test "a step can be taken back until it's approved" {
  expect done(floor(), bolts).take_back(0).steps[0].is_open()
  expect approved(floor(), [bolts]).take_back(0) fails Refusal.not_waiting
}

test "reopening a step reopens every layer over it, and nothing else" {
  reopened = sent_back(done(approved(floor(), [bolts, wiring, plywood, decal]), vinyl), bolts)
  expect open_ids(reopened) == [bolts, plywood, vinyl]
  expect reopened.steps.map(it => it.attempt) == [2, 1, 2, 2, 1]
  expect reopened.steps.map(it => it.setback)
    == [some(:sent_back("Loose")), none, some(:uncovered), some(:uncovered), none]
}

test "the reason for rework stays until the step is approved" {
  reopened = sent_back(done(floor(), bolts), bolts)
  expect reopened.steps[2].setback is none  // The plywood was never laid.
  expect done(reopened, bolts).steps[0].setback == some(:sent_back("Loose"))
  expect approved(reopened, [bolts]).steps[0].setback is none
}

test "an approval can be undone by whoever gave it, for less than ten minutes" {
  (sheet, start) = (approved(floor(), [bolts]), Moment.epoch())
  expect sheet.time_to_undo(0, "mia", start) == 10m
  expect sheet.time_to_undo(0, "mia", start + 10m - 1ms) == 1ms
  expect sheet.time_to_undo(0, "mia", start + each(10m, 24h)) fails Refusal.too_late_to_undo
  expect sheet.time_to_undo(0, "max", start) fails Refusal.others_approval
  expect each(floor(), done(floor(), bolts))
    .time_to_undo(0, "mia", start) fails Refusal.not_approved
}

test "an undo leaves the step waiting, in the same attempt, and without its old reason" {
  redone = approved(sent_back(done(floor(), bolts), bolts), [bolts, wiring])
  step = undone(redone, bolts).steps[0]
  expect (step.progress, step.attempt, step.setback) == (:done(mark_by("abe")), 2, none)
  expect step.revision > redone.steps[0].revision
  expect undone(redone, bolts).steps[1..] == redone.steps[1..]
}

test "an approval isn't undone while the work is covered" {
  inspected = approved(floor(), [bolts, wiring])
  covered = each(done(inspected, plywood), approved(inspected, [plywood, vinyl]))
  expect undone(covered, bolts) fails Refusal.covered("Plywood")
  expect done(undone(sent_back(covered, plywood), bolts), plywood) fails Refusal.held_back("Bolts")
}

test "a step whose approval was undone can be removed only if that made no photo final" {
  inspected = approved(floor(), [decal])
  expect undone(inspected, decal).take_back(4).remove(4).steps.size == 4
  expect undone(inspected, decal, ["a"]).take_back(4).remove(4) fails Refusal.has_final_photos
}

test "a step that's done again isn't the one that was seen before the rework" {
  first_try = done(floor(), bolts)
  second_try = done(sent_back(first_try, bolts), bolts)
  expect second_try.position_as_seen(first_try.steps[0].version()) fails Refusal.out_of_date
  expect second_try.position_as_seen(second_try.steps[0].version()) == 0
}

test "a sheet can't hide unapproved work, or have a step that waits on itself" {
  var steps = floor().steps
  steps[2].progress = :done(mark_by("abe"))
  expect not hides_only_approved_work(steps)
  steps[0].plan.covers.push(each(bolts, vinyl))
  expect not covers_only_earlier(steps, 6)
}
