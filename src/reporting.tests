import ./report { Answer, Remedy, Repair }
import ./sheet {
  Refusal, Sheet, approved, bolts, decal, done, floor, mark_by, plywood, reported, sent_back, vinyl,
  wiring,
}
import ./step { Plan }

fn held_ids(sheet: Sheet) -> List<Int> {
  positions = List.filled_by(sheet.steps.size, i => i).filter(i => sheet.is_on_hold(i))
  positions.map(i => sheet.steps[i].id)
}

test "a report holds its step and every layer over it, and changes none of them" {
  sheet = each(floor(), done(approved(floor(), [bolts, wiring, plywood]), vinyl))
  expect held_ids(sheet).is_empty()
  expect held_ids(reported(sheet, wiring)) == [wiring, plywood, vinyl]
  expect held_ids(reported(reported(sheet, vinyl), decal)) == [vinyl, decal]
  expect reported(sheet, wiring).steps == sheet.steps
}

test "a held step can't be marked done or approved, even with approved layers between" {
  inspected = approved(floor(), [bolts, wiring, plywood])
  id = each(bolts, plywood, vinyl)
  expect done(reported(inspected, id), vinyl) fails Refusal.on_hold
  expect reported(done(inspected, vinyl), id).approve(3, mark_by("mia")) fails Refusal.on_hold
  expect approved(reported(inspected, id), [decal]).steps[4].is_approved()
}

test "taking back, rework and planning go on as before, and lift no report" {
  sheet = reported(done(floor(), bolts), bolts)
  changed = each(
    sheet.take_back(0),
    sent_back(sheet, bolts),
    sheet.add(Plan { title: "Trim" }),
    sheet.revise(2, Plan { title: "Deck" }),
    sheet.move(4, bolts),
    sheet.remove(2),
  )

  expect changed.unanswered == sheet.unanswered and changed.next_report == 2
}

test "the hold follows the plan as it stands" {
  sheet = reported(floor(), bolts)
  expect held_ids(sheet.revise(2, Plan { title: "Plywood", covers: [wiring] })) == [bolts]
  expect held_ids(sheet.revise(4, Plan { title: "Decal", covers: [vinyl] }))
    == [bolts, plywood, vinyl, decal]
  expect held_ids(sheet.remove(2)) == [bolts, vinyl]
}

test "a step with an unanswered report can't be removed" {
  expect reported(floor(), decal).remove(4) fails Refusal.reported
}

test "a sheet has up to 20 unanswered reports" {
  var sheet = floor()
  for _ in 0..20 { sheet = reported(sheet, bolts) }
  expect sheet.unanswered.map(report => report.number) == List.filled_by(20, i => i + 1)
  expect reported(sheet, each(bolts, decal)) fails Refusal.too_many_reports
}

// ## Answers

const weld = Remedy.repair_first(Repair { title: "Weld", instructions: "16 gauge" })

fn answered(sheet: Sheet, id: Int, number: Int, remedy: Remedy) -> Sheet {
  sheet.answer(sheet.position_of(id), number, Answer { remedy, reason: "Loose" })
}

test "an answer lifts only its own report, whose number isn't used again" {
  twice = reported(reported(floor(), plywood), plywood)
  once = answered(twice, plywood, 1, each(:go_ahead, weld))
  expect once.unanswered == twice.unanswered[1..] and held_ids(once) == [plywood, vinyl]
  lifted = answered(once, plywood, 2, :go_ahead)
  expect held_ids(lifted).is_empty() and lifted.steps == once.steps
  expect reported(lifted, bolts).unanswered.map(report => report.number) == [3]
}

test "a report is found only on its own step, and only until it's answered" {
  sheet = reported(floor(), plywood)
  expect sheet.report_on(2, 1) == sheet.unanswered[0]
  expect sheet.report_on(3, 1) fails Refusal.answered
  expect answered(sheet, plywood, 1, :go_ahead).report_on(2, 1) fails Refusal.answered
}

test "Rework is the usual rework, of a step that's done or approved" {
  sheet = each(done(floor(), bolts), done(approved(floor(), [bolts, wiring]), plywood))
  expect answered(reported(sheet, bolts), bolts, 1, :rework).steps == sent_back(sheet, bolts).steps
  expect answered(reported(floor(), bolts), bolts, 1, :rework) fails Refusal.still_open
}

test "Repair first puts a new step directly beneath one that's open" {
  repaired = answered(reported(floor(), plywood), plywood, 1, weld)
  expect repaired.steps.map(step => step.id) == [bolts, wiring, 6, plywood, vinyl, decal]
  expect repaired.steps[2].plan == Plan { title: "Weld", instructions: "16 gauge" }
  expect repaired.steps[3].plan.covers == [bolts, wiring, 6] and repaired.steps[3].revision == 2
  worked_on = each(done(floor(), bolts), approved(floor(), [bolts]))
  expect answered(reported(worked_on, bolts), bolts, 1, weld) fails Refusal.too_late_to_repair
}
