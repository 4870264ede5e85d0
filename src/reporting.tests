import ./sheet {
  Refusal, Sheet, approved, bolts, decal, done, floor, mark_by, plywood, reported, sent_back, vinyl,
  wiring,
}
import ./step { Plan }

fn held_ids(sheet: Sheet) -> List<Int> {
  positions = List.filled_by(sheet.steps.size, i => i).filter(i => sheet.is_on_hold(i))
  positions.map(i => sheet.steps[i].id)
}

test "a report holds its step and every layer over it, and changes none of them" {
  sheet = each(floor(), done(approved(floor(), [bolts, wiring, plywood]), vinyl))
  expect held_ids(sheet).is_empty()
  expect held_ids(reported(sheet, wiring)) == [wiring, plywood, vinyl]
  expect held_ids(reported(reported(sheet, vinyl), decal)) == [vinyl, decal]
  expect reported(sheet, wiring).steps == sheet.steps
}

test "a held step can't be marked done or approved, even with approved layers between" {
  inspected = approved(floor(), [bolts, wiring, plywood])
  id = each(bolts, plywood, vinyl)
  expect done(reported(inspected, id), vinyl) fails Refusal.on_hold
  expect reported(done(inspected, vinyl), id).approve(3, mark_by("mia")) fails Refusal.on_hold
  expect approved(reported(inspected, id), [decal]).steps[4].is_approved()
}

test "taking back, rework and planning go on as before, and lift no report" {
  sheet = reported(done(floor(), bolts), bolts)
  changed = each(
    sheet.take_back(0),
    sent_back(sheet, bolts),
    sheet.add(Plan { title: "Trim" }),
    sheet.revise(2, Plan { title: "Deck" }),
    sheet.move(4, bolts),
    sheet.remove(2),
  )

  expect changed.unanswered == sheet.unanswered and changed.next_report == 2
}

test "the hold follows the plan as it stands" {
  sheet = reported(floor(), bolts)
  expect held_ids(sheet.revise(2, Plan { title: "Plywood", covers: [wiring] })) == [bolts]
  expect held_ids(sheet.revise(4, Plan { title: "Decal", covers: [vinyl] }))
    == [bolts, plywood, vinyl, decal]
  expect held_ids(sheet.remove(2)) == [bolts, vinyl]
}

test "a step with an unanswered report can't be removed" {
  expect reported(floor(), decal).remove(4) fails Refusal.reported
}

test "a sheet has up to 20 unanswered reports" {
  var sheet = floor()
  for _ in 0..20 { sheet = reported(sheet, bolts) }
  expect sheet.unanswered.map(report => report.number) == List.filled_by(20, i => i + 1)
  expect reported(sheet, each(bolts, decal)) fails Refusal.too_many_reports
}
