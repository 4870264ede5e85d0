import ./sheet { approved, bolts, decal, done, floor, plywood, reported, sent_back, vinyl, wiring }
import ./step { Plan }

fn stages(sheet: Sheet) -> List<Stage> { List.filled_by(sheet.steps.size, i => stage(sheet, i)) }

test "other work goes ahead while a step waits to be inspected" {
  expect stages(floor()) == [:ready, :ready, :held, :held, :ready]
  waiting = done(approved(floor(), [wiring]), bolts)
  expect stages(waiting) == [:to_inspect, :approved, :held, :held, :ready]
  expect tally(waiting) == Tally { approved: 1, to_inspect: 1, ready: 1, held: 2 }
  expect stages(approved(floor(), [bolts, wiring])) == [:approved, :approved, :ready, :held, :ready]
}

test "a step that's reached by two paths is counted once" {
  with_trim = floor().add(Plan { title: "Trim", covers: [bolts, vinyl] })
  expect positions_over(with_trim, 0) == [2, 3, 5] and positions_over(with_trim, 4).is_empty()
}

test "an approval frees only the steps that wait for nothing else" {
  expect freed_by(floor(), floor().steps[0]) == 0
  half_inspected = approved(floor(), [wiring])
  expect freed_by(half_inspected, half_inspected.steps[0]) == 1
}

test "a job is finished while it has steps and all of them are approved" {
  finished = approved(floor(), [bolts, wiring, plywood, vinyl, decal])
  expect is_finished(finished)
  expect not is_finished(each(Sheet(), floor(), sent_back(finished, decal)))
}

test "a report keeps its step, and every layer over it, from going ahead" {
  inspected = approved(floor(), [bolts, wiring, plywood])
  expect stages(reported(inspected, wiring)) == [:approved, :approved, :approved, :held, :ready]
  expect stages(reported(inspected, decal)) == [:approved, :approved, :approved, :ready, :held]
  expect stages(reported(done(floor(), bolts), bolts))
    == [:to_inspect, :ready, :held, :held, :ready]
}

test "an approval doesn't free a step that a report holds" {
  waiting = done(approved(floor(), [wiring]), bolts)
  expect freed_by(reported(waiting, each(bolts, wiring, plywood)), waiting.steps[0]) == 0
  expect freed_by(reported(waiting, each(vinyl, decal)), waiting.steps[0]) == 1
}

fn held_up(sheet: Sheet, id: Int) -> List<Int> {
  with_report = reported(sheet, id)
  positions_held_up(with_report, with_report.unanswered[0])
}

test "a report holds up the steps that it holds and that aren't approved, counting its own" {
  expect held_up(each(floor(), done(floor(), bolts)), bolts) == [0, 2, 3]
  expect held_up(done(approved(floor(), [bolts, wiring, plywood]), vinyl), bolts) == [3]
  expect held_up(approved(floor(), [decal]), decal).is_empty()
}

test "a job isn't finished while a report is unanswered" {
  expect not is_finished(reported(approved(floor(), [bolts, wiring, plywood, vinyl, decal]), decal))
}
