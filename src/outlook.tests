import ./sheet { approved, bolts, decal, done, floor, plywood, sent_back, vinyl, wiring }
import ./step { Plan }

fn stages(sheet: Sheet) -> List<Stage> { sheet.steps.map(step => stage(sheet, step)) }

test "other work goes ahead while a step waits to be inspected" {
  expect stages(floor()) == [:ready, :ready, :held, :held, :ready]
  waiting = done(approved(floor(), [wiring]), bolts)
  expect stages(waiting) == [:to_inspect, :approved, :held, :held, :ready]
  expect tally(waiting) == Tally { approved: 1, to_inspect: 1, ready: 1, held: 2 }
  expect stages(approved(floor(), [bolts, wiring])) == [:approved, :approved, :ready, :held, :ready]
}

test "a step that's reached by two paths is counted once" {
  with_trim = floor().add(Plan { title: "Trim", covers: [bolts, vinyl] })
  expect positions_over(with_trim, 0) == [2, 3, 5] and positions_over(with_trim, 4).is_empty()
}

test "an approval frees only the steps that wait for nothing else" {
  expect freed_by(floor(), floor().steps[0]) == 0
  half_inspected = approved(floor(), [wiring])
  expect freed_by(half_inspected, half_inspected.steps[0]) == 1
}

test "a job is finished while it has steps and all of them are approved" {
  finished = approved(floor(), [bolts, wiring, plywood, vinyl, decal])
  expect is_finished(finished)
  expect not is_finished(each(Sheet(), floor(), sent_back(finished, decal)))
}
