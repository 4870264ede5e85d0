import ./sheet { Refusal, Sheet, approved, bolts, decal, done, floor, plywood, vinyl, wiring }
import ./step { Plan }

fn ids(sheet: Sheet) -> List<Int> { sheet.steps.map(step => step.id) }
fn covering(covers: List<Int>) -> Plan { Plan { title: "Trim", covers } }

test "a new step goes last, and covers only steps that exist" {
  longer = floor().add(covering([vinyl, bolts, vinyl]))
  expect ids(longer) == [1, 2, 3, 4, 5, 6] and longer.steps[5].plan.covers == [bolts, vinyl]
  expect floor().add(covering([each(0, 6, 7)])) fails Refusal.not_earlier
}

test "a removed step's id isn't used again" {
  expect ids(floor().remove(4).add(covering([]))) == [1, 2, 3, 4, 6]
}

test "a sheet has up to 100 steps" {
  var long = Sheet()
  for _ in 0..100 { long = long.add(covering([])) }
  expect long.add(covering([])) fails Refusal.too_many_steps
}

test "a step can't be made to cover itself or a later step" {
  expect floor().revise(2, covering([each(plywood, vinyl, decal)])) fails Refusal.not_earlier
  expect floor().revise(2, covering([wiring])).steps[2].plan == covering([wiring])
}

test "a new plan makes a new version of the step, and the same plan doesn't" {
  expect floor().revise(0, covering([])).steps[0].version() != floor().steps[0].version()
  expect floor().revise(0, floor().steps[0].plan) == floor()
}

test "nor does the same plan once the steps beneath have changed places" {
  swapped = floor().move(1, bolts)
  plan = swapped.steps[2].plan
  expect swapped.revise(2, Plan { ..plan, covers: each([bolts, wiring], [wiring, bolts]) })
    == swapped
  changed = each(
    Plan { ..plan, title: "Deck" },
    Plan { ..plan, instructions: "Glue it." },
    Plan { ..plan, covers: [bolts] },
  )
  expect swapped.revise(2, changed).steps[2].revision == 2
  expect swapped.revise(4, Plan { title: "Decal", covers: [bolts] }).steps[4].revision == 2
}

test "a step that's done or approved can't be changed or removed" {
  worked_on = each(done(floor(), bolts), approved(floor(), [bolts]))
  expect worked_on.revise(0, covering([])) fails Refusal.plan_is_fixed
  expect worked_on.remove(0) fails Refusal.plan_is_fixed
}

test "without the plywood, the vinyl still waits for the bolts and the wiring" {
  shorter = floor().remove(2)
  expect ids(shorter) == [bolts, wiring, vinyl, decal]
  expect shorter.steps[2].plan.covers == [bolts, wiring]
  expect done(shorter, vinyl) fails Refusal.held_back("Bolts")
}

test "a step moves anywhere that keeps it after what it covers" {
  expect ids(floor().move(4, bolts)) == [decal, bolts, wiring, plywood, vinyl]
  expect ids(floor().move(0, plywood)) == [wiring, bolts, plywood, vinyl, decal]
  expect ids(floor().move(3, none)) == [bolts, wiring, plywood, decal, vinyl]
  expect floor().move(1, wiring) == floor()
  expect floor().move(2, wiring) fails Refusal.out_of_order("Plywood", "Wiring")
  expect floor().move(0, none) fails Refusal.out_of_order("Plywood", "Bolts")
}
