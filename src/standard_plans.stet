// Steps for common repairs, which a mentor can start from and then edit. They give no torques or
// ratings, since those have to come from the maker of the part.
import ./step { Note, Plan, Step, Title }

pub type StandardPlan = floor | ramp | lift

pub fn steps(plan: StandardPlan) -> List<Step> {
  match plan {
    :floor => floor()
    :ramp => ramp()
    :lift => lift()
  }
}

fn floor() -> List<Step> {
  [
    step(1, "Treat the floor pan", [], "Clean to bright metal and prime. Report any rust holes."),
    step(
      2,
      "Bolt down the tie-down track",
      [],
      "Use the maker's bolts, backing plates and torque.",
    ),
    step(3, "Run the ramp wiring", [], "Put it in conduit, with a grommet at every metal edge."),
    step(4, "Fit the shoulder belt anchor", [], "Bolt it to the pillar, at the maker's torque."),
    step(5, "Seal the underbody", [2], "Seal round every bolt and backing plate."),
    step(6, "Lay the subfloor", [1, 2, 3], "Keep every screw clear of the wiring and fuel lines."),
    step(7, "Refit the side panel", [3, 4], "Check that the belt runs freely afterward."),
    step(8, "Glue the non-slip flooring", [6], "Leave no ridge that could catch a caster."),
    step(9, "Fit the edge trim", [8], "It has to sit flush where the ramp meets the floor."),
    step(10, "Replace the warning labels", [], "Put them where the passenger can read them."),
  ]
}

fn ramp() -> List<Step> {
  [
    step(
      1,
      "Mount the ramp motor",
      [],
      "Disconnect the battery first. Mark each bolt once it's tight.",
    ),
    step(
      2,
      "Wire the motor and its fuse",
      [],
      "Use the maker's wire and fuse, close to the battery.",
    ),
    step(3, "Set the limit switches", [], "The ramp has to stop by itself at both ends."),
    step(4, "Check the manual release", [], "It has to work with the power off."),
    step(5, "Refit the motor cover", [1, 2, 3], "Check that no wire is pinched."),
    step(6, "Refit the carpet and trim", [5], "Keep the manual release within reach."),
  ]
}

fn lift() -> List<Step> {
  [
    step(1, "Bolt down the lift base", [], "Use the maker's brackets, bolts and torque."),
    step(
      2,
      "Run the power cable",
      [],
      "Keep it clear of the exhaust, and protect it with a breaker.",
    ),
    step(3, "Wire the interlock", [], "The van mustn't move while the lift is out."),
    step(4, "Undercoat the brackets", [1, 2], "Coat all bare metal."),
    step(5, "Refit the dash panel", [3], "Tie the wiring back from the pedals and the column."),
    step(6, "Fit the base cover", [1, 2], "Check that the platform clears it."),
  ]
}

fn step(id: Int, title: Title, covers: List<Int>, instructions: Note) -> Step {
  Step { id, plan: Plan { title, instructions, covers } }
}
