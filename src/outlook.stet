// What can go ahead on a sheet, and what's holding the rest up.
import fields
import ./sheet { Sheet, lies_over }
import ./step { Step }

pub type Stage = ready | held | to_inspect | approved

// A step is ready just when `Sheet.mark_done` would accept it.
pub fn stage(sheet: Sheet, step: Step) -> Stage {
  claim (result is :ready)
    == (step.is_open() and every below in sheet.steps {
      if step.covers(below) { below.is_approved() }
    })

  claim (result is :to_inspect) == (step.progress is :done(_))
  claim (result is :approved) == step.is_approved()

  match step.progress {
    :open => if sheet.holding_back(step).is_empty() { :ready } else { :held }
    :done(_) => :to_inspect
    :approved(_) => :approved
  }
}

// The positions of the steps that lie over this one, through any number of layers.
pub fn positions_over(sheet: Sheet, position: Size) -> List<Int> {
  claim result
    == range_list(0, sheet.steps.size).filter(top => lies_over(sheet.steps, top, position))

  is_over = sheet.over(position)
  var positions = List<Int>()
  for top in 0..sheet.steps.size {
    if is_over[top] { positions.push(top) }
  }

  positions
}

// How many steps could go ahead at once if this one were approved.
pub fn freed_by(sheet: Sheet, step: Step) -> Int {
  sheet.steps.count(top => sheet.holding_back(top) is [only] and only.id == step.id)
}

pub data Tally { approved: Int, to_inspect: Int, ready: Int, held: Int }

pub Tally is fields.Fields

pub fn tally(sheet: Sheet) -> Tally {
  stages = sheet.steps.map(step => stage(sheet, step))
  Tally {
    approved: stages.count(it => it is :approved),
    to_inspect: stages.count(it => it is :to_inspect),
    ready: stages.count(it => it is :ready),
    held: stages.count(it => it is :held),
  }
}

pub fn is_finished(sheet: Sheet) -> Bool {
  not sheet.steps.is_empty() and sheet.steps.all(step => step.is_approved())
}
