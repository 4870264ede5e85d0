// What can go ahead on a sheet, and what's holding the rest up.
import fields
import ./report { Report }
import ./sheet { Sheet, holds, lies_over }
import ./step { Step }

pub type Stage = ready | held | to_inspect | approved

// A step is ready just when `Sheet.mark_done` would accept it.
pub fn stage(sheet: Sheet, position: Size) -> Stage {
  proved require position < sheet.steps.size
  spec step = sheet.steps[position]
  claim (result is :ready)
    == (step.is_open() and not sheet.has_hold_on(position) and every below in sheet.steps {
      if step.covers(below) { below.is_approved() }
    })

  claim (result is :to_inspect) == (step.progress is :done(_))
  claim (result is :approved) == step.is_approved()

  match sheet.steps[position].progress {
    :open if not sheet.holding_back(sheet.steps[position]).is_empty() => :held
    :open => if sheet.is_on_hold(position) { :held } else { :ready }
    :done(_) => :to_inspect
    :approved(_) => :approved
  }
}

// The positions of the steps that lie over this one, through any number of layers.
pub fn positions_over(sheet: Sheet, position: Size) -> List<Int> {
  claim result
    == range_list(0, sheet.steps.size).filter(top => lies_over(sheet.steps, top, position))

  is_over = sheet.over(position)
  var positions = List<Int>()
  for top in 0..sheet.steps.size {
    if is_over[top] { positions.push(top) }
  }

  positions
}

// The positions of the steps that a report holds and that aren't approved, counting its own.
pub fn positions_held_up(sheet: Sheet, report: Report) -> List<Int> {
  claim result == range_list(0, sheet.steps.size).filter(top => {
    holds(report, sheet.steps, top) and not sheet.steps[top].is_approved()
  })

  position = sheet.position_reported(report)
  is_over = sheet.over(position)
  var positions = List<Int>()
  for top in 0..sheet.steps.size {
    if (top == position or is_over[top]) and not sheet.steps[top].is_approved() {
      positions.push(top)
    }
  }

  positions
}

// How many steps could go ahead at once if this one were approved.
pub fn freed_by(sheet: Sheet, step: Step) -> Int {
  var freed = 0
  for position, top in sheet.steps {
    if sheet.holding_back(top) is [only] and only.id == step.id and not sheet.is_on_hold(position) {
      freed += 1
    }
  }

  freed
}

pub data Tally { approved: Int, to_inspect: Int, ready: Int, held: Int }

pub Tally is fields.Fields

pub fn tally(sheet: Sheet) -> Tally {
  stages = List.filled_by(sheet.steps.size, position => stage(sheet, position))
  Tally {
    approved: stages.count(it => it is :approved),
    to_inspect: stages.count(it => it is :to_inspect),
    ready: stages.count(it => it is :ready),
    held: stages.count(it => it is :held),
  }
}

pub fn is_finished(sheet: Sheet) -> Bool {
  not sheet.steps.is_empty()
    and sheet.steps.all(step => step.is_approved())
    and sheet.unanswered.is_empty()
}
