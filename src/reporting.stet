// How a report holds a sheet's steps until it's answered.
part of sheet

pub const max_unanswered = 20

// A number is never used again, so a late answer can't land on another report.
fn has_distinct_numbers(reports: [Report], next_report: Int) -> Bool {
  every i in 0..reports.size {
    reports[i].number < next_report and every j in 0..i { reports[j].number != reports[i].number }
  }
}

fn are_on_steps(reports: [Report], steps: [Step]) -> Bool {
  reports.all(report => steps.any(step => step.id == report.step_id))
}

pub spec fn Sheet.has_the_reports_of(self, other: Sheet) -> Bool {
  identical(@unanswered, other.unanswered) and @next_report == other.next_report
}

// Returns the sheet with one more unanswered report, which comes last.
pub fn Sheet.report(
  self,
  position: Size,
  words: Words,
  has_photo: Bool,
  by: Str,
  at: Moment,
) -> Sheet {
  proved require position < @steps.size
  claim succeeds == (@unanswered.size < max_unanswered)

  if @unanswered.size >= max_unanswered { fail Refusal.too_many_reports }
  var unanswered = copy @unanswered
  step_id = @steps[position].id
  unanswered.push(Report { number: @next_report, step_id, words, has_photo, by, at })
  Sheet { ..self, unanswered, next_report: next(@next_report) }
}

// ## Answering

// Finds an unanswered report on the step at `position`.
pub fn Sheet.report_on(self, position: Size, number: Int) -> Report {
  proved require position < @steps.size
  spec step_id = @steps[position].id
  claim succeeds == any it in @unanswered { it.number == number and it.step_id == step_id }
  claim if succeeds {
    result.step_id == step_id
      and every it in @unanswered { (it.number == number) == (it == result) }
  }

  copy (@unanswered.first_where(it => it.number == number and it.step_id == @steps[position].id)
    else fail Refusal.answered)
}

// Returns the sheet without that report, and with the steps as the answer leaves them.
pub fn Sheet.answer(self, position: Size, number: Int, answer: Answer) -> Sheet {
  proved require position < @steps.size
  claim if succeeds {
    result.next_report == @next_report
      and result.unanswered == @unanswered.filter(report => report.number != number)
  }

  // Every step is kept, and one that changes is reopened or replanned. The store's rules need this.
  claim if succeeds {
    @steps.size <= result.steps.size and every i in 0..@steps.size {
      step = result.steps[if i < position { i } else { i + result.steps.size - @steps.size }]
      step.id == @steps[i].id and (@steps[i].is_open() or step.plan == @steps[i].plan)
    }
  }

  claim if succeeds {
    result.next_id >= @next_id and every step in result.steps {
      (step.id >= @next_id and step.is_open()) or any was in @steps {
        step == was or is_replanned(was, step) or is_reopened(was, step)
      }
    }
  }

  remedied = match answer.remedy {
    :go_ahead => copy self
    :rework => @reopen(position, answer.reason)
    :repair_first(repair) => @repair_first(position, repair)
  }

  Sheet { ..remedied, unanswered: @unanswered.filter(report => report.number != number) }
}

spec fn is_reopened(was: Step, now: Step) -> Bool {
  now.id == was.id
    and not was.is_open()
    and now.is_open()
    and now.revision > was.revision
    and now.attempt > was.attempt
    and now.final_photos == was.final_photos
    and now.setback is not none
    and (now.setback is some(:sent_back(_)) or was.setback is not some(:sent_back(_)))
}

fn Sheet.repair_first(self, position: Size, repair: Repair) -> Sheet {
  proved require position < @steps.size

  step = @steps[position]
  if not step.is_open() { fail Refusal.too_late_to_repair }
  if @steps.size >= max_steps { fail Refusal.too_many_steps }
  var steps = copy @steps
  steps[position] = step.replanned(Plan { ..step.plan, covers: step.plan.covers + [@next_id] })
  plan = Plan { title: repair.title, instructions: repair.instructions }
  steps.insert(position, Step { id: @next_id, plan })
  Sheet { ..self, steps, next_id: next(@next_id) }
}

// A repair leaves nothing that was covered uncovered, and changes no other step.
pub proof fn repair_uncovers_nothing(sheet: Sheet, position: Size, repair: Repair) {
  require position < sheet.steps.size
  claim if sheet.repair_first(position, repair) returns repaired {
    repaired.steps.size == sheet.steps.size + 1
      and repaired.steps[..position] == sheet.steps[..position]
      and repaired.steps[position + 2..] == sheet.steps[position + 1..]
      and every id in sheet.steps[position].plan.covers {
        repaired.steps[position + 1].plan.covers.has(id)
      }
  }
}

// ## The hold

// Whether the step at `top` is the one that was reported, or lies over it.
pub spec fn holds(report: Report, steps: [Step], top: Int) -> Bool {
  any bottom in 0..steps.size {
    steps[bottom].id == report.step_id and (top == bottom or lies_over(steps, top, bottom))
  }
}

pub spec fn Sheet.has_hold_on(self, position: Int) -> Bool {
  opaque  // The store's proofs don't need it, and get lost inside it.

  any report in @unanswered { holds(report, @steps, position) }
}

pub fn Sheet.position_reported(self, report: Report) -> Size {
  claim result < @steps.size and @steps[result].id == report.step_id

  @steps.find_where(step => step.id == report.step_id) else panic("a reported step is kept")
}

pub fn Sheet.is_reported(self, step: Step) -> Bool {
  @unanswered.any(report => report.step_id == step.id)
}

// Whether this step, or anything beneath it, has an unanswered report.
pub fn Sheet.is_on_hold(self, position: Size) -> Bool {
  proved require position < @steps.size
  claim result == @has_hold_on(position)

  if @unanswered.is_empty() { return false }
  var is_held = List<Bool>()
  for top in 0..=position {
    invariant is_held.size == top
    invariant every i in 0..top { is_held[i] == @has_hold_on(i) }

    step = @steps[top]
    is_held.push(@is_reported(step) or any i in 0..top { is_held[i] and step.covers(@steps[i]) })
  }

  is_held[position]
}
