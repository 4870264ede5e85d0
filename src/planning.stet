// How a mentor changes a sheet's steps. Each of these returns the sheet as it is afterward. A step
// that's done or approved is left as it is, since its plan says what was inspected.
part of sheet

pub fn Sheet.add(self, plan: Plan) -> Sheet {
  claim if succeeds {
    result.steps.size == @steps.size + 1 and result.steps[..@steps.size] == @steps
  }

  // A step that lost what it covers would never be held back.
  claim if succeeds { says_just(result.steps[@steps.size].plan, plan) }

  if @steps.size >= max_steps { fail Refusal.too_many_steps }
  var steps = copy @steps
  steps.push(Step { id: @next_id, plan: checked(plan, @steps) })
  Sheet { ..self, steps, next_id: next(@next_id) }
}

// Gives an empty sheet the plans of some other steps, with none of their progress.
pub fn Sheet.filled_from(self, source: [Step]) -> Sheet {
  claim if succeeds { @steps.is_empty() and result.is_fresh_since(@next_id) }
  claim if succeeds { result.has_the_reports_of(self) }

  if not @steps.is_empty() { fail Refusal.not_empty }
  var sheet = copy self, new_ids = Map<Int, Int>()
  for step in source {
    invariant sheet.is_fresh_since(@next_id) and sheet.has_the_reports_of(self)

    covers = step.plan.covers.map(id => new_ids.get(id) else panic("a step covers earlier ones"))
    new_ids[step.id] = sheet.next_id
    sheet = sheet.add(Plan { ..step.plan, covers })
  }

  sheet
}

spec fn Sheet.is_fresh_since(self, first_id: Int) -> Bool {
  @next_id >= first_id and every step in @steps { step.is_open() and step.id >= first_id }
}

pub fn Sheet.revise(self, position: Size, plan: Plan) -> Sheet {
  proved require position < @steps.size
  claim if succeeds {
    result.next_id == @next_id and result.steps.size == @steps.size and every i in 0..@steps.size {
      result.steps[i] == @steps[i] or (i == position and is_replanned(@steps[i], result.steps[i]))
    }
  }

  claim if succeeds { says_just(result.steps[position].plan, plan) }

  step = @steps[position]
  if not step.is_open() { fail Refusal.plan_is_fixed }
  chosen = checked(plan, @steps[..position])
  if chosen.means_the_same_as(step.plan) { return self }
  var steps = copy @steps
  steps[position] = step.replanned(chosen)
  Sheet { ..self, steps }
}

// This doesn't use `means_the_same_as`, or a slip there would change the claim along with the code.
spec fn says_just(saved: Plan, asked: Plan) -> Bool {
  opaque  // The store's proofs don't need it, and get lost inside it.

  saved.title == asked.title
    and saved.instructions == asked.instructions
    and every id: Int { saved.covers.has(id) == asked.covers.has(id) }
}

spec fn is_replanned(was: Step, now: Step) -> Bool {
  was.is_open()
    and now.revision > was.revision
    and now == Step { ..was, plan: now.plan, revision: now.revision }
}

// Returns the plan with each step that it covers listed once, in order.
fn checked(plan: Plan, earlier: [Step]) -> Plan {
  claim succeeds == every id in plan.covers {
    any step in earlier { step.id == id }
  }

  claim if succeeds {
    result.title == plan.title
      and result.instructions == plan.instructions
      and every id: Int { result.covers.has(id) == plan.covers.has(id) }
  }

  if not plan.covers.all(id => earlier.any(step => step.id == id)) { fail Refusal.not_earlier }
  Plan { ..plan, covers: earlier.map(step => step.id).filter(id => plan.covers.has(id)) }
}

// Carpet that was to go over plywood still hides the bolts if the plywood is left out. So whatever
// covered the step now covers what it covered.
pub fn Sheet.remove(self, position: Size) -> Sheet {
  proved require position < @steps.size
  claim if succeeds {
    @steps[position].attempt <= 1
      and @steps[position].final_photos.is_empty()
      and result.has_the_reports_of(self)
  }

  claim if succeeds {
    every i in 0..@steps.size {
      @steps[i].is_open() or result.steps[if i < position { i } else { i - 1 }] == @steps[i]
    }
  }

  claim if succeeds {
    every i in 0..@steps.size {
      i == position or result.steps[if i < position { i } else { i - 1 }].id == @steps[i].id
    }
  }

  claim if succeeds {
    result.steps.size == @steps.size - 1 and every i in 0..result.steps.size {
      is_bridged(@steps[if i < position { i } else { i + 1 }], result.steps[i], @steps[position])
    }
  }

  // This follows from the above, but it's in the form that the store's rules need.
  claim if succeeds {
    result.next_id == @next_id and every step in result.steps {
      step.id != @steps[position].id
        and any was in @steps { step == was or is_replanned(was, step) }
    }
  }

  removed = @steps[position]
  if removed.was_ever_reopened() { fail Refusal.kept }
  if not removed.is_open() { fail Refusal.plan_is_fixed }
  if not removed.final_photos.is_empty() { fail Refusal.has_final_photos }
  if @is_reported(removed) { fail Refusal.reported }
  var steps = @steps.map(step => bridged(step, removed))
  _ = steps.remove(position)
  Sheet { ..self, steps }
}

spec fn is_bridged(was: Step, now: Step, removed: Step) -> Bool {
  opaque  // The store's proofs don't need this either.

  if not was.covers(removed) { return now == was }
  now.id == was.id and now.is_open() and now.revision > was.revision and every id: Int {
    now.plan.covers.has(id)
      == (removed.plan.covers.has(id) or (was.plan.covers.has(id) and id != removed.id))
  }
}

fn bridged(step: Step, removed: Step) -> Step {
  if not step.covers(removed) { return step }
  kept = step.plan.covers.filter(id => id != removed.id and not removed.plan.covers.has(id))
  step.replanned(Plan { ..step.plan, covers: removed.plan.covers + kept })
}

// Puts a step just before the one whose id is `before`, or else last.
pub fn Sheet.move(self, position: Size, before: Int?) -> Sheet {
  proved require position < @steps.size
  claim if succeeds {
    is_permutation(result.steps, @steps) and result.has_the_reports_of(self)
  }

  // Most of this follows from the line above, but it's the form that the store's rules need.
  claim if succeeds {
    result.next_id == @next_id and every step in result.steps { @steps.has(step) }
  }

  gap = if before is some(id) { @position_of(id) } else { @steps.size }
  var steps = copy @steps
  moved = steps.remove(position)
  steps.insert(if gap > position { gap - 1 } else { gap }, moved)
  for i, top in steps {
    invariant every k in 0..i {
      every j in k..steps.size { not steps[k].covers(steps[j]) }
    }

    if steps[i..].first_where(later => top.covers(later)) is some(below) {
      fail Refusal.out_of_order(top.plan.title, below.plan.title)
    }
  }

  Sheet { ..self, steps }
}
