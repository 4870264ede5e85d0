// A job's steps, and what may happen to them. This knows nothing of accounts or of the store.
// A step's `position` is its index in the list, and its id stays the same if it's moved.
must only panic explicitly

part planning
part reporting

import server/store
import ./report { Answer, Repair, Report, Words }
import ./step { Mark, Plan, Progress, Reason, Step, Version, next }

pub const max_steps = 100
const undo_window = 10m

// All code that makes a Sheet has to prove these, and one that's read from the disk is tested.
pub type Sheet {
  pub readonly steps: List<Step> = [],
  pub readonly next_id: Int = 1,
  pub readonly unanswered: List<Report> = [],  // The oldest is first. The record has all reports.
  pub readonly next_report: Int = 1,
} where steps.size <= max_steps
  claim has_distinct_ids(@steps, @next_id)
  claim covers_only_earlier(@steps, @next_id)
  claim hides_only_approved_work(@steps)
  claim @unanswered.size <= max_unanswered
  claim has_distinct_numbers(@unanswered, @next_report)
  claim are_on_steps(@unanswered, @steps)

pub Sheet is store.Row

pub fn Sheet.new() -> Sheet { Sheet {} }

// An id is never used again, so a late approval can't land on another step.
fn has_distinct_ids(steps: [Step], next_id: Int) -> Bool {
  every i in 0..steps.size {
    steps[i].id < next_id and every j in 0..i { steps[j].id != steps[i].id }
  }
}

fn covers_only_earlier(steps: [Step], next_id: Int) -> Bool {
  every i in 0..steps.size {
    (steps[i].plan.covers.all(id => id < next_id))
      and every j in i..steps.size { not steps[i].covers(steps[j]) }
  }
}

fn hides_only_approved_work(steps: [Step]) -> Bool {
  every i in 0..steps.size {
    steps[i].is_open()
      or every j in 0..i { steps[j].is_approved() or not steps[i].covers(steps[j]) }
  }
}

pub type Refusal =
  | no_such_step
  | out_of_date
  | photos_changed
  | held_back(by: Text)
  | not_open
  | not_waiting
  | still_open
  | own_work
  | too_many_steps
  | not_empty
  | plan_is_fixed
  | kept
  | not_earlier
  | out_of_order(top: Text, below: Text)
  | too_many_reports
  | on_hold
  | reported
  | answered
  | own_report
  | too_late_to_repair
  | not_approved
  | others_approval
  | too_late_to_undo
  | covered(by: Text)
  | has_final_photos

// ## What lies over what

// Whether the step at `top` hides the one at `bottom`, directly or through any steps between.
pub spec fn lies_over(steps: [Step], top: Int, bottom: Int) -> Bool {
  decreases max(top, 0)

  0 <= bottom < top < steps.size and any middle in 0..top {
    steps[top].covers(steps[middle]) and (middle == bottom or lies_over(steps, middle, bottom))
  }
}

// Says of each step whether it lies over the one at `bottom`.
pub fn Sheet.over(self, bottom: Size) -> List<Bool> {
  claim result.size == @steps.size
  claim every top in 0..@steps.size { result[top] == lies_over(@steps, top, bottom) }

  var is_over = List<Bool>()
  for top, step in @steps {
    invariant is_over.size == top
    invariant every i in 0..top { is_over[i] == lies_over(@steps, i, bottom) }

    is_over.push(any i in 0..top { step.covers(@steps[i]) and (i == bottom or is_over[i]) })
  }

  is_over
}

// The unapproved steps that this one covers directly.
pub fn Sheet.holding_back(self, step: Step) -> List<Step> {
  @steps.filter(below => step.covers(below) and not below.is_approved())
}

// However many layers down it is, hidden work has been approved.
pub proof fn hidden_work_is_approved(sheet: Sheet, top: Int, bottom: Int) {
  claim if lies_over(sheet.steps, top, bottom) and not sheet.steps[top].is_open() {
    sheet.steps[bottom].is_approved()
  }

  prove every middle in 0..top {
    if lies_over(sheet.steps, middle, bottom) and not sheet.steps[middle].is_open() {
      sheet.steps[bottom].is_approved()
    }
  } by {
    hidden_work_is_approved(sheet, middle, bottom)
  }
}

// ## Finding a step

pub fn Sheet.position_of(self, id: Int) -> Size {
  claim succeeds == any step in @steps { step.id == id }
  claim if succeeds { result < @steps.size and @steps[result].id == id }

  @steps.find_where(step => step.id == id) else fail Refusal.no_such_step
}

// Every decision begins here, so none is made on a step that has changed since it was shown.
pub fn Sheet.position_as_seen(self, seen: Version) -> Size {
  claim succeeds == any step in @steps { step.version() == seen }
  claim if succeeds { result < @steps.size and @steps[result].version() == seen }

  position = @position_of(seen.step_id)
  if @steps[position].revision != seen.revision { fail Refusal.out_of_date }
  position
}

// ## Doing and inspecting
// Each of these returns the sheet as it is afterward.

pub fn Sheet.mark_done(self, position: Size, mark: Mark) -> Sheet {
  proved require position < @steps.size
  claim succeeds == @is_ready(position)
  claim if succeeds { result.changes_only(self, position, :done(mark)) }

  // The store's rules need to know that nothing else changes.
  claim if succeeds {
    was = @steps[position]
    now = result.steps[position]
    was.is_open()
      and now == Step { ..was, progress: :done(mark), revision: now.revision }
      and result.next_id == @next_id
      and result.has_the_reports_of(self)
  }

  if not @steps[position].is_open() { fail Refusal.not_open }
  if @holding_back(@steps[position]).first() is some(below) {
    fail Refusal.held_back(below.plan.title)
  }

  if @is_on_hold(position) { fail Refusal.on_hold }
  @replacing(position, @steps[position].moved_to(:done(mark)))
}

spec fn Sheet.is_ready(self, position: Size) -> Bool {
  opaque  // The store's proofs don't need it, and get lost inside it.

  step = @steps.get(position) else return false
  step.is_open() and not @has_hold_on(position) and every below in @steps {
    if step.covers(below) { below.is_approved() }
  }
}

pub fn Sheet.take_back(self, position: Size) -> Sheet {
  proved require position < @steps.size
  claim succeeds == (@steps[position].progress is :done(_))
  claim if succeeds { result.changes_only(self, position, :open) }

  if @steps[position].progress is not :done(_) { fail Refusal.not_waiting }
  @replacing(position, @steps[position].moved_to(:open))
}

pub fn Sheet.approve(self, position: Size, mark: Mark) -> Sheet {
  proved require position < @steps.size
  claim succeeds
    == (@steps[position].progress is :done(work)
      and work.by != mark.by
      and not @has_hold_on(position))
  claim if succeeds { result.changes_only(self, position, :approved(mark)) }

  :done(work) = @steps[position].progress else fail Refusal.not_waiting
  if work.by == mark.by { fail Refusal.own_work }
  if @is_on_hold(position) { fail Refusal.on_hold }
  @replacing(position, Step { ..@steps[position].moved_to(:approved(mark)), setback: none })
}

pub fn Sheet.reopen(self, position: Size, reason: Reason) -> Sheet {
  proved require position < @steps.size
  claim succeeds == not @steps[position].is_open()
  claim if succeeds {
    result.steps.size == @steps.size and every i in 0..@steps.size {
      if i == position or lies_over(@steps, i, position) {
        result.steps[i].is_open()
          and result.steps[i].id == @steps[i].id
          and result.steps[i].plan == @steps[i].plan
      } else {
        result.steps[i] == @steps[i]
      }
    }
  }

  if @steps[position].is_open() { fail Refusal.still_open }
  is_over = @over(position)
  steps = List.filled_by(@steps.size, i => {
    if i == position {
      @steps[i].reopened(:sent_back(reason))
    } else if is_over[i] and not @steps[i].is_open() {
      @steps[i].reopened(@steps[i].setback else :uncovered)
    } else {
      copy @steps[i]
    }
  })

  Sheet { ..self, steps }
}

// How much longer `by` may undo this step's approval. It fails unless they still may.
pub fn Sheet.time_to_undo(self, position: Size, by: Str, at: Moment) -> Duration {
  proved require position < @steps.size

  :approved(approval) = @steps[position].progress else fail Refusal.not_approved
  if approval.by != by { fail Refusal.others_approval }
  if at - approval.at >= undo_window { fail Refusal.too_late_to_undo }
  undo_window - (at - approval.at)
}

// `work` is the mark that the approval replaced, and `photo_ids` has all of the step's photos.
pub fn Sheet.undo_approval(self, position: Size, work: Mark, photo_ids: [Text]) -> Sheet {
  proved require position < @steps.size and @steps[position].is_approved()
  claim succeeds == every top in @steps {
    if top.covers(@steps[position]) { top.is_open() }
  }

  claim if succeeds { result.changes_only(self, position, :done(work)) }

  // The store's rules need to know that nothing else changes.
  claim if succeeds {
    was = @steps[position]
    now = result.steps[position]
    now.attempt == was.attempt
      and now.setback == was.setback
      and now.final_photos == photo_ids
      and result.next_id == @next_id
      and result.has_the_reports_of(self)
  }

  step = @steps[position]
  if @steps.first_where(top => top.covers(step) and not top.is_open()) is some(top) {
    fail Refusal.covered(top.plan.title)
  }

  var steps = copy @steps
  steps[position] = Step { ..step.moved_to(:done(work)), final_photos: photo_ids }
  Sheet { ..self, steps }
}

spec fn Sheet.changes_only(self, earlier: Sheet, position: Int, progress: Progress) -> Bool {
  @steps.size == earlier.steps.size and every i in 0..@steps.size {
    if i == position {
      @steps[i].progress == progress
        and @steps[i].id == earlier.steps[i].id
        and @steps[i].plan == earlier.steps[i].plan
        and @steps[i].revision > earlier.steps[i].revision
    } else {
      @steps[i] == earlier.steps[i]
    }
  }
}

fn Sheet.replacing(self, position: Size, take step: Step) -> Sheet {
  proved require position < @steps.size
  spec was = @steps[position]
  proved require step.id == was.id and step.plan == was.plan and not was.is_approved()
  proved require step.is_open() or every below in @steps {
    if was.covers(below) { below.is_approved() }
  }

  var steps = copy @steps
  steps[position] = step
  Sheet { ..self, steps }
}
