// A slow, plain model of the brief and of NOTES.md, which days.tests compares with the server. It
// shares no code with the server, and has to stay that way.

pub type Person = mia | max | abe | bea | admin
pub type Move = mark_done | take_back | approve | undo | reopen | remove
pub type Verdict = go_ahead | rework | repair_first
pub type Status = open | done(turn: Int) | approved

// `turn` is when the work was marked done.
pub data Approval { by: Person, at: Moment, turn: Int }

pub table Outcome | http_status: Int {
  accepted        | 200
  refused         | 400
  forbidden       | 403
  hidden          | 404
}

// `covers` has ids, in ascending order. `changes` counts whatever puts a screen out of date.
pub data ModelStep {
  id: Int,
  title: Text,
  covers: List<Int>,
  status: Status = :open,
  doers: List<Person> = [],             // Everyone who has ever marked it done.
  approval: Approval? = none,           // The latest, whether or not it still stands.
  has_reason: Bool = false,             // It has been sent back, and not approved since.
  reopened_since_done: List<Int> = [],  // The steps reopened since this one was last marked done.
  attempt: Int = 1,
  changes: Int = 0,
}

pub data ModelReport { number: Int, step_id: Int, by: Person, turn: Int, is_answered: Bool = false }

pub data ModelJob {
  mentor: Person,
  apprentice: Person?,
  title: Text = "Floor",
  van: Text = "Sienna 4KX",
  steps: List<ModelStep> = [],
  steps_added: Int = 0,
  reports: List<ModelReport> = [],
  record: List<Text> = [],
}

pub data Model { jobs: List<ModelJob>, mentors: List<Person>, turn: Int = 0 }

pub fn Person.shown_name(self) -> Str {
  if self is :admin { "Admin" } else { @name }
}

// ## Reading a job

pub fn ModelJob.find(self, id: Int) -> Size? { @steps.find_where(step => step.id == id) }

fn ModelJob.hides(self, top: ModelStep, bottom: ModelStep) -> Bool {
  @steps.any(below => top.covers.has(below.id) and (below.id == bottom.id or @hides(below, bottom)))
}

pub fn ModelJob.holds_up(self, bottom: ModelStep) -> Int {
  @steps.count(top => @hides(top, bottom))
}

pub fn ModelJob.unanswered(self) -> List<ModelReport> { @reports.filter(it => not it.is_answered) }

fn ModelJob.holds(self, report: ModelReport, step: ModelStep) -> Bool {
  step.id == report.step_id or @steps.any(it => it.id == report.step_id and @hides(step, it))
}

// The numbers of the reports that this step says it waits for.
pub fn ModelJob.waits_for(self, step: ModelStep) -> List<Int> {
  @unanswered().filter(it => @holds(it, step) and step.status != :approved).map(it => it.number)
}

// How many more steps could go ahead if this one were approved.
pub fn ModelJob.frees(self, position: Int) -> Int {
  var after = copy self
  after.steps[position].status = :approved
  @steps.count(step => @stage(step) == "held" and after.stage(step) == "ready")
}

pub fn ModelJob.stage(self, step: ModelStep) -> Str {
  is_held = @steps.any(bottom => @hides(step, bottom) and bottom.status != :approved)
    or not @waits_for(step).is_empty()
  match step.status {
    :open => if is_held { "held" } else { "ready" }
    :done(_) => "to_inspect"
    :approved => "approved"
  }
}

// The ids of the steps that the apprentice is told to take off before he redoes this one.
pub fn ModelJob.to_take_off(self, step: ModelStep) -> List<Int> {
  if step.status != :open or not step.has_reason { return [] }
  layers = @steps.filter(top => @hides(top, step) and step.reopened_since_done.has(top.id))
  layers.map(top => top.id).reversed()
}

pub fn ModelJob.is_finished(self) -> Bool {
  @steps.size > 0 and @steps.all(step => step.status is :approved) and @unanswered().is_empty()
}

fn is_in_order(steps: [ModelStep]) -> Bool {
  for i, step in steps {
    if not step.covers.all(id => steps[..i].any(below => below.id == id)) { return false }
  }

  true
}

// ## Who is on what

pub fn Model.mentors_job(self, who: Person, job: Int) -> Bool {
  @jobs[job].mentor == who and @mentors.has(who)
}

pub fn Model.is_on(self, who: Person, job: Int) -> Bool {
  @mentors_job(who, job) or @jobs[job].apprentice == who
}

fn Model.turn_away(self, who: Person, job: Int) -> Outcome {
  if @is_on(who, job) or who is :admin { :forbidden } else { :hidden }
}

// Each is a job, a position in it, how many steps are held up, and a report's number or else 0.
pub fn Model.inspections(self, who: Person) -> List<(Int, Int, Int, Int)> {
  var waiting = List<(Int, Int, Int, Int, Int)>()
  for index, job in @jobs {
    for position, step in job.steps {
      if @mentors_job(who, index) and step.status is :done(turn) {
        waiting.push((-job.holds_up(step), turn, index, position, 0))
      }

      for report in job.unanswered() {
        if @mentors_job(who, index) and report.step_id == step.id {
          held_up = job.steps.count(it => job.waits_for(it).has(report.number))
          waiting.push((-held_up, report.turn, index, position, report.number))
        }
      }
    }
  }

  waiting.sorted().map(it => (it.2, it.3, -it.0, it.4))
}

// ## Changes

fn ModelJob.note(edit self, who: Person, event: Str, position: Int) {
  @steps[position].changes += 1
  line = "{who.shown_name()} {event} {@steps[position].id} {@steps[position].title}"
  @record.push(line)
}

// Records a change of plan. `earlier` is the job's steps as they were.
fn ModelJob.note_plan(edit self, who: Person, position: Int, earlier: [ModelStep]) {
  @note(who, "replanned", position)
  (id, now) = (copy @steps[position].id, copy @steps[position].covers)
  before = earlier.first_where(step => step.id == id) else panic("it was there")
  was = before.covers
  var line = @record.pop() else panic("it's just been added")
  if before.title != @steps[position].title { line.add(" (was {before.title})") }
  for below in earlier {
    if was.has(below.id) and not now.has(below.id) { line.add(" -{below.title}") }
  }

  for below in @steps {
    if now.has(below.id) and not was.has(below.id) { line.add(" +{below.title}") }
  }

  @record.push(line)
}

fn ModelJob.set(edit self, who: Person, event: Str, position: Int, status: Status) {
  @steps[position].status = status
  if event is "sent_back" | "approved" { @steps[position].has_reason = event == "sent_back" }
  if event == "done" { @steps[position].reopened_since_done = [] }
  if event is "sent_back" | "uncovered" {
    @steps[position].attempt += 1
    id = copy @steps[position].id
    for edit step in @steps { step.reopened_since_done.push(id) }
  }

  @note(who, event, position)
}

fn ModelJob.reopen(edit self, who: Person, position: Int) {
  @set(who, "sent_back", position, :open)
  for top in 0..@steps.size {
    if @hides(@steps[top], @steps[position]) and @steps[top].status != :open {
      @set(who, "uncovered", top, :open)
    }
  }
}

fn ModelJob.remove(edit self, who: Person, position: Int) {
  @note(who, "removed", position)
  earlier = copy @steps
  gone = @steps.remove(position)
  for top in 0..@steps.size {
    if not @steps[top].covers.has(gone.id) { continue }
    both = @steps[top].covers + gone.covers
    @steps[top].covers = @steps.map(step => step.id).filter(id => both.has(id)).sorted()
    @note_plan(who, top, earlier)
  }
}

// `shown` is the step as it was when the person's screen was opened.
pub fn Model.make(
  edit self,
  who: Person,
  index: Int,
  move: Move,
  shown: ModelStep,
  now: Moment,
) -> Outcome {
  is_theirs = match move {
    :mark_done | :take_back => @jobs[index].apprentice == who
    :approve | :undo | :reopen | :remove => @mentors_job(who, index)
  }

  if not is_theirs { return @turn_away(who, index) }
  @turn += 1
  turn = copy @turn
  edit job = @jobs[index]
  position = job.find(shown.id) else return :refused
  if job.steps[position].changes != shown.changes { return :refused }
  stage = Text(job.stage(shown))
  is_held = not job.waits_for(shown).is_empty()
  is_reported = job.unanswered().any(report => report.step_id == shown.id)
  match (move, shown.status) {
    (:mark_done, :open) if stage == "ready" => {
      job.set(who, "done", position, :done(turn))
      job.steps[position].doers.push(who)
    }
    (:take_back, :done(_)) => job.set(who, "taken_back", position, :open)
    // Someone who has two reasons to be refused is told of the hold, unless the waiting work is
    // theirs.
    (:approve, :done(_)) if is_held and shown.doers.last() != who => return :refused
    (:approve, :done(_)) if shown.doers.has(who) => return :forbidden
    (:approve, :done(done_at)) => {
      job.set(who, "approved", position, :approved)
      job.steps[position].approval = Approval { by: who, at: now, turn: done_at }
    }
    (:undo, :approved) if shown.approval is some(approval) => {
      if approval.by != who { return :forbidden }
      is_covered = job.steps.any(top => job.hides(top, shown) and top.status != :open)
      if now >= approval.at + 600s or is_covered { return :refused }
      job.set(who, "approval_undone", position, :done(approval.turn))
    }
    (:reopen, :done(_) | :approved) => job.reopen(who, position)
    (:remove, :open) if shown.attempt == 1 and not is_reported => job.remove(who, position)
    else => return :refused
  }

  :accepted
}

pub fn Model.report(edit self, who: Person, index: Int, step_id: Int, words: Str) -> Outcome {
  if @jobs[index].apprentice != who { return @turn_away(who, index) }
  @turn += 1
  turn = copy @turn
  edit job = @jobs[index]
  position = job.find(step_id) else return :refused
  if job.unanswered().size == 20 { return :refused }
  number = job.reports.size + 1
  job.reports.push(ModelReport { number, step_id, by: who, turn })
  line = "{who.shown_name()} report {number} {step_id} {job.steps[position].title}: {words}"
  job.record.push(line)
  :accepted
}

// `shown` is the step as it was when the person's screen was opened. A repair is called "Repair".
pub fn Model.answer(
  edit self,
  who: Person,
  index: Int,
  number: Int,
  shown: ModelStep,
  verdict: Verdict,
  reason: Str,
) -> Outcome {
  if not @mentors_job(who, index) { return @turn_away(who, index) }
  edit job = @jobs[index]
  position = job.find(shown.id) else return :refused
  if job.steps[position].changes != shown.changes { return :refused }
  report = copy (job.unanswered().first_where(it => it.number == number) else return :refused)
  if report.step_id != shown.id { return :refused }
  if report.by == who { return :forbidden }
  if verdict is :rework and shown.status is :open { return :refused }
  if verdict is :repair_first and (shown.status != :open or job.steps.size == 100) {
    return :refused
  }

  job.reports[number - 1].is_answered = true
  job.record.push("{who.shown_name()} {verdict.name} {number} {shown.id} {shown.title}: {reason}")
  match verdict {
    :go_ahead => {}
    :rework => job.reopen(who, position)
    :repair_first => {
      earlier = copy job.steps
      id = job.steps_added + 1
      job.steps_added = id
      job.steps[position].covers.push(id)
      job.steps.insert(position, ModelStep { id, title: "Repair", covers: [] })
      job.note_plan(who, position + 1, earlier)
    }
  }

  :accepted
}

pub fn Model.add(edit self, who: Person, index: Int, title: Str, covers: [Int]) -> Outcome {
  if not @mentors_job(who, index) { return @turn_away(who, index) }
  edit job = @jobs[index]
  if covers.any(id => job.find(id) is none) { return :refused }
  job.steps_added += 1
  job.steps.push(ModelStep { id: job.steps_added, title, covers: covers.sorted() })
  :accepted
}

pub fn Model.revise(
  edit self,
  who: Person,
  index: Int,
  position: Int,
  title: Str,
  covers: [Int],
) -> Outcome {
  if not @mentors_job(who, index) { return @turn_away(who, index) }
  edit job = @jobs[index]
  var steps = copy job.steps
  steps[position] = ModelStep { ..job.steps[position], title, covers: covers.sorted() }
  if steps[position].status != :open or not is_in_order(steps) { return :refused }
  if steps != job.steps {
    earlier = replace(edit job.steps, steps)
    job.note_plan(who, position, earlier)
  }

  :accepted
}

// Puts a step just before the one whose id is `before`, or else last.
pub fn Model.move(edit self, who: Person, index: Int, position: Int, before: Int?) -> Outcome {
  if not @mentors_job(who, index) { return @turn_away(who, index) }
  var steps = copy @jobs[index].steps
  moved = steps.remove(position)
  if moved.id == before { return :accepted }
  steps.insert(steps.find_where(step => step.id == before) else steps.size, moved)
  if not is_in_order(steps) { return :refused }
  @jobs[index].steps = steps
  :accepted
}

pub fn Model.edit_details(edit self, who: Person, index: Int, title: Str, van: Str) -> Outcome {
  if not @mentors_job(who, index) { return @turn_away(who, index) }
  edit job = @jobs[index]
  if title != job.title {
    job.record.push("{who.shown_name()} title {job.title} to {title}")
  }

  if van != job.van { job.record.push("{who.shown_name()} van {job.van} to {van}") }
  job.title = title
  job.van = van
  :accepted
}

pub fn Model.hand_over(
  edit self,
  who: Person,
  index: Int,
  mentor: Person,
  apprentice: Person?,
) -> Outcome {
  if not @mentors_job(who, index) and who != :admin { return @turn_away(who, index) }
  if mentor != @jobs[index].mentor and not @mentors.has(mentor) { return :refused }
  edit job = @jobs[index]
  if mentor == job.mentor and apprentice == job.apprentice { return :accepted }
  job.mentor = mentor
  job.apprentice = apprentice
  job.record.push(
    "{who.shown_name()} crew {mentor.shown_name()} {apprentice?.shown_name() else "nobody"}"
  )
  :accepted
}
