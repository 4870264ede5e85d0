// Plays generated days in the workshop against the server and against model.tests, and compares the
// two after each event.
import calls { Edit, Seen }
import sim
import server/scenarios { Reply, TestClient, kill, start, wait }
import ./account { signed_in }
import ./crew
import ./job { Crew, Details, Target }
import ./job_sheet { JobSheet }
import ./jobs
import ./main { play }
import ./model { Model, ModelJob, ModelStep, Move, Outcome, Person, Verdict }
import ./people { invited }
import ./record { ShownEntry }
import ./report { Answer, Remedy, Repair }
import ./reports
import ./step { Plan, Title }
import ./steps
import ./today
import ./work
import ./workshop { JobStep, details, no_photos, record_of, seen }

with scenarios

// `clients` and `user_ids` are by person, and `job_ids` goes with the model's jobs.
type Day { clients: List<TestClient>, user_ids: List<Text>, job_ids: List<Text> = [], model: Model }

// A step as someone's screen showed it.
data Screen { job: Int, step: ModelStep, seen: Seen<Target> }

fn begin_day() -> Day {
  admin = signed_in("admin")
  admin_id = copy admin.send(Server.people.list())[0].id
  everyone = [
    invited("mia", :mentor),
    invited("max", :mentor),
    invited("abe"),
    invited("bea"),
    (admin, admin_id),
  ]
  Day {
    clients: everyone.map(it => copy it.0),
    user_ids: everyone.map(it => copy it.1),
    model: Model { jobs: [], mentors: [:mia, :max, :admin] },
  }
}

fn Day.client(self, who: Person) -> read TestClient { @clients[Int(who)] }
fn Day.id_of(self, who: Person) -> Text { @user_ids[Int(who)] }

fn Day.sheet(self, job: Int) -> JobSheet {
  @client(:admin).send(Server.job_sheet.get(@job_ids[job]))
}

// ## Doing each thing to both

fn agree(reply: Reply, outcome: Outcome) {
  expect reply.status() == outcome.http_status
  wait(1s)  // so that no two steps have waited equally long
}

// `covers` has a list of ids for each step.
fn Day.start_job(edit self, mentor: Person, apprentice: Person, covers: [List<Int>]) {
  id = @client(mentor).send(Server.jobs.start(details("Floor"), @id_of(apprentice)))
  @job_ids.push(id)
  @model.jobs.push(ModelJob { mentor, apprentice })
  for ids in covers { @add(mentor, @job_ids.size - 1, ids) }
}

fn Day.add(edit self, who: Person, job: Int, covers: [Int]) {
  title: Title = "Step {@model.jobs[job].steps_added + 1}"
  reply = @client(who).post_call(Server.steps.add(@job_ids[job], Plan { title, covers }))
  agree(reply, @model.add(who, job, title, covers))
}

fn Day.open_screen(self, job: Int, position: Int) -> Screen {
  step = @model.jobs[job].steps[position]
  Screen { job, step, seen: seen(@client(:admin), JobStep { job_id: @job_ids[job], id: step.id }) }
}

// `by` is none for whoever usually makes this move.
fn Day.press(edit self, screen: Screen, move: Move, by: Person? = none) {
  job = copy @model.jobs[screen.job]
  usual = if move is :mark_done | :take_back { job.apprentice else :abe } else { job.mentor }
  (who, now) = (by else usual, Clock.now())
  reply = @client(who).post_call(match move {
    :mark_done => Server.work.mark_done(screen.seen)
    :take_back => Server.work.take_back(screen.seen)
    :approve => Server.work.approve(screen.seen, no_photos())
    :undo => Server.work.undo_approval(screen.seen)
    :reopen => Server.work.reopen(screen.seen, "Again, please.")
    :remove => Server.steps.remove(screen.seen)
  })

  agree(reply, @model.make(who, screen.job, move, screen.step, now))
}

fn Day.report(edit self, screen: Screen, by: Person? = none) {
  who = by else @model.jobs[screen.job].apprentice else :abe
  reply = @client(who).post_call(Server.reports.add(@job_ids[screen.job], screen.step.id, "Rust"))
  agree(reply, @model.report(who, screen.job, screen.step.id, "Rust"))
}

fn Day.answer(edit self, screen: Screen, number: Int, verdict: Verdict, by: Person? = none) {
  who = by else copy @model.jobs[screen.job].mentor
  remedy: Remedy = match verdict {
    :go_ahead => :go_ahead
    :rework => :rework
    :repair_first => :repair_first(Repair { title: "Repair" })
  }

  answer = Answer { remedy, reason: "I looked." }
  reply = @client(who).post_call(Server.reports.answer(screen.seen, number, answer))
  agree(reply, @model.answer(who, screen.job, number, screen.step, verdict, answer.reason))
}

// Opens one of the job's unanswered reports, if it has any, and answers it.
fn Day.answer_one(edit self, job: Int, choice: Int, verdict: Verdict, by: Person? = none) {
  unanswered = @model.jobs[job].unanswered()
  if unanswered.is_empty() { return }
  report = unanswered[choice % unanswered.size]
  position = @model.jobs[job].find(report.step_id) else panic("a reported step is kept")
  @answer(@open_screen(job, position), report.number, verdict, by: by)
}

// Answers the last report on this screen's step, whatever has become of either.
fn Day.answer_there(edit self, screen: Screen, verdict: Verdict, by: Person? = none) {
  last = @model.jobs[screen.job].reports.last_where(it => it.step_id == screen.step.id)?.number
  @answer(screen, last else 1, verdict, by: by)
}

// Without this, few days would get beyond the first layer.
fn Day.finish_what_is_ready(edit self, job: Int) {
  for position in reverse 0..@model.jobs[job].steps.size {
    screen = @open_screen(job, position)
    @press(screen, if screen.step.status is :done(_) { :approve } else { :mark_done })
  }
}

fn Day.revise(edit self, who: Person, job: Int, position: Int, title: Title, covers: [Int]) {
  shown = @sheet(job).steps[position]
  change = Edit.of(shown.plan, Plan { title, covers })
  reply = @client(who).post_call(Server.steps.revise(@job_ids[job], shown.id, change))
  agree(reply, @model.revise(who, job, position, title, covers))
}

fn Day.move(edit self, who: Person, job: Int, position: Int, before: Int?) {
  id = @model.jobs[job].steps[position].id
  reply = @client(who).post_call(Server.steps.move(@job_ids[job], id, before))
  agree(reply, @model.move(who, job, position, before))
}

fn Day.hand_over(edit self, who: Person, job: Int, mentor: Person, apprentice: Person?) {
  chosen = Crew { mentor_id: @id_of(mentor), apprentice_id: apprentice.map(it => @id_of(it)) }
  reply =
    @client(who).post_call(Server.crew.change(@job_ids[job], Edit.of(@sheet(job).crew, chosen)))
  agree(reply, @model.hand_over(who, job, mentor, apprentice))
}

fn Day.edit_details(edit self, who: Person, job: Int, chosen: Details) {
  reply =
    @client(who).post_call(Server.jobs.update(@job_ids[job], Edit.of(@sheet(job).details, chosen)))
  agree(reply, @model.edit_details(who, job, chosen.title, chosen.van))
}

fn Day.change_role(edit self, who: Person) {
  was_mentor = @model.mentors.has(who)
  @client(:admin)
    .send(Server.people.set_role(@id_of(who), if was_mentor { :apprentice } else { :mentor }))
  if was_mentor { @model.mentors.retain(other => other != who) } else { @model.mentors.push(who) }
}

// ## Comparing

fn Day.compare(self, viewers: [Person]) {
  for index, job in @model.jobs {
    sheet = @sheet(index)
    expect sheet.steps.map(it => {
      (
        it.id,
        Text(it.plan.title),
        it.plan.covers.sorted(),
        Text(it.stage.name),
        it.attempt,
        Int(it.over.size),
      )
    })
      == job.steps.map(it => {
        (it.id, copy it.title, copy it.covers, Text(job.stage(it)), it.attempt, job.holds_up(it))
      })

    for position, step in sheet.steps {
      known = job.steps[position]
      waits_for = sheet.unanswered.filter(it => it.holding_up.has(step.number)).map(it => it.number)
      expect waits_for == job.waits_for(known)
      expect step.is_reported == job.unanswered().any(it => it.step_id == known.id)
      expect step.in_the_way.map(number => sheet.steps[number - 1].id) == job.to_take_off(known)
      if known.status is :done(_) { expect step.frees == job.frees(position) }
    }

    expect record_of(@client(:admin), @job_ids[index]).map(line_of) == job.record
  }

  for who in viewers {
    agenda = @client(who).send(Server.today.get())
    under_way = List
      .filled_by(@job_ids.size, i => Int(i))
      .filter(i => @model.is_on(who, i) and not @model.jobs[i].is_finished())
    expect agenda.jobs.map(job => copy job.id) == under_way.map(i => copy @job_ids[i])
    expect agenda.inspections.map(
      it => (copy it.job_id, Int(it.position), Int(it.holding_up), it.report else 0)
    ) == @model.inspections(who).map(it => (copy @job_ids[it.0], it.1, it.2, it.3))
  }
}

fn line_of(shown: ShownEntry) -> Text {
  match shown.change {
    :step(it) => {
      covers =
        it.no_longer_covers.map(title => " -{title}") + it.now_covers.map(title => " +{title}")
      renamed = it.old_title.map(title => " (was {title})") else ""
      "{shown.name} {it.event.name} {it.step_id} {it.title}{renamed}{covers.join("")}"
    }
    :crew(it) => "{shown.name} crew {it.mentor} {it.apprentice else "nobody"}"
    :detail(it) => "{shown.name} {it.detail.name} {it.was} to {it.now}"
    :report(it) => "{shown.name} report {it.number} {it.step_id} {it.title}: {it.words}"
    :answer(it) => {
      remedy = match it.answer.remedy {
        :go_ahead => "go_ahead"
        :rework => "rework"
        :repair_first(_) => "repair_first"
      }

      "{shown.name} {remedy} {it.number} {it.step_id} {it.title}: {it.answer.reason}"
    }
  }
}

// ## One job, with a plan that changes only by repairs

const step_count = 6

type Index = Int where 0 <= it < step_count
type Decision = Move where it != :remove

// `open_screen` leaves a screen open on a step, and `press_there` presses a button on it later.
type Event =
  | make(Decision, Index)
  | finish_what_is_ready
  | open_screen(Index)
  | press_there(Decision)
  | report(Index)
  | answer(Index, Verdict)
  | answer_there(Verdict)
  | wait_five_minutes

test "the server agrees with the model on one job" (
  links: List<(Index, Index)>,
  events: List<Event>,
) {
  set_time_limit(3m)
  covers = List.filled_by(step_count, top => {
    List
      .filled_by(top, below => Int(below))
      .filter(below => links.has((top, below)) or links.has((below, top)))
      .map(below => below + 1)
  })

  play(() => {
    var day = begin_day()
    day.start_job(:mia, :abe, covers)
    var old_screen = day.open_screen(0, 0)
    for event in events {
      match event {
        :make(move, index) => day.press(day.open_screen(0, index), move)
        :finish_what_is_ready => day.finish_what_is_ready(0)
        :open_screen(index) => old_screen = day.open_screen(0, index)
        :press_there(move) => day.press(old_screen, move)
        :report(index) => day.report(day.open_screen(0, index))
        :answer(index, verdict) => day.answer_one(0, index, verdict)
        :answer_there(verdict) => day.answer_there(old_screen, verdict)
        :wait_five_minutes => wait(5m)
      }

      day.compare([:mia])
    }
  })
}

// ## The whole shop, where plans, crews and roles change in the middle of the work

fn one_in(n: Int) -> Bool { Sim.below(n) == n - 1 }
fn some_of(ids: [Int]) -> List<Int> { ids.filter(_ => one_in(2)) }

fn Day.anything_happens(edit self, edit old_screen: Screen) {
  job = Sim.below(@job_ids.size)
  known = copy @model.jobs[job]
  stranger: Person? = if one_in(6) { sim.one_of(Person.all) } else { none }
  planner = stranger else known.mentor
  ids = known.steps.map(step => step.id)
  if ids.is_empty() { return @add(planner, job, []) }
  position = Sim.below(ids.size)
  match Sim.below(34) {
    0..=3 => @finish_what_is_ready(job)
    4..=8 => @press(@open_screen(job, position), sim.one_of(Move.all), by: stranger)
    9 => old_screen = @open_screen(job, position)
    10 | 11 => @press(old_screen, sim.one_of(Move.all), by: stranger)
    12 => @add(
      planner,
      job,
      some_of(if one_in(4) { ids + [old_screen.step.id + 100] } else { ids }),
    )
    13 => @revise(
      planner,
      job,
      position,
      if one_in(2) { "Panel" } else { @sheet(job).steps[position].plan.title },
      some_of(if one_in(4) { ids[..] } else { ids[..position] }),
    )
    14 => {
      same = copy @sheet(job).steps[position].plan
      @revise(planner, job, position, same.title, same.covers)
    }
    15 | 16 => @move(planner, job, position, ids.get(Sim.below(ids.size + 1)))
    17 | 18 => {
      mentor = sim.one_of(if one_in(4) { Person.all[..] } else { @model.mentors[..] })
      apprentice: Person? = if one_in(8) {
        none
      } else {
        sim.one_of(Person.all.filter(it => it != mentor))
      }

      @hand_over(if one_in(2) { :admin } else { planner }, job, mentor, apprentice)
    }
    19 | 20 => @edit_details(planner, job, Details {
      title: sim.one_of(["Floor", "Ramp"]),
      van: sim.one_of(["Sienna 4KX", "Odyssey"]),
      notes: sim.one_of(["", "Blue."]),
    })
    21 | 22 =>
      @report(if one_in(3) { copy old_screen } else { @open_screen(job, position) }, by: stranger)
    23..=27 => @answer_one(job, position, sim.one_of(Verdict.all), by: stranger)
    28 => @answer_there(old_screen, sim.one_of(Verdict.all), by: stranger)
    29..=31 => {
      approved = known.steps.find_last_where(step => step.status is :approved)
      @press(@open_screen(job, approved else position), :undo, by: stranger)
    }
    32 => wait(5m)
    else => if one_in(4) {
      kill()
      start([])
    } else {
      @change_role(sim.one_of([Person.mia, :max, :abe, :bea]))
    }
  }
}

// The parameter only makes this run many times. Each day is chosen as it goes, to fit the jobs.
test "the server agrees with the model on three jobs, as their plans and crews change" (_day: u8) {
  set_time_limit(5m)
  play(() => {
    var day = begin_day()
    for (mentor, apprentice) in [(Person.mia, Person.abe), (:mia, :bea), (:max, :abe)] {
      day.start_job(
        mentor,
        apprentice,
        List.filled_by(4, top => some_of(List.filled_by(top, i => i + 1))),
      )
    }

    var old_screen = day.open_screen(0, 0)
    for _ in 0..90 {
      day.anything_happens(edit old_screen)
      day.compare(Person.all)
    }
  })
}
