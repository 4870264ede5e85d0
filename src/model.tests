// Plays generated days in the workshop against the server, and against a slow, plain model of the
// brief. The model shares no code with the server, and has to stay that way.
import calls { Seen }
import server/scenarios { wait }
import ./job { Target }
import ./main { play }
import ./outlook { Stage }
import ./step { Plan }
import ./steps
import ./today
import ./work
import ./workshop { Workshop, seen, workshop }

const step_count = 6

type Index = Int where 0 <= it < step_count
type Move = mark_done | take_back | approve | reopen

// `open_screen` leaves a screen open on a step, and `approve_there` presses Approve on it later.
type Event = make(Move, Index) | finish_what_is_ready | open_screen(Index) | approve_there

type Status = open | done | approved

type Model {
  covers: List<List<Int>>,
  statuses: List<Status> = List.filled(step_count, Status.open),
  done_order: List<Int> = [],  // The steps that are waiting, from the longest wait.
  changes: List<Int> = List.filled(step_count, 0),
}

fn Model.hides(self, top: Int, bottom: Int) -> Bool {
  @covers[top].any(below => below == bottom or @hides(below, bottom))
}

fn every_step() -> List<Int> { List.filled_by(step_count, i => i) }

fn Model.is_held(self, top: Int) -> Bool {
  every_step().any(bottom => @hides(top, bottom) and @statuses[bottom] != :approved)
}

fn Model.holds_up(self, bottom: Int) -> Int { every_step().count(top => @hides(top, bottom)) }

fn Model.stage(self, index: Int) -> Stage {
  match @statuses[index] {
    :open => if @is_held(index) { :held } else { :ready }
    :done => :to_inspect
    :approved => :approved
  }
}

fn Model.set(edit self, index: Int, status: Status) {
  if @statuses[index] == status { return }
  @statuses[index] = status
  @changes[index] += 1
  @done_order.retain(other => other != index)
  if status is :done { @done_order.push(index) }
}

// Returns whether the move is allowed.
fn Model.make(edit self, move: Move, index: Int) -> Bool {
  match (move, @stage(index)) {
    (:mark_done, :ready) => @set(index, :done)
    (:take_back, :to_inspect) => @set(index, :open)
    (:approve, :to_inspect) => @set(index, :approved)
    (:reopen, :to_inspect) | (:reopen, :approved) => for other in every_step() {
      if other == index or @hides(other, index) { @set(other, :open) }
    }
    else => return false
  }

  true
}

// Returns whether the server accepted the move.
fn send(shop: Workshop, move: Move, screen: Seen<Target>) -> Bool {
  reply = match move {
    :mark_done => shop.abe.post_call(Server.work.mark_done(screen))
    :take_back => shop.abe.post_call(Server.work.take_back(screen))
    :approve => shop.mia.post_call(Server.work.approve(screen))
    :reopen => shop.mia.post_call(Server.work.reopen(screen, "Again, please."))
  }

  expect reply.status() is 200 | 400
  wait(1s)
  reply.status() == 200
}

fn compare(shop: Workshop, id: Str, model: Model) {
  expect shop.stages(id) == every_step().map(index => model.stage(index))
  expect shop.mia.send(Server.today.get()).inspections
      .map(it => (Int(it.position), Int(it.holding_up)))
    == model.done_order.map(it => (it, model.holds_up(it))).sorted_by(it => -it.1)
}

test "the server agrees with the model" (links: List<(Index, Index)>, events: List<Event>)
    with scenarios {
  set_time_limit(3m)
  covers = every_step().map(top => {
    every_step()
      .filter(below => below < top and (links.has((top, below)) or links.has((below, top))))
  })

  play(() => {
    shop = workshop()
    id = shop.start_job("Floor")
    for indexes in covers {
      shop.mia.send(Server.steps.add(id, Plan { title: "Step", covers: indexes.map(it => it + 1) }))
    }

    var model = Model { covers }, old_screen = seen(shop.mia, id, 1), old_step = 0, old_changes = 0
    for event in events {
      match event {
        :make(move, index) =>
          expect send(shop, move, seen(shop.mia, id, index + 1)) == model.make(move, index)
        // Without this, few days would get beyond the first layer.
        :finish_what_is_ready => for index in every_step().reversed() {
          move: Move = if model.statuses[index] is :done { :approve } else { :mark_done }
          expect send(shop, move, seen(shop.mia, id, index + 1)) == model.make(move, index)
        }
        :open_screen(index) => (old_screen, old_step, old_changes) =
          (seen(shop.mia, id, index + 1), index, model.changes[index])
        :approve_there => {
          is_allowed = model.changes[old_step] == old_changes and model.make(:approve, old_step)
          expect send(shop, :approve, old_screen) == is_allowed
        }
      }

      compare(shop, id, model)
    }
  })
}
