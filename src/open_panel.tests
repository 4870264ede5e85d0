// Leaves a step's panel open on the mentor's tablet, while anything at all happens to the step.
import sim
import test_tabs { BrowserTab, css }
import server/scenarios { wait }
import ./account { signed_in }
import ./main { play }
import ./people { invited }
import ./photos
import ./workshop {
  JobStep, ShortJob, Workshop, add_photo, album_of, hand_over, panel_of, workshop,
}

with scenarios, test_tabs

type Event = finish | approve | send_back | send_back_beneath | hand_over | reload | open | inspect

// The panel is the floor's, which covers the bolts and finishes the job. `has_chosen` is whether
// the mentor asked to see the very work that's waiting now, and `has_missed_photos` whether the
// apprentice has added or removed one since she last chose to look.
type Bench {
  shop: Workshop,
  job: ShortJob,
  tablet: BrowserTab,
  reworks: Int = 0,
  has_chosen: Bool = false,
  has_missed_photos: Bool = false,
}

fn new_bench() -> Bench {
  shop = workshop()
  var bench = Bench { shop, job: shop.start_short_job(), tablet: shop.mia.open_tab("/") }
  bench.open()
  bench
}

fn Bench.is_waiting(self) -> Bool { @shop.stages(@job.id)[1] is :to_inspect }

fn Bench.finish(self) {
  if @shop.stages(@job.id)[0] is :ready { @shop.complete([@job.bolts]) }
  if @shop.stages(@job.id)[1] is :ready { @shop.mark_done(@job.floor) }
}

fn Bench.send_back(edit self, step: JobStep) {
  if @shop.stages(@job.id)[1] is :ready | :held { return }
  @shop.send_back(step)
  @reworks += 1
  @has_chosen = false
}

// The screen loses the job for a while, and then has it back.
fn Bench.hand_over_and_back(self, other_mentor_id: Text) {
  admin = signed_in("admin")
  hand_over(admin, @job.id, other_mentor_id, @shop.abe_id)
  wait(5s)
  hand_over(admin, @job.id, @shop.mia_id, @shop.abe_id)
}

// Follows any of the links that lead to the panel.
fn Bench.open(edit self) {
  @has_chosen = @is_waiting()
  @has_missed_photos = false
  if @has_chosen and Sim.below(2) == 0 {
    @tablet.visit(if Sim.below(2) == 0 { "/" } else { "/jobs/{@job.id}" })
    @tablet.click("Inspect Floor")
  } else {
    @tablet.visit("/jobs/{@job.id}")
    @tablet.click(
      if Sim.below(2) == 0 {
        css(".step-title", text: "Floor")
      } else {
        css(".tile[data-layer='1'] a")
      }
    )
  }
}

fn Bench.is_unopened_rework(self) -> Bool { @is_waiting() and @reworks > 0 and not @has_chosen }

fn Bench.look_again(edit self) {
  if @is_unopened_rework() {
    @tablet.click("Inspect attempt {@reworks + 1}")
  } else if @is_waiting() and @has_missed_photos {
    @tablet.click("Look again")
  } else {
    return
  }

  @has_chosen = true
  @has_missed_photos = false
}

fn Bench.anything_happens(edit self, other_mentor_id: Text) {
  match if Sim.below(3) == 0 { Event.finish } else { sim.one_of(Event.all) } {
    :finish => @finish()
    :approve => if @is_waiting() { @shop.approve(@job.floor) }
    :send_back => @send_back(@job.floor)
    :send_back_beneath => @send_back(@job.bolts)
    :hand_over => @hand_over_and_back(other_mentor_id)
    :reload => @tablet.reload()  // A tablet does this by itself to a tab that was idle.
    :open => @open()
    :inspect => @look_again()
  }
}

// Either of the crew adds a photo or removes one, and the mentor does that on another device.
fn Bench.change_photos(edit self) {
  if @shop.stages(@job.id)[1] is :approved { return }
  is_abe = Sim.below(3) > 0
  person = if is_abe { copy @shop.abe } else { copy @shop.mia }
  own = album_of(person, @job.floor).photos.filter(it => it.may_remove)
  if own.size > Sim.below(3) {
    person.send(Server.photos.remove(@job.id, @job.floor.id, own[Sim.below(own.size)].id))
  } else {
    add_photo(person, @job.floor, attempt: @reworks + 1)
  }

  if is_abe { @has_missed_photos = true }
}

// In each of these, the parameter only makes it run many times.
test "a panel offers to approve redone work just when the mentor has chosen to see it" (_day: u8) {
  set_time_limit(5m)
  play(() => {
    var bench = new_bench()
    (_, max_id) = invited("max", :mentor)
    for _ in 0..20 {
      bench.anything_happens(max_id)
      wait(5s)
      expect bench.tablet.is_visible("Approve")
        == (bench.is_waiting() and (bench.reworks == 0 or bench.has_chosen))
    }
  })
}

test "a panel approves just when nobody else has changed the photos since the mentor looked" (
  _day: u8,
) {
  set_time_limit(5m)
  play(() => {
    var bench = new_bench()
    (_, max_id) = invited("max", :mentor)
    for _ in 0..24 {
      if Sim.below(3) == 0 { bench.change_photos() } else { bench.anything_happens(max_id) }
      wait(5s)
      may_approve =
        bench.is_waiting() and not bench.is_unopened_rework() and not bench.has_missed_photos
      expect (bench.tablet.is_visible("Approve") and not bench.tablet.is_disabled("Approve"))
        == may_approve

      if may_approve and Sim.below(4) == 0 {
        bench.tablet.click("Approve")
        expect bench.shop.stages(bench.job.id)[1] is :approved
        bench.open()
      }
    }
  })
}

// The panel is opened by a link, by Forward, or by an address that has no attempt.
test "a panel says that a step was reworked after it was opened only if it was" (_day: u8) {
  set_time_limit(5m)
  play(() => {
    var bench = new_bench(), reworks_when_opened = 0, was_linked = true, can_go_forward = false
    for _ in 0..16 {
      match Sim.below(6) {
        0 => bench.send_back(sim.one_of([bench.job.bolts, bench.job.floor]))
        1 | 2 => bench.finish()
        3 => match bench.shop.stages(bench.job.id)[1] {
          :to_inspect => bench.shop.approve(bench.job.floor)
          :approved => bench.shop.undo(bench.job.floor)
          else => {}
        }
        4 if was_linked and not can_go_forward => {
          bench.tablet.back()
          can_go_forward = true
        }
        else => {
          was_linked = can_go_forward or Sim.below(2) == 0
          if can_go_forward {
            bench.tablet.forward()
          } else if was_linked {
            bench.open()
          } else {
            bench.tablet.visit(panel_of(bench.job.floor))
          }

          can_go_forward = false
          reworks_when_opened = bench.reworks
        }
      }

      wait(5s)
      if bench.reworks == reworks_when_opened {
        expect not bench.tablet.has_text(css("body"), "reworked")
      }
    }
  })
}
