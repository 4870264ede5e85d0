// Leaves a step's panel open on the mentor's tablet, while anything at all happens to the step.
import calls { Edit }
import sim
import test_tabs { BrowserTab, css }
import server/scenarios { wait }
import ./account { signed_in }
import ./crew
import ./job { Crew }
import ./main { play }
import ./people { invited }
import ./step { Plan }
import ./steps
import ./workshop { Workshop, workshop }

with scenarios, test_tabs

// The panel is the plywood's, which covers the bolts and finishes the job.
const bolts = 1
const plywood = 2

type Event = finish | approve | send_back | send_back_beneath | hand_over | reload | open | inspect

// `has_chosen` is whether the mentor asked to see the very work that's waiting now.
type Bench {
  shop: Workshop,
  job_id: Text,
  tablet: BrowserTab,
  reworks: Int = 0,
  has_chosen: Bool = false,
}

fn Bench.is_waiting(self) -> Bool { @shop.stages(@job_id)[1] is :to_inspect }

fn Bench.finish(self) {
  if @shop.stages(@job_id)[0] is :ready { @shop.complete(@job_id, [bolts]) }
  if @shop.stages(@job_id)[1] is :ready { @shop.mark_done(@job_id, plywood) }
}

fn Bench.send_back(edit self, step_id: Int) {
  if @shop.stages(@job_id)[1] is :ready | :held { return }
  @shop.send_back(@job_id, step_id)
  @reworks += 1
  @has_chosen = false
}

// The screen loses the job for a while, and then has it back.
fn Bench.hand_over_and_back(self, other_mentor_id: Text) {
  own = Crew { mentor_id: @shop.mia_id, apprentice_id: @shop.abe_id }
  (other, admin) = (Crew { ..own, mentor_id: other_mentor_id }, signed_in("admin"))
  _ = admin.send(Server.crew.change(@job_id, Edit.of(own, other)))
  wait(5s)
  _ = admin.send(Server.crew.change(@job_id, Edit.of(other, own)))
}

// Follows any of the links that lead to the panel.
fn Bench.open(edit self) {
  @has_chosen = @is_waiting()
  if @has_chosen and Sim.below(2) == 0 {
    @tablet.visit(if Sim.below(2) == 0 { "/" } else { "/jobs/{@job_id}" })
    @tablet.click("Inspect Plywood")
  } else {
    @tablet.visit("/jobs/{@job_id}")
    @tablet.click(
      if Sim.below(2) == 0 {
        css(".step-title", text: "Plywood")
      } else {
        css(".tile[data-layer='1'] a")
      }
    )
  }
}

// The parameter only makes this run many times.
test "a panel offers to approve redone work just when the mentor has chosen to see it" (_day: u8) {
  set_time_limit(5m)
  play(() => {
    (shop, (_, max_id)) = (workshop(), invited("max", :mentor))
    job_id = shop.start_job("Floor")
    shop.mia.send(Server.steps.add(job_id, Plan { title: "Bolts" }))
    shop.mia.send(Server.steps.add(job_id, Plan { title: "Plywood", covers: [bolts] }))
    var bench = Bench { shop, job_id, tablet: shop.mia.open_tab("/") }
    bench.open()
    for _ in 0..20 {
      match if Sim.below(3) == 0 { Event.finish } else { sim.one_of(Event.all) } {
        :finish => bench.finish()
        :approve => if bench.is_waiting() { shop.approve(job_id, plywood) }
        :send_back => bench.send_back(plywood)
        :send_back_beneath => bench.send_back(bolts)
        :hand_over => bench.hand_over_and_back(max_id)
        :reload => bench.tablet.reload()  // A tablet does this by itself to a tab that was idle.
        :open => bench.open()
        :inspect => if bench.is_waiting() and bench.reworks > 0 and not bench.has_chosen {
          bench.tablet.click("Inspect attempt {bench.reworks + 1}")
          bench.has_chosen = true
        }
      }

      wait(5s)
      expect bench.tablet.is_visible("Approve")
        == (bench.is_waiting() and (bench.reworks == 0 or bench.has_chosen))
    }
  })
}
