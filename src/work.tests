import calls { Edit }
import tasks
import server/scenarios { anonymous, kill, start }
import ./account { joined, signed_in }
import ./main { play }
import ./people { invited }
import ./step { Plan }
import ./steps
import ./workshop { no_photos, record_of, seen, step_of, workshop }

with scenarios

test "the server holds back a covering step until the work beneath is approved" {
  play(() => {
    shop = workshop()
    job = shop.start_floor()
    shop.complete([job.bolts])
    shop.mark_done(job.wiring)
    expect shop.mark_done(job.plywood) fails e
      and e.message == "Don't cover it yet: “Wiring” hasn't been approved."
    shop.approve(job.wiring)
    shop.mark_done(job.plywood)
    expect shop.stages(job.id) == [:approved, :approved, :to_inspect, :held, :ready]
  })
}

test "only the job's mentor inspects, and only its apprentice does the work" {
  play(() => {
    shop = workshop()
    job = shop.start_floor()
    shop.mark_done(job.bolts)
    (waiting, ready) = (seen(shop.mia, job.bolts), seen(shop.mia, job.wiring))
    outsiders = [signed_in("admin"), invited("max", :mentor).0, joined("sam"), anonymous()]
    for other in outsiders[..] + [copy shop.abe] {
      expect other.send(Server.work.approve(waiting, no_photos())) fails _
      expect other.send(Server.work.reopen(waiting, "No.")) fails _
    }

    for other in outsiders[..] + [copy shop.mia] {
      expect other.send(Server.work.mark_done(ready)) fails _
      expect other.send(Server.work.take_back(waiting)) fails _
    }

    expect shop.abe.send(Server.work.approve(waiting, no_photos())) fails e
      and e.message == "Only this job's mentor can approve its steps or ask for rework."
    expect shop.stages(job.id) == [:to_inspect, :ready, :held, :held, :ready]
  })
}

test "a mentor who is made an apprentice can no longer approve" {
  play(() => {
    shop = workshop()
    job = shop.start_floor()
    shop.mark_done(job.bolts)
    waiting = seen(shop.mia, job.bolts)
    signed_in("admin").send(Server.people.set_role(shop.mia_id, :apprentice))
    expect shop.mia.send(Server.work.approve(waiting, no_photos())) fails e and e.kind is :not_found
  })
}

test "an approval from before the rework is refused, at every point after it and after a restart" {
  play(() => {
    shop = workshop()
    job = shop.start_floor()
    shop.mark_done(job.bolts)
    late_approval = Server.work.approve(seen(shop.mia, job.bolts), no_photos())
    shop.send_back(job.bolts)
    expect shop.mia.send(late_approval) fails e and e.code == "changed_elsewhere"
    shop.mark_done(job.bolts)
    kill()
    start([])
    expect shop.mia.send(late_approval) fails e
      and e.message.starts_with("This step has changed since your screen showed it")
    expect shop.stages(job.id)[0] is :to_inspect
  })
}

test "so is an approval of a step that was reopened only because of the work beneath it" {
  play(() => {
    shop = workshop()
    job = shop.start_floor()
    shop.complete([job.bolts, job.wiring, job.plywood, job.decal])
    shop.mark_done(job.vinyl)
    late_approval = Server.work.approve(seen(shop.mia, job.vinyl), no_photos())
    shop.send_back(job.wiring)
    expect shop.stages(job.id) == [:approved, :ready, :held, :held, :approved]
    shop.complete([job.wiring, job.plywood])
    shop.mark_done(job.vinyl)
    expect shop.mia.send(late_approval) fails e and e.code == "changed_elsewhere"
  })
}

test "so is an approval of work that the apprentice took back and did again" {
  play(() => {
    shop = workshop()
    job = shop.start_floor()
    shop.mark_done(job.bolts)
    first_try = seen(shop.mia, job.bolts)
    shop.abe.send(Server.work.take_back(first_try))
    shop.mark_done(job.bolts)
    expect shop.mia.send(Server.work.approve(first_try, no_photos())) fails e
      and e.code == "changed_elsewhere"
  })
}

test "a reason for rework lasts when the work beneath is reopened before it's inspected" {
  play(() => {
    shop = workshop()
    job = shop.start_floor()
    shop.complete([job.bolts, job.wiring, job.plywood])
    shop.send_back(job.plywood, "A screw is in the wiring.")
    shop.mark_done(job.plywood)
    shop.send_back(job.bolts)
    expect step_of(shop.abe, job.plywood).setback == some(:sent_back("A screw is in the wiring."))

    // The mentor asked for nothing new on the plywood, and the record says so.
    expect record_of(shop.abe, job.id).last()?.change is some(:step(it))
      and (it.step_id, it.event, it.note) == (job.plywood.id, :uncovered, "")
  })
}

test "a step isn't marked done from a screen that shows its old instructions" {
  play(() => {
    shop = workshop()
    job = shop.start_floor()
    late_mark = Server.work.mark_done(seen(shop.abe, job.bolts))
    stricter = Edit.of(Plan { title: "Bolts" }, Plan { title: "Bolts", instructions: "Grade 8." })
    _ = shop.mia.send(Server.steps.revise(job.id, job.bolts.id, stricter))
    expect shop.abe.send(late_mark) fails e and e.code == "changed_elsewhere"
    expect shop.stages(job.id)[0] is :ready
  })
}

test "nor is it marked done from a screen that was opened before the rework" {
  play(() => {
    shop = workshop()
    job = shop.start_floor()
    late_mark = Server.work.mark_done(seen(shop.abe, job.bolts))
    shop.mark_done(job.bolts)
    shop.send_back(job.bolts)
    expect shop.abe.send(late_mark) fails e and e.code == "changed_elsewhere"
    expect shop.stages(job.id)[0] is :ready
  })
}

test "a screen that shows the first attempt can't take back or reopen the second" {
  play(() => {
    shop = workshop()
    job = shop.start_floor()
    shop.mark_done(job.bolts)
    first_try = seen(shop.abe, job.bolts)
    shop.send_back(job.bolts)
    shop.mark_done(job.bolts)
    expect shop.abe.send(Server.work.take_back(first_try)) fails e and e.code == "changed_elsewhere"
    expect shop.mia.send(Server.work.reopen(first_try, "It's loose.")) fails e
      and e.code == "changed_elsewhere"
    expect shop.stages(job.id)[0] is :to_inspect
  })
}

test "if the floor goes down as the bolts are reopened, it ends up open whichever comes first" {
  play(() => {
    shop = workshop()
    job = shop.start_floor()
    shop.complete([job.bolts, job.wiring])
    racers = [
      (copy shop.abe, Server.work.mark_done(seen(shop.abe, job.plywood))),
      (copy shop.mia, Server.work.reopen(seen(shop.mia, job.bolts), "Wrong grade.")),
    ]
    simulate(only: [], () => {
      replies = tasks.map_index(2, i => racers[i].0.post_call(racers[i].1))
      expect shop.stages(job.id) == [:ready, :approved, :held, :held, :ready]
      expect step_of(shop.mia, job.plywood).attempt
        == if replies[0].status() == 200 { 2 } else { 1 }
    })
  })
}

test "of an approval, a request for rework and a take-back that race, just one goes through" {
  play(() => {
    shop = workshop()
    job = shop.start_floor()
    shop.mark_done(job.bolts)
    waiting = seen(shop.mia, job.bolts)
    racers = [
      (copy shop.mia, Server.work.approve(waiting, no_photos())),
      (copy shop.mia, Server.work.reopen(waiting, "Wrong grade.")),
      (copy shop.abe, Server.work.take_back(waiting)),
    ]
    simulate(only: [], () => {
      statuses = tasks.map_index(3, i => racers[i].0.post_call(racers[i].1).status())
      expect statuses.sorted() == [200, 400, 400]
      expect (shop.stages(job.id)[0] is :approved) == (statuses[0] == 200)
    })
  })
}

test "rework reopens all the layers once, even if the server crashes or its disk fails" {
  play(() => {
    shop = workshop()
    job = shop.start_floor()
    shop.complete([job.bolts, job.wiring, job.plywood, job.vinyl])
    same_call = shop.mia.with_header("idempotency-key", "first-rework")
    rework = Server.work.reopen(seen(shop.mia, job.bolts), "Wrong grade.")
    _ = simulate(() => same_call.post_call(rework))
    same_call.send(rework)
    expect shop.stages(job.id) == [:ready, :approved, :held, :held, :ready]
    expect step_of(shop.mia, job.vinyl).attempt == 2
  })
}
