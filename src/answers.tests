// The mentor's answers to reports, as the server takes them.
import calls { Seen }
import tasks
import server/scenarios
import ./account { joined, signed_in }
import ./jobs { Heading }
import ./main { play }
import ./people { invited }
import ./photos { upload }
import ./reports
import ./step { Plan }
import ./steps
import ./work
import ./workshop {
  details, go_ahead, hand_over, no_photos, record_of, repair_first, rework, seen, step_of, workshop,
}

with scenarios

test "Repair first is refused whole on a job with 100 steps, and accepted on one with 99" {
  set_time_limit(2m)
  play(() => {
    shop = workshop()
    job = shop.start_carpeting()
    for _ in 5..100 {
      shop.mia.send(Server.steps.add(job.id, Plan { title: "Trim" }))
    }

    shop.complete([job.bolts, job.wiring])
    shop.report(job.floor, "Rust hole")
    expect shop.answer(job.floor, 1, repair_first) fails e
      and e.message == "A job can have up to 100 steps."
    expect record_of(shop.mia, job.id).size == 5 and shop.stages(job.id)[2] is :held

    shop.remove(job.labels)
    shop.answer(job.floor, 1, repair_first)
    expect shop.stages(job.id).size == 100
  })
}

test "each report needs its own answer, and both outlast their step" {
  play(() => {
    shop = workshop()
    job = shop.start_carpeting()
    shop.complete([job.bolts, job.wiring])
    shop.abe.send(Server.reports.add(job.id, job.floor.id, "Rust hole", upload()))
    shop.report(job.floor, "Damp")
    shop.answer(job.floor, 1)
    expect shop.stages(job.id)[2] is :held
    removal = Server.steps.remove(seen(shop.mia, job.floor))
    expect shop.mia.send(removal) fails e
      and e.message == "This step can't be removed while it has an unanswered report."
    expect shop.answer(job.floor, 1) fails e
      and e.message == "That report has already been answered."

    shop.answer(job.floor, 2)
    shop.mia.send(removal)
    told = record_of(shop.abe, job.id).filter_map(entry => match entry.change {
      :report(it) => some("report {it.number} {it.title}: {it.words}")
      :answer(it) => some("answer {it.number} {it.title}: {it.answer.reason}")
      else => none
    })

    expect told == [
      "report 1 Floor: Rust hole",
      "report 2 Floor: Damp",
      "answer 1 Floor: Only the sleeve",
      "answer 2 Floor: Only the sleeve",
    ]
    expect shop.abe.get("/report_photos/{job.id}/1").status() == 200
    expect joined("ada").get("/report_photos/{job.id}/1").status() == 404
  })
}

test "a job whose only report has been answered can't be deleted" {
  play(() => {
    shop = workshop()
    job = shop.start_carpeting()
    shop.report(job.labels)
    shop.answer(job.labels, 1)
    heading = Seen.of(Heading { id: job.id, details: details("Carpeting") })
    expect not shop.mia.send(Server.jobs.may_delete(job.id))
    expect shop.mia.send(Server.jobs.delete(heading)) fails e
      and e.message.contains("has to be kept")
  })
}

test "an answer is refused if its step has changed since it was shown, or is another step" {
  play(() => {
    shop = workshop()
    job = shop.start_carpeting()
    shop.mark_done(job.bolts)
    shop.report(job.bolts)
    shown = seen(shop.mia, job.bolts)
    shop.abe.send(Server.work.take_back(shown))
    expect shop.mia.send(Server.reports.answer(shown, 1, go_ahead)) fails e
      and e.code == "changed_elsewhere"
    expect shop.answer(job.wiring, 1) fails e and e.kind is :invalid
    expect shop.stages(job.id)[0] is :held
    shop.answer(job.bolts, 1)
    expect shop.stages(job.id)[0] is :ready
  })
}

test "only the job's mentor answers, and always with a reason" {
  play(() => {
    shop = workshop()
    job = shop.start_carpeting()
    shop.report(job.bolts)
    answer = Server.reports.answer(seen(shop.mia, job.bolts), 1, go_ahead)
    for other in [copy shop.abe, signed_in("admin")] {
      expect other.send(answer) fails e
        and e.message == "Only this job's mentor can answer its reports."
    }

    expect invited("max", :mentor).0.send(answer) fails e and e.kind is :not_found

    // These are reasons that the page's types would have stopped.
    body = shop.mia.new_call(answer).body
    for (reason, status) in [
      ("", 400),
      (" ", 400),
      ("é".repeat(2_001), 400),
      ("é".repeat(2_000), 200),
    ] {
      expect record_of(shop.mia, job.id).size == 1
      expect shop.mia.post("/_calls/reports/answer", body.replace(go_ahead.reason, reason)).status()
        == status
    }
  })
}

test "a report outlasts a handover, and whoever made it can't answer it" {
  play(() => {
    (shop, admin, (ada, ada_id)) = (workshop(), signed_in("admin"), invited("ada"))
    job = shop.start_carpeting()
    shop.report(job.bolts)
    admin.send(Server.people.set_role(shop.abe_id, :mentor))
    hand_over(admin, job.id, shop.abe_id, ada_id)

    shown = seen(ada, job.bolts)
    answer = Server.reports.answer(shown, 1, go_ahead)
    expect shop.abe.send(answer) fails e
      and e.message == "You made this report yourself, so another mentor has to answer it."
    expect shop.mia.send(answer) fails e and e.kind is :not_found
    expect ada.send(Server.work.mark_done(shown)) fails e and e.message.contains("reported")

    hand_over(shop.abe, job.id, shop.mia_id, ada_id)
    shop.mia.send(answer)
    ada.send(Server.work.mark_done(shown))
  })
}

test "of answers that race, just one goes through" {
  play(() => {
    shop = workshop()
    job = shop.start_carpeting()
    shop.report(job.bolts)
    shown = seen(shop.mia, job.bolts)
    racers = [go_ahead, repair_first, repair_first].map(it => Server.reports.answer(shown, 1, it))
    simulate(only: [], () => {
      statuses = tasks.map_index(3, i => shop.mia.post_call(racers[i]).status())
      expect statuses.sorted() == [200, 400, 400]
      expect (shop.stages(job.id).size, record_of(shop.mia, job.id).size)
        == if statuses[0] == 200 { (5, 2) } else { (6, 3) }
    })
  })
}

test "if an approval races a report on the work beneath, it's never recorded after it" {
  play(() => {
    shop = workshop()
    job = shop.start_carpeting()
    shop.complete([job.bolts, job.wiring])
    shop.mark_done(job.floor)
    racers = [
      (copy shop.mia, Server.work.approve(seen(shop.mia, job.floor), no_photos())),
      (copy shop.abe, Server.reports.add(job.id, job.wiring.id, "Nicked")),
    ]
    simulate(only: [], () => {
      statuses = tasks.map_index(2, i => racers[i].0.post_call(racers[i].1).status())
      expect statuses[1] == 200
      expect (shop.stages(job.id)[2] is :approved) == (statuses[0] == 200)
      expect record_of(shop.mia, job.id).last()?.change is some(:report(_))
    })
  })
}

test "a report and its answer are each saved whole and once, through crashes and failing disks" {
  set_time_limit(2m)
  play(() => {
    shop = workshop()
    job = shop.start_carpeting()
    shop.complete([job.bolts, job.wiring, job.floor])
    calls_in_turn = [
      (
        shop.abe.with_header("idempotency-key", "report"),
        Server.reports.add(job.id, job.bolts.id, "Spins", upload()),
      ),
      (
        shop.mia.with_header("idempotency-key", "answer"),
        Server.reports.answer(seen(shop.mia, job.bolts), 1, rework),
      ),
    ]

    troubled = each(0, 1)
    for i, (person, call) in calls_in_turn {
      if i == troubled { _ = simulate(() => person.post_call(call)) }
      person.send(call)
    }

    expect shop.stages(job.id) == [:ready, :approved, :held, :held, :ready]
    expect step_of(shop.mia, job.floor).attempt == 2 and record_of(shop.mia, job.id).size == 10
    expect shop.mia.get("/report_photos/{job.id}/1").status() == 200
  })
}
