// Undoing an approval, as the server takes it.
import tasks
import server/scenarios { kill, start, wait }
import ./account { signed_in }
import ./entry { StepEvent }
import ./main { play }
import ./people { invited }
import ./photos
import ./record { ShownEntry }
import ./today
import ./work
import ./workshop {
  add_photo, album_of, first_photo_address, hand_over, record_of, seen, step_of, workshop,
}
import ./job_sheet

with scenarios

fn events(entries: [ShownEntry]) -> List<StepEvent> {
  entries.filter_map(shown => if shown.change is :step(it) { some(it.event) } else { none })
}

test "an undo leaves the step waiting as it was, and a new approval has its own ten minutes" {
  play(() => {
    shop = workshop()
    job = shop.start_mirrors()
    shop.mark_done(job.bolts, "45 Nm")
    marked = step_of(shop.mia, job.bolts).mark
    wait(20m)
    shop.approve(job.bolts)
    wait(2m)
    shop.undo(job.bolts)
    step = step_of(shop.abe, job.bolts)
    expect step.attempt == 1 and step.mark == marked
    expect marked is some(mark) and (mark.name, mark.note) == ("abe", "45 Nm")
    expect shop.stages(job.id) == [:to_inspect, :held, :ready, :ready]
    expect events(record_of(shop.mia, job.id)) == [:done, :approved, :approval_undone]

    wait(18m)
    shop.approve(job.bolts)
    wait(5m)
    shop.undo(job.bolts)
    expect step_of(shop.abe, job.bolts).mark == marked
  })
}

test "an undo is accepted until ten minutes are up, even after a restart" {
  play(() => {
    shop = workshop()
    job = shop.start_mirrors()
    shop.complete([job.labels])
    undo = Server.work.undo_approval(seen(shop.mia, job.labels))
    kill()
    start([])
    if each(true, false) {
      shop.wait_from_mark(job.labels, 10m - 1s)
      shop.mia.send(undo)
      expect shop.stages(job.id)[2] is :to_inspect
    } else {
      shop.wait_from_mark(job.labels, 10m)
      expect shop.mia.send(undo) fails e
        and e.message
          == "An approval can only be undone for ten minutes. You can still ask for rework."
      expect events(record_of(shop.mia, job.id)) == [:done, :approved]
    }
  })
}

test "the step returns to the mentor's list, having waited since it was marked done" {
  play(() => {
    shop = workshop()
    job = shop.start_mirrors()
    shop.mark_done(job.labels)
    wait(5m)
    shop.mark_done(job.mirrors)
    wait(5m)
    shop.approve(job.labels)
    wait(1m)
    shop.undo(job.labels)
    listed = shop.mia.send(Server.today.get()).inspections
    expect listed.map(it => (Int(it.position), Int(it.holding_up))) == [(2, 0), (3, 0)]
  })
}

test "an undo makes a finished job unfinished, until the step is approved again" {
  play(() => {
    shop = workshop()
    job = shop.start_mirrors()
    shop.complete([job.bolts, job.floor, job.labels, job.mirrors])
    wait(1m)
    shop.undo(job.mirrors)
    expect shop.stages(job.id) == [:approved, :approved, :approved, :to_inspect]
    for person in [copy shop.mia, copy shop.abe] {
      expect person.send(Server.today.get()).jobs is [listed]
        and listed.id == job.id
        and not listed.is_finished
    }

    shop.approve(job.mirrors)
    expect shop.mia.send(Server.job_sheet.get(job.id)).is_finished
  })
}

test "only the job's present mentor undoes an approval, and only one that they gave" {
  play(() => {
    (shop, (max, max_id)) = (workshop(), invited("max", :mentor))
    job = shop.start_mirrors()
    shop.complete([job.labels])
    undo = Server.work.undo_approval(seen(shop.mia, job.labels))
    for other in [copy shop.abe, signed_in("admin")] {
      expect other.send(undo) fails e and e.kind is :forbidden
    }

    expect max.send(undo) fails e and e.kind is :not_found
    wait(1m)
    hand_over(signed_in("admin"), job.id, max_id, shop.abe_id)
    expect shop.mia.send(undo) fails e and e.kind is :not_found
    expect max.send(undo) fails e and e.message.starts_with("You can only undo an approval that")
    expect step_of(max, job.labels).stage is :approved

    hand_over(signed_in("admin"), job.id, shop.mia_id, shop.abe_id)
    shop.mia.send(undo)
  })
}

test "an undo is refused if the step has changed since it was shown, or isn't approved" {
  play(() => {
    shop = workshop()
    job = shop.start_mirrors()
    shop.complete([job.labels])
    from_desk = Server.work.undo_approval(seen(shop.mia, job.labels))
    shop.undo(job.labels)
    shop.approve(job.labels)
    expect shop.mia.send(from_desk) fails e and e.code == "changed_elsewhere"
    shop.mark_done(job.bolts)
    expect shop.undo(each(job.mirrors, job.bolts)) fails e
      and e.message == "That step isn't approved, so there's nothing to undo."
    expect shop.stages(job.id) == [:to_inspect, :held, :approved, :ready]
  })
}

test "an undo is refused while the work is covered, and accepted once it's clear" {
  play(() => {
    shop = workshop()
    job = shop.start_mirrors()
    shop.complete([job.bolts, job.floor])
    refusal =
      "This approval can't be undone while “Floor” covers the work. You can still ask for rework."
    expect shop.undo(job.bolts) fails e and e.message == refusal
    shop.undo(job.floor)
    expect shop.undo(job.bolts) fails e and e.message == refusal
    shop.take_back(job.floor)
    shop.undo(job.bolts)
    expect shop.stages(job.id) == [:to_inspect, :held, :ready, :ready]
  })
}

test "if the floor goes down as the bolts' approval is undone, just one goes through" {
  play(() => {
    shop = workshop()
    job = shop.start_short_job()
    shop.complete([job.bolts])
    racers = [
      (copy shop.abe, Server.work.mark_done(seen(shop.abe, job.floor))),
      (copy shop.mia, Server.work.undo_approval(seen(shop.mia, job.bolts))),
    ]
    simulate(only: [], () => {
      statuses = tasks.map_index(2, i => racers[i].0.post_call(racers[i].1).status())
      expect (statuses == [200, 400] and shop.stages(job.id) == [:approved, :to_inspect])
        or (statuses == [400, 200] and shop.stages(job.id) == [:to_inspect, :held])
    })
  })
}

test "a report doesn't stop an undo, and then holds the step" {
  play(() => {
    shop = workshop()
    job = shop.start_mirrors()
    shop.complete([job.bolts])
    shop.report(job.bolts)
    shop.undo(job.bolts)
    expect shop.approve(job.bolts) fails e and e.message.starts_with("A problem has been reported")
  })
}

test "the photos that an approval made final outlast its undo, and later ones aren't final" {
  play(() => {
    shop = workshop()
    job = shop.start_mirrors()
    add_photo(shop.abe, job.bolts)
    shop.complete([job.bolts])
    shop.undo(job.bolts)
    add_photo(shop.abe, job.bolts)
    [first, later] = album_of(shop.abe, job.bolts).photos else panic("two")
    expect (first.may_remove, later.may_remove) == (false, true)
    expect shop.abe.send(Server.photos.remove(job.id, job.bolts.id, first.id)) fails e
      and e.message == "That photo was once approved, so it's kept."
    shop.abe.send(Server.photos.remove(job.id, job.bolts.id, later.id))

    shop.take_back(job.bolts)
    expect shop.remove(job.bolts) fails e
      and e.message.starts_with("This step can't be removed, since its photos were once approved.")
    expect shop.mia.get(first_photo_address(shop.mia, job.bolts)).status() == 200
  })
}
