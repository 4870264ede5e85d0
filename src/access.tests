import server/access_test { Customer }
import server/request_search
import server/scenarios { TestClient, anonymous }
import server/two_worlds
import ./account { joined, signed_in }
import ./main { play }
import ./people { id_of, invited }
import ./photos { upload }
import ./crew
import ./job { Crew, Target }
import ./step { Plan, Version }
import ./reports
import ./steps
import ./work
import ./workshop {
  JobStep, Workshop, add_photo, album_of, details, first_photo_address, go_ahead, no_photos,
  photo_ids, seen, workshop,
}
import ./jobs { Heading }

type Decision = approve | undo | reopen

const made_up_step = JobStep { job_id: "no-such-job", id: 1 }

// This fails if a crew can see or change another's job, or someone can go beyond their role. It
// finds each export by itself.
test "each route keeps crews apart" with scenarios {
  set_time_limit(5m)

  // It tries a decision as the apprentice only if that comes last, so each has a turn.
  decisions: List<Decision> =
    each([:reopen, :approve], [:reopen, :approve, :undo], [:approve, :undo, :reopen])
  var exceptions: List<access_test.Exception> = [
    :shared("/_calls/account/join"),
    :shared("/_calls/reset/*"),
    // Every mentor sees who works in the shop, and can take any of them on as an apprentice.
    :shared("/_calls/people/*"),
    :shared_input("/_calls/jobs/start", "apprentice_id"),
    :shared_input("/_calls/crew/change", "apprentice_id"),
    :shared_input("/_calls/crew/change", "mentor_id"),
  ]

  if not decisions.has(:undo) { exceptions.push(:untested("/_calls/work/undo_approval")) }
  access_test.run(play, name => set_up_crew(name, decisions), exceptions)
}

// Each seed takes half a minute, so this tries four of the 128.
test "no sequence of requests breaks a rule or gets a 500" with scenarios {
  set_time_limit(10m)
  request_search.run(play, each(0, 1, 2, 3), name => set_up_crew(name, Decision.all), requests: 300)
}

// The first test lets a `:shared` route send anything. This one plays a scene twice, changing only
// a secret, and fails if any route then sends an outsider something different.
test "only staff can tell what a member's email address is" with scenarios {
  set_time_limit(5m)
  two_worlds.run(play, worlds => {
    (admin, (bo, _)) = (signed_in("admin"), invited("bo"))
    _ = worlds.secretly_either(
      owner: admin,
      outsiders: [bo, anonymous()],
      () => admin.post_call(Server.people.invite("Ann", "ann@example.com", :apprentice)),
      () => admin.post_call(Server.people.invite("Ann", "amy@example.com", :apprentice)),
    )
    try_every_change(bo, made_up_step)
  })
}

test "nobody outside a job can tell what its mentor thought of the work" with scenarios {
  set_time_limit(5m)
  two_worlds.run(play, worlds => {
    (shop, (max, _), sam) = (workshop(), invited("max", :mentor), joined("sam"))
    job = shop.start_floor()
    shop.mark_done(job.bolts)
    waiting = seen(shop.mia, job.bolts)
    _ = worlds.secretly_either(
      owner: shop.mia,
      outsiders: [copy max, copy sam, anonymous()],
      () => shop.mia.post_call(Server.work.approve(waiting, no_photos(), "Good.")),
      () => shop.mia.post_call(Server.work.reopen(waiting, "Careless.")),
    )
    for outsider in [max, sam] { try_every_change(outsider, job.bolts) }
  })
}

test "nobody outside a job can tell that it exists" with scenarios {
  set_time_limit(5m)
  two_worlds.run(play, worlds => {
    (shop, (max, _), sam) = (workshop(), invited("max", :mentor), joined("sam"))
    _ = worlds.secretly(
      owner: shop.mia,
      outsiders: [copy max, copy sam, anonymous()],
      () => shop.mia.post_call(Server.jobs.start(details("Floor"), shop.abe_id)),
    )
    for outsider in [max, sam] { try_every_change(outsider, made_up_step) }
  })
}

// two_worlds can't make up these calls, so an outsider sends them in the scene.
fn try_every_change(outsider: TestClient, step: JobStep) {
  JobStep { job_id, id: step_id } = step
  guess = calls.Seen.of(Target { job_id, version: Version { step_id, revision: 3 } })
  plan = Plan { title: "Bolts" }
  _ = outsider.post_call(Server.steps.revise(job_id, step_id, calls.Edit.of(plan, plan)))
  _ = outsider.post_call(Server.jobs.delete(calls.Seen.of(Heading {
    id: job_id,
    details: details("Floor"),
  })))

  _ = outsider.post_call(
    Server.jobs.update(job_id, calls.Edit.of(details("Floor"), details("Mine")))
  )
  theirs = Crew { mentor_id: "someone", apprentice_id: none }
  _ = outsider.post_call(Server.crew.change(job_id, calls.Edit.of(theirs, theirs)))
  _ = outsider.post_call(Server.steps.move(job_id, step_id, none))
  _ = outsider.post_call(Server.steps.remove(guess))
  _ = outsider.post_call(Server.work.mark_done(guess))
  _ = outsider.post_call(Server.work.take_back(guess))
  _ = outsider.post_call(Server.photos.add(job_id, step_id, 1, upload()))
  _ = outsider.post_call(Server.photos.remove(job_id, step_id, "a-photo"))
  _ = outsider.get("/photos/{job_id}/{step_id}/a-photo")
  _ = outsider.post_call(Server.reports.add(job_id, step_id, "Rust", upload()))
  _ = outsider.post_call(Server.reports.answer(guess, 1, go_ahead))
  _ = outsider.get("/report_photos/{job_id}/1")
  _ = outsider.post_call(Server.account.rename(calls.Edit.of("Someone", "Someone else")))
  _ = outsider.post_call(Server.people.withdraw("someone"))
  _ = outsider.post_call(Server.work.approve(guess, no_photos()))
  _ = outsider.post_call(Server.work.undo_approval(guess))
  _ = outsider.post_call(Server.work.reopen(guess, "No."))
}

// List what a lower role may use after `except`, so that a route that's added later is refused too.
const only_for_admins = """
  /_calls/people/* except /_calls/people/list /_calls/people/invite /_calls/people/withdraw
  /_calls/people/set_disabled
  """

const not_for_apprentices = """
  /_calls/* except /_calls/account/* /_calls/reset/* /_calls/session /_calls/sign_out
  /_calls/jobs/list /_calls/job_sheet/get /_calls/work/mark_done /_calls/work/take_back
  /_calls/today/get /_calls/record/of_job /_calls/photos/* /_calls/reports/add
  """

// This is called for each of two crews, on one server. A crew is a mentor and their apprentice.
fn set_up_crew(name: Str, decisions: [Decision]) -> Customer {
  (signed_out, admin) = (joined("old-{name}"), signed_in("admin"))
  expect signed_out.post("/_calls/sign_out", "").status() == 204
  shop = workshop(mentor: "mentor-{name}", apprentice: name)
  (leaver, leaver_id) = invited("left-{name}", :mentor)
  _ = leaver.send(Server.jobs.start(details("{name}'s lift"), shop.abe_id))
  change_accounts(admin, name)
  work_through_a_job(shop, name, decisions)
  Customer {
    people: [shop.mia, shop.abe],
    staff: [copy admin],  // They may see every job.
    staff_only: ["/_calls/people/set_role"],
    refused: [
      (signed_out, "/_calls/account/me"),
      (shop.mia, only_for_admins),
      (shop.abe, not_for_apprentices),
    ],
    leavers: [(leaver, admin.new_call(Server.people.set_disabled(leaver_id, true)))],
  }
}

// The search for a request that breaks a rule needs one of each that has worked. The tests send
// these again, so they're for people who have no other part to play.
fn change_accounts(admin: TestClient, name: Str) {
  (_, spare_id) = invited("spare-{name}")
  admin.send(Server.people.set_role(spare_id, :mentor))
  admin.send(Server.people.set_disabled(spare_id, true))
  admin.send(Server.people.invite("late-{name}", "late-{name}@example.com", :apprentice))
  admin.send(Server.people.withdraw(id_of(admin, "late-{name}")))
}

// Most of these calls work only once, so the test has everyone else try each of them first.
fn work_through_a_job(shop: Workshop, name: Str, decisions: [Decision]) {
  job = shop.start_floor("{name}'s floor")
  shop.mia.send(Server.steps.copy_from(shop.start_job("{name}'s copy"), job.id))
  shop.mia.send(Server.steps.use_standard_plan(shop.start_job("{name}'s ramp"), :ramp))
  spare = Heading { id: shop.start_job("{name}'s spare"), details: details("{name}'s spare") }
  expect shop.mia.send(Server.jobs.may_delete(spare.id))
  shop.mia.send(Server.jobs.delete(calls.Seen.of(spare)))
  correction = calls.Edit.of(details("{name}'s floor"), details("{name}'s rear floor"))
  _ = shop.mia.send(Server.jobs.update(job.id, correction))
  shop.mia.send(Server.steps.add(job.id, Plan { title: "{name}'s trim" }))
  shop.mia.send(Server.steps.move(job.id, job.decal.id, job.bolts.id))
  renaming = calls.Edit.of(Plan { title: "Decal" }, Plan { title: "{name}'s decal" })
  _ = shop.mia.send(Server.steps.revise(job.id, job.decal.id, renaming))
  shop.remove(job.vinyl)
  shop.abe.send(Server.reports.add(job.id, job.wiring.id, "{name}'s nick", upload()))
  expect shop.abe.get("/report_photos/{job.id}/1").status() == 200
  shop.answer(job.wiring, 1)
  add_photo(shop.abe, job.bolts)
  shop.abe.send(Server.photos.remove(job.id, job.bolts.id, photo_ids(shop.abe, job.bolts)[0]))
  add_photo(shop.abe, job.bolts)
  expect shop.abe.get(first_photo_address(shop.abe, job.bolts)).status() == 200
  _ = album_of(shop.abe, job.bolts)
  shop.mark_done(job.bolts)
  shop.take_back(job.bolts)
  for step in [job.bolts, job.wiring, job.decal] { shop.mark_done(step) }
  _ = shop.mia.send(Server.work.time_to_undo(job.id, job.bolts.id))
  for decision in decisions {
    match decision {
      :approve => shop.approve(job.bolts)
      :undo => shop.undo(job.bolts)
      :reopen => shop.send_back(job.wiring)
    }
  }
}
