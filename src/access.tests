import server/access_test { Customer }
import server/scenarios { anonymous }
import server/two_worlds
import ./account { joined, signed_in }
import ./main { play }
import ./people { invited }
import ./sheet { bolts, decal }
import ./step { Plan }
import ./steps
import ./workshop { details, workshop }
import ./jobs

// This fails if a crew can see or change another's job, or someone can go beyond their role. It
// finds each export by itself.
test "each route keeps crews apart" with scenarios {
  set_time_limit(5m)
  access_test.run(play, set_up_crew, [
    :shared("/_calls/account/join"),
    :shared("/_calls/reset/*"),
    // Every mentor sees who works in the shop, and can take any of them on as an apprentice.
    :shared("/_calls/people/*"),
    :shared_input("/_calls/jobs/start", "apprentice_id"),
  ])
}

// The test above lets a `:shared` route send anything. This one plays a scene twice, changing only
// a secret, and fails if any route then sends an outsider something different. Copy it for each
// thing that your app hides, such as a private title or a bid.
test "only staff can tell what a member's email address is" with scenarios {
  set_time_limit(5m)
  two_worlds.run(play, worlds => {
    (admin, (bo, _)) = (signed_in("admin"), invited("bo"))
    _ = worlds.secretly_either(
      owner: admin,
      outsiders: [bo, anonymous()],
      () => admin.post_call(Server.people.invite("Ann", "ann@example.com", :apprentice)),
      () => admin.post_call(Server.people.invite("Ann", "amy@example.com", :apprentice)),
    )
  })
}

// List what a lower role may use after `except`, so that a route that's added later is refused too.
const only_for_admins = """
  /_calls/people/* except /_calls/people/list /_calls/people/invite /_calls/people/withdraw
  /_calls/people/set_disabled
  """

const not_for_apprentices = """
  /_calls/* except /_calls/account/* /_calls/reset/* /_calls/session /_calls/sign_out
  /_calls/jobs/list /_calls/job_sheet/get
  """

// This is called for each of two crews, on one server. A crew is a mentor and their apprentice.
fn set_up_crew(name: Str) -> Customer {
  (signed_out, admin) = (joined("old-{name}"), signed_in("admin"))
  expect signed_out.post("/_calls/sign_out", "").status() == 204
  shop = workshop(mentor: "mentor-{name}", apprentice: name)
  id = shop.start_floor("{name}'s floor")
  shop.mia.send(Server.steps.add(id, Plan { title: "{name}'s trim" }))
  shop.mia.send(Server.steps.move(id, decal, bolts))

  (leaver, leaver_id) = invited("left-{name}", :mentor)
  _ = leaver.send(Server.jobs.start(details("{name}'s lift"), shop.abe_id))

  // This works only once, so it comes after everyone who should try it has been added.
  renaming = calls.Edit.of(Plan { title: "Decal" }, Plan { title: "{name}'s decal" })
  _ = shop.mia.send(Server.steps.revise(id, decal, renaming))
  Customer {
    people: [shop.mia, shop.abe],
    staff: [copy admin],  // They may see every job.
    staff_only: ["/_calls/people/set_role"],
    refused: [
      (signed_out, "/_calls/account/me"),
      (shop.mia, only_for_admins),
      (shop.abe, not_for_apprentices),
    ],
    leavers: [(leaver, admin.new_call(Server.people.set_disabled(leaver_id, true)))],
  }
}
