import test_tabs { css }
import server/scenarios { kill, start }
import ./account { signed_in }
import ./job_sheet
import ./main { play }
import ./people { id_of, invited }
import ./work
import ./workshop { hand_over, no_photos, panel_of, seen, workshop }
import ./today

with scenarios

test "once a job is handed over, the new mentor approves and the old one can't" with test_tabs {
  play(() => {
    (shop, (max, _)) = (workshop(), invited("max", :mentor))
    job = shop.start_floor()
    shop.complete([job.wiring])
    shop.mark_done(job.bolts)
    approval = Server.work.approve(seen(shop.mia, job.bolts), no_photos())
    desk = shop.mia.open_tab("/jobs/{job.id}")
    desk.click("Manage job")
    desk.click("Change who is on it")
    desk.type("Mentor", "max (max@example.com)")
    desk.click("Save")
    expect desk.address() == "/jobs"

    expect shop.mia.send(approval) fails e and e.kind is :not_found
    max.send(approval)
    expect max.open_tab("/jobs/{job.id}?tab=record").texts(css(".what"))[3..]
      == ["mia made max the mentor, and abe the apprentice", "max approved “Bolts”"]
  })
}

test "an admin replaces an apprentice, who then loses the job" {
  play(() => {
    (shop, (bea, bea_id)) = (workshop(), invited("bea"))
    job = shop.start_floor()
    marking = Server.work.mark_done(seen(shop.abe, job.bolts))
    expect hand_over(shop.abe, job.id, shop.mia_id, bea_id) fails e and e.kind is :forbidden
    hand_over(signed_in("admin"), job.id, shop.mia_id, bea_id)
    expect shop.abe.send(marking) fails e and e.kind is :not_found
    bea.send(marking)
  })
}

test "a job left with no apprentice says so, and the handover isn't in a step's history"
    with test_tabs {
  play(() => {
    shop = workshop()
    job = shop.start_mirrors()
    shop.mark_done(job.bolts)
    hand_over(shop.mia, job.id, shop.mia_id, none)
    shop.approve(job.bolts)
    desk = shop.mia.open_tab("/jobs/{job.id}?tab=record")
    expect desk.is_visible("Apprentice: nobody yet")
    (marking, approval) = ("abe marked “Bolts” done", "mia approved “Bolts”")
    expect desk.texts(css(".timeline .what"))
      == [marking, "mia made mia the mentor, and nobody the apprentice", approval]

    desk.visit(panel_of(job.bolts))
    expect desk.texts(css("dialog .timeline .what")) == [marking, approval]
  })
}

test "the record still names an apprentice whose invitation was withdrawn" with test_tabs {
  play(() => {
    shop = workshop()
    job = shop.start_mirrors()
    shop.mia.send(Server.people.invite("bea", "bea@example.com", :apprentice))
    bea_id = id_of(shop.mia, "bea")
    hand_over(shop.mia, job.id, shop.mia_id, bea_id)
    shop.mia.send(Server.people.withdraw(bea_id))
    desk = shop.mia.open_tab("/jobs/{job.id}?tab=record")
    expect desk.is_visible("Apprentice: Someone who has left")
    expect desk.texts(css(".timeline .what")) == ["mia made mia the mentor, and bea the apprentice"]
  })
}

test "a job is handed only to a mentor who still works here" {
  play(() => {
    (shop, (_, max_id)) = (workshop(), invited("max", :mentor))
    signed_in("admin").send(Server.people.set_disabled(max_id, true))
    job = shop.start_floor()
    expect hand_over(shop.mia, job.id, each(shop.abe_id, max_id, "nobody"), none) fails e
      and e.message == "That person isn't a mentor here."
  })
}

test "an apprentice who is promoted and given the job can't approve their own work" {
  play(() => {
    shop = workshop()
    job = shop.start_floor()
    shop.mark_done(job.bolts)
    signed_in("admin").send(Server.people.set_role(shop.abe_id, :mentor))
    approval = Server.work.approve(seen(shop.abe, job.bolts), no_photos())
    expect shop.abe.send(approval) fails e and e.kind is :forbidden
    expect shop.abe.send(Server.today.get()).inspections.is_empty()

    hand_over(shop.mia, job.id, shop.abe_id, none)
    expect shop.abe.send(approval) fails e
      and e.message == "You did this step yourself, so another mentor has to approve it."
  })
}

test "nor can they once someone else has marked it done again, in that attempt or a later one" {
  play(() => {
    (shop, (ada, ada_id)) = (workshop(), invited("ada"))
    (job, abe, admin) = (shop.start_short_job(), copy shop.abe, signed_in("admin"))
    refusal = "You did this step yourself, so another mentor has to approve it."
    shop.mark_done(job.bolts)
    admin.send(Server.people.set_role(shop.abe_id, :mentor))
    hand_over(admin, job.id, shop.abe_id, ada_id)
    ada.send(Server.work.take_back(seen(ada, job.bolts)))
    ada.send(Server.work.mark_done(seen(ada, job.bolts)))
    expect abe.send(Server.work.approve(seen(abe, job.bolts), no_photos())) fails e
      and e.kind is :forbidden
      and e.message == refusal

    abe.send(Server.work.reopen(seen(abe, job.bolts), "Loose"))
    ada.send(Server.work.mark_done(seen(ada, job.bolts)))
    approval = Server.work.approve(seen(abe, job.bolts), no_photos())
    expect abe.send(approval) fails e and e.message == refusal
    kill()
    start([])
    expect abe.send(approval) fails e and e.message == refusal

    hand_over(abe, job.id, shop.mia_id, ada_id)
    shop.approve(job.bolts)
    hand_over(shop.mia, job.id, shop.abe_id, ada_id)
    ada.send(Server.work.mark_done(seen(ada, job.floor)))
    abe.send(Server.work.approve(seen(abe, job.floor), no_photos()))
    expect abe.send(Server.job_sheet.get(job.id)).is_finished
  })
}
