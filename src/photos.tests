import codec
import test_tabs { css }
import server/scenarios { anonymous, kill, start, wait }
import ./account { joined, signed_in }
import ./jobs { Heading }
import ./main { play }
import ./people { invited }
import ./workshop {
  add_photo, album_of, details, first_photo_address, panel_of, photo_ids, workshop,
}

with scenarios

const one_pixel =
  "iVBORw0KGgoAAAANSUhEUgAAAAEAAAABCAYAAAAfFcSJAAAADUlEQVR42mNk+M9QDwADhgGAWjR9awAAAABJRU5ErkJggg=="

pub fn png() -> List<u8> { codec.from_base64(one_pixel) else panic("that's base64") }

pub fn upload(bytes: List<u8> = png()) -> Upload<15_000_000> {
  Upload { client_file_name: "bolts.png", client_content_type: "image/png", bytes }
}

test "the mentor sees the apprentice's photos, and which are from before the rework"
    with test_tabs {
  play(() => {
    shop = workshop()
    job = shop.start_floor()
    add_photo(shop.abe, job.bolts)
    shop.mark_done(job.bolts)
    shop.send_back(job.bolts)
    bay = shop.abe.open_tab(panel_of(job.bolts))
    bay.add_file("bolts.png", "image/png", png())
    bay.drop_files(css(".photos"), ["bolts.png"])
    bay.click("Mark done")

    desk = shop.mia.open_tab(panel_of(job.bolts))
    expect desk.texts(css(".photos .plain")) == ["Before rework", ""]
    desk.click("Open photo 1")
    desk.click("Next photo")
    expect desk.has_text(css(".photo-viewer"), "Attempt 2 · abe")
      and not desk.is_visible("Remove photo")
    expect album_of(shop.mia, job.wiring).photos.is_empty()

    bay.click("Bolts")
    bay.click("Open photo 2")
    bay.click("Remove photo")
    bay.click("Remove")
    expect bay.count(css(".photos img")) == 1
  })
}

test "the viewer goes round the photos, offers to remove only the new one, and leaves its panel"
    with test_tabs {
  play(() => {
    shop = workshop()
    job = shop.start_mirrors()
    add_photo(shop.abe, job.bolts)
    shop.mark_done(job.bolts)
    shop.send_back(job.bolts)
    add_photo(shop.abe, job.bolts, attempt: 2)
    (bay, viewer) = (shop.abe.open_tab(panel_of(job.bolts)), css(".photo-viewer"))
    bay.click("Open photo 2")
    expect bay.has_text(viewer, "Attempt 2") and bay.is_visible("Remove photo")
    bay.click("Next photo")
    expect bay.has_text(viewer, "Attempt 1") and not bay.is_visible("Remove photo")
    bay.press_in(css(".zoomable-frame"), "right")
    expect bay.has_text(viewer, "Attempt 2")
    bay.click("Done")
    expect bay.count(viewer) == 0 and bay.count(css(".step-panel")) == 1
  })
}

test "a photo is kept for the job's readers alone, until the job is deleted" {
  play(() => {
    shop = workshop()
    job = shop.start_floor()
    add_photo(shop.abe, job.bolts)
    address = first_photo_address(shop.abe, job.bolts)
    wait(30h)
    kill()
    start([])
    for reader in [copy shop.abe, copy shop.mia, signed_in("admin")] {
      expect reader.get(address).status() == 200
    }

    for stranger in [joined("sam"), invited("max", :mentor).0] {
      expect stranger.get(address).status() == 404
      expect album_of(stranger, job.bolts) fails e and e.kind is :not_found
    }

    expect anonymous().get(address).status() == 401
    shop.mia.send(Server.jobs.delete(calls.Seen.of(Heading {
      id: job.id,
      details: details("Floor"),
    })))

    expect shop.mia.get(address).status() == 404
  })
}

test "a photo can't be removed by someone else, or once its work has been judged" {
  play(() => {
    shop = workshop()
    job = shop.start_floor()
    add_photo(shop.abe, job.bolts)
    removal = Server.photos.remove(job.id, job.bolts.id, photo_ids(shop.abe, job.bolts)[0])
    expect shop.mia.send(removal) fails e
      and e.message == "Only whoever added a photo can remove it."
    shop.mark_done(job.bolts)
    if each(true, false) { shop.approve(job.bolts) } else { shop.send_back(job.bolts) }
    expect shop.abe.send(removal) fails e
      and e.message == "That work has been inspected, so its photos are kept."
  })
}

test "only the crew add photos: pictures, of the present attempt, and up to twelve" {
  play(() => {
    shop = workshop()
    job = shop.start_floor()
    expect add_photo(signed_in("admin"), job.bolts) fails e and e.kind is :forbidden
    expect add_photo(shop.abe, job.bolts, bytes: "<html>".bytes) fails e
      and e.message.starts_with("Choose a")
    for _ in 0..12 { add_photo(shop.abe, job.bolts) }
    expect add_photo(shop.mia, job.bolts) fails e and e.message.contains("up to 12 photos")

    shop.mark_done(job.bolts)
    shop.send_back(job.bolts)
    expect add_photo(shop.abe, job.bolts) fails e and e.message.contains("has just been reopened")
    add_photo(shop.mia, job.bolts, attempt: 2)
    shop.complete([job.bolts])
    expect add_photo(shop.abe, job.bolts, attempt: 2) fails e
      and e.message.contains("photos are final")
  })
}
