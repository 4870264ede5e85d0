import codec
import test_tabs { css }
import server/scenarios { TestClient, anonymous, kill, start, wait }
import ./account { joined, signed_in }
import ./jobs { Heading }
import ./main { play }
import ./people { invited }
import ./sheet { bolts, wiring }
import ./old_workshop { details, workshop }

with scenarios

const one_pixel =
  "iVBORw0KGgoAAAANSUhEUgAAAAEAAAABCAYAAAAfFcSJAAAADUlEQVR42mNk+M9QDwADhgGAWjR9awAAAABJRU5ErkJggg=="

pub fn png() -> List<u8> { codec.from_base64(one_pixel) else panic("that's base64") }

pub fn upload(bytes: List<u8> = png()) -> Upload<15_000_000> {
  Upload { client_file_name: "bolts.png", client_content_type: "image/png", bytes }
}

pub fn add_photo(person: TestClient, job_id: Str, attempt: Int = 1, bytes: List<u8> = png()) {
  person.send(Server.photos.add(job_id, bolts, attempt, upload(bytes)))
}

pub fn first_photo(person: TestClient, job_id: Str) -> Text {
  copy person.send(Server.photos.of_step(job_id, bolts)).photos[0].id
}

test "the mentor sees the apprentice's photos, and which are from before the rework"
    with test_tabs {
  play(() => {
    shop = workshop()
    id = shop.start_floor()
    add_photo(shop.abe, id)
    shop.mark_done(id, bolts)
    shop.send_back(id, bolts)
    bay = shop.abe.open_tab("/jobs/{id}?step={bolts}")
    bay.add_file("bolts.png", "image/png", png())
    bay.drop_files(css(".photos"), ["bolts.png"])
    bay.click("Mark done")

    desk = shop.mia.open_tab("/jobs/{id}?step={bolts}")
    expect desk.texts(css(".photos .plain")) == ["Before rework", ""]
    desk.click("Open photo 1")
    desk.click("Next photo")
    expect desk.has_text(css(".photo-viewer"), "Attempt 2 · abe")
      and not desk.is_visible("Remove photo")
    expect shop.mia.send(Server.photos.of_step(id, wiring)).photos.is_empty()

    bay.click("Bolts")
    bay.click("Open photo 2")
    bay.click("Remove photo")
    bay.click("Remove")
    expect bay.count(css(".photos img")) == 1
  })
}

test "the viewer goes round the photos, offers to remove only the new one, and leaves its panel"
    with test_tabs {
  play(() => {
    shop = workshop()
    id = shop.start_mirrors()
    add_photo(shop.abe, id)
    shop.mark_done(id, bolts)
    shop.send_back(id, bolts)
    add_photo(shop.abe, id, attempt: 2)
    (bay, viewer) = (shop.abe.open_tab("/jobs/{id}?step={bolts}"), css(".photo-viewer"))
    bay.click("Open photo 2")
    expect bay.has_text(viewer, "Attempt 2") and bay.is_visible("Remove photo")
    bay.click("Next photo")
    expect bay.has_text(viewer, "Attempt 1") and not bay.is_visible("Remove photo")
    bay.click("Done")
    expect bay.count(viewer) == 0 and bay.count(css(".step-panel")) == 1
  })
}

test "a photo is kept for the job's readers alone, until the job is deleted" {
  play(() => {
    shop = workshop()
    id = shop.start_floor()
    add_photo(shop.abe, id)
    address = "/photos/{id}/{bolts}/{first_photo(shop.abe, id)}"
    wait(30h)
    kill()
    start([])
    for reader in [copy shop.abe, copy shop.mia, signed_in("admin")] {
      expect reader.get(address).status() == 200
    }

    for stranger in [joined("sam"), invited("max", :mentor).0] {
      expect stranger.get(address).status() == 404
      expect first_photo(stranger, id) fails e and e.kind is :not_found
    }

    expect anonymous().get(address).status() == 401
    shop.mia.send(Server.jobs.delete(calls.Seen.of(Heading { id, details: details("Floor") })))
    expect shop.mia.get(address).status() == 404
  })
}

test "a photo can't be removed by someone else, or once its work has been judged" {
  play(() => {
    shop = workshop()
    id = shop.start_floor()
    add_photo(shop.abe, id)
    removal = Server.photos.remove(id, bolts, first_photo(shop.abe, id))
    expect shop.mia.send(removal) fails e
      and e.message == "Only whoever added a photo can remove it."
    shop.mark_done(id, bolts)
    if each(true, false) { shop.approve(id, bolts) } else { shop.send_back(id, bolts) }
    expect shop.abe.send(removal) fails e
      and e.message == "That work has been inspected, so its photos are kept."
  })
}

test "only the crew add photos: pictures, of the present attempt, and up to twelve" {
  play(() => {
    shop = workshop()
    id = shop.start_floor()
    expect add_photo(signed_in("admin"), id) fails e and e.kind is :forbidden
    expect add_photo(shop.abe, id, bytes: "<html>".bytes) fails e
      and e.message.starts_with("Choose a")
    for _ in 0..12 { add_photo(shop.abe, id) }
    expect add_photo(shop.mia, id) fails e and e.message.contains("up to 12 photos")

    shop.mark_done(id, bolts)
    shop.send_back(id, bolts)
    expect add_photo(shop.abe, id) fails e and e.message.contains("has just been reopened")
    add_photo(shop.mia, id, attempt: 2)
    shop.complete(id, [bolts])
    expect add_photo(shop.abe, id, attempt: 2) fails e and e.message.contains("photos are final")
  })
}
