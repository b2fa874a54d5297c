import test_tabs { css }
import server/scenarios { anonymous, becomes_true, move_clock }
import ./account { joined }
import ./art_room { decline, for_ann_then_bo, march, open_art_room }
import ./main { play }

with scenarios

// This file says that it was taken in "Ward seven".
const harbour: [u8] = embed "../test/samples/harbour.png"

// The name is added to its end, so that each photo is different.
pub fn photo_of(name: Str) -> calls.Upload<5_000_000> {
  bytes = concat([harbour, name])
  calls.Upload { client_file_name: "photo.png", client_content_type: "image/png", bytes }
}

test "a photo is sent only to those who may see its piece" {
  play(() => {
    (room, ann, bo) = (open_art_room(), joined("Ann"), joined("Bo"))
    room.tess.send(Server.photos.set(room.bowl, photo_of("bowl")))
    room.wish(room.bowl, for_ann_then_bo(:later(march(2))))
    everyone = [copy room.tess, copy room.may, copy ann, bo, anonymous()]
    path: Text = "/photos/{room.bowl}"
    expect everyone.map(it => it.get(path).status()) == [200, 200, 404, 404, 401]
    move_clock(24h)
    expect everyone.map(it => it.get(path).status()) == [200, 200, 200, 404, 401]
    decline(ann, room.bowl)
    expect everyone.map(it => it.get(path).status()) == [200, 200, 200, 200, 401]
  })
}

test "only a therapist can add a photo, and it has to be a picture" {
  play(() => {
    room = open_art_room()
    expect room.may.send(Server.photos.set(room.bowl, photo_of("bowl"))) fails e
      and e.kind is :forbidden
    letter = calls.Upload { ..photo_of(""), bytes: concat(["<script>"]) }
    expect room.tess.send(Server.photos.set(room.bowl, letter)) fails e
      and e.message == "That file isn't a picture."
  })
}

test "a photo from the page doesn't say where it was taken, and can be removed" with test_tabs {
  play(() => {
    room = open_art_room()
    tab = room.tess.open_tab("/pieces/{room.bowl}")
    tab.add_file("notes.txt", "image/png", "Not a picture")
    tab.drop_files(css(".drop-zone"), ["notes.txt"])
    expect becomes_true(5s, () => tab.has_text(css("main"), "couldn't be read as a picture"))

    tab.add_file("harbour.png", "image/png", harbour)
    tab.drop_files(css(".drop-zone"), ["harbour.png"])
    expect becomes_true(5s, () => tab.count(css(".artwork img")) == 1)
    photo = room.may.get("/photos/{room.bowl}")
    expect photo.header("content-type") == "image/jpeg"
    expect harbour.contains("Ward seven") and not photo.bytes().contains("Ward seven")

    tab.click("Remove photo")
    expect room.may.get("/photos/{room.bowl}").status() == 404
  })
}
