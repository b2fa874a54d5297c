import calls { Edit }
import tasks
import test_tabs { css }
import server/scenarios { move_clock, TestClient }
import ./account { joined, signed_in }
import ./art_room {
  accept, book, clearing, decline, for_ann_then_bo, march, open_art_room, press_late,
}
import ./main { play }
import ./offers
import ./photos { photo_of }
import ./pieces { details_of, ListedPiece }

with scenarios

test "a therapist hands a piece over, and everyone's screen says so" with test_tabs {
  play(() => {
    (room, ann) = (open_art_room(), joined("Ann"))
    room.wish(room.bowl, for_ann_then_bo())
    book(ann, room.bowl, room.add_time(4), "My brother will come")
    tab = room.tess.open_tab("/pieces/{room.bowl}")
    expect tab.texts(css(".standing, .note"))
      == ["Ann is coming on Thursday, March 4, 2027, 2:00 PM to 4:00 PM.", "My brother will come"]
    tab.click("Hand over Blue bowl")
    tab.click("It's handed over")
    expect tab.texts(css(".standing")) == ["It was handed over to Ann on March 1, 2027."]
    expect not tab.received_text().contains("Dear Ann") and not tab.received_text().contains("bo@")

    expect ann.open_tab("/for-you/{room.bowl}").is_visible("It's with you now")
    expect room.open_bowl().texts(css(".standing, .letter"))
      == ["Ann has had it since March 1, 2027.", "Dear Ann, with love."]

    tab.click("That was recorded by mistake")
    tab.click("Yes, it's still here")
    expect room.standing(room.bowl) is :accepted(_)
  })
}

test "a piece that nobody has accepted can't be handed over" {
  play(() => {
    room = open_art_room()
    room.wish(room.bowl, for_ann_then_bo(each(:not_yet, :straight_away, :later(march(9)))))
    expect room.hand_over(room.bowl) fails e and e.message.contains("someone who has accepted it")
  })
}

test "a screen that's behind can't record a handover against the next person" {
  play(() => {
    (room, ann, bo) = (open_art_room(), joined("Ann"), joined("Bo"))
    room.wish(room.bowl, for_ann_then_bo())
    accept(ann, room.bowl)
    to_ann = Server.handovers.record(room.bowl, Seen.of(room.standing(room.bowl)))
    expect ann.send(to_ann) fails e and e.kind is :forbidden
    decline(ann, room.bowl)
    accept(bo, room.bowl)
    expect room.tess.send(to_ann) fails e and e.code == "changed_elsewhere"
  })
}

test "after a handover, neither the maker nor the recipient can change their mind" {
  play(() => {
    (room, ann) = (open_art_room(), joined("Ann"))
    room.wish(room.bowl, for_ann_then_bo())
    accept(ann, room.bowl)
    room.hand_over(room.bowl)
    expect room.may.send(clearing(room.may, room.bowl)) fails e
      and e.message.contains("has been handed over")
    expect room.wish(room.bowl, for_ann_then_bo(:not_yet)) fails e
      and e.message.contains("has been handed over")
    expect decline(ann, room.bowl) fails e and e.message.contains("already been collected")
  })
}

// Makes one change to the bowl, from a screen that showed it like this.
fn correct(therapist: TestClient, shown: ListedPiece, change: Str) {
  match change {
    "title" => {
      retitled = details_of("{shown.details.title}, mended")
      _ = therapist.send(Server.pieces.update(shown.id, Edit.of(shown.details, retitled)))
    }
    "new photo" => therapist.send(Server.photos.set(shown.id, photo_of("another")))
    else => therapist.send(Server.photos.remove(shown.id, Seen.of(shown.picture.photo_id)))
  }
}

test "a piece can be corrected until it's handed over, and again only if that's undone" {
  change = each("title", "new photo", "no photo")
  play(() => {
    (room, ann) = (open_art_room(), joined("Ann"))
    room.wish(room.bowl, for_ann_then_bo())
    accept(ann, room.bowl)
    correct(room.tess, room.tess.send(Server.pieces.one(room.bowl)), "title")
    room.tess.send(Server.photos.set(room.bowl, photo_of("bowl")))
    earlier_screen = room.tess.send(Server.pieces.one(room.bowl))
    room.hand_over(room.bowl)

    kept = ann.send(Server.offers.one(room.bowl)).offer
    expect kept.title == "Blue bowl, mended"
    expect correct(room.tess, earlier_screen, change) fails e
      and e.message.contains("has been handed over")
    expect ann.send(Server.offers.one(room.bowl)).offer == kept
    expect ann.get("/photos/{room.bowl}").bytes() == photo_of("bowl").bytes

    move_clock(720h)
    tess = signed_in("Tess")
    tess.send(
      Server.handovers.undo(room.bowl, Seen.of(tess.send(Server.pieces.one(room.bowl)).standing))
    )
    correct(tess, earlier_screen, change)
    corrected = tess.send(Server.pieces.one(room.bowl))
    expect (corrected.details, corrected.picture)
      != (earlier_screen.details, earlier_screen.picture)
  })
}

test "a piece's screen offers no correction while it's handed over" with test_tabs {
  play(() => {
    (room, ann) = (open_art_room(), joined("Ann"))
    room.wish(room.bowl, for_ann_then_bo())
    accept(ann, room.bowl)
    room.tess.send(Server.photos.set(room.bowl, photo_of("bowl")))
    tab = room.tess.open_tab("/pieces/{room.bowl}")
    tab.type("Title", "Jug")
    press_late(tab, "Save details", () => room.hand_over(room.bowl))
    tab.set_network(:ok)
    expect tab.texts(css("h1, .details p")) == [
      "Blue bowl",
      "Pottery · Shelf B",
      "Glazed in blue.",
      "It has been handed over, so its details and photo can't be changed.",
    ]
    expect tab.texts(css("main button")) == ["That was recorded by mistake"]
    expect tab.count(css("main :is(input, textarea, select, .drop-zone)")) == 0
    expect tab.count(css(".artwork img")) == 1

    tab.click("That was recorded by mistake")
    tab.click("Yes, it's still here")
    expect ["Save details", "Replace photo", "Remove photo"].all(label => tab.is_visible(label))
  })
}

test "if Ann declines just as it's handed over, exactly one of them succeeds" {
  play(() => {
    (room, ann) = (open_art_room(), joined("Ann"))
    room.wish(room.bowl, for_ann_then_bo())
    accept(ann, room.bowl)
    handing = Server.handovers.record(room.bowl, Seen.of(room.standing(room.bowl)))
    declining = Server.offers.decline(room.bowl, Seen.of("Ann"), Seen.of(:accepted))
    (handed, declined) = simulate(only: [], () => {
      tasks.all(() => room.tess.post_call(handing), () => ann.post_call(declining))
    })

    expect (handed.status() == 200) != (declined.status() == 200)
    expect (room.standing(room.bowl) is :handed_over(_, _)) == (handed.status() == 200)
  })
}
