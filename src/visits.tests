import calls { Seen }
import test_tabs { css }
import server/scenarios { becomes_true, move_clock, wait }
import ./account { joined }
import ./art_room { accept, book, decline, for_ann_then_bo, open_art_room }
import ./main { play }
import ./offers

with scenarios

test "a recipient books a time, and is asked for another when it's canceled" with test_tabs {
  play(() => {
    (room, ann) = (open_art_room(), joined("Ann"))
    _ = (room.add_time(11), room.add_time(4))
    room.wish(room.bowl, for_ann_then_bo())
    studio = room.tess.open_tab("/times")
    studio.type("Address and directions", "The garden door")
    studio.click("Save directions")

    tab = ann.open_tab("/for-you/{room.bowl}")
    tab.click("Accept")
    thursday = "Thursday, March 4, 2027, 2:00 PM to 4:00 PM"
    tab.type("When will you come?", thursday)
    tab.click("Save my plans")
    expect tab.texts(css(".visit")) == ["We'll expect you on {thursday}."]
    expect tab.is_visible("The garden door")

    expect becomes_true(5s, () => studio.texts(css(".times .badge")) == ["1 piece booked"])
    wait(1s)
    studio.click("Cancel {thursday}")

    // The booking came while Tess was looking, so her first press is stopped.
    studio.click("Cancel this time")
    expect studio.has_text(css("body"), "has changed since")
    studio.click("Cancel {thursday}")
    studio.click("Cancel this time")
    expect becomes_true(5s, () => tab.has_text(css(".visit"), "we had to cancel your time"))
  })
}

test "a time that has passed or been canceled can't be booked" {
  play(() => {
    (room, ann) = (open_art_room(), joined("Ann"))
    (today, later) = (room.add_time(1), room.add_time(4))
    room.wish(room.bowl, for_ann_then_bo())
    book(ann, room.bowl, today)
    move_clock(8h)
    expect ann.send(Server.offers.one(room.bowl)).arrangements?.visit is some(:missed(_))

    room.tess.send(Server.times.cancel(Seen.of(room.tess.send(Server.times.schedule()).times[0])))
    for time_id in [today, later, "made-up"] {
      expect book(ann, room.bowl, time_id) fails e and e.message.contains("no longer available")
    }
  })
}

test "only someone who has accepted can book, and the next person starts afresh" {
  play(() => {
    (room, ann, bo) = (open_art_room(), joined("Ann"), joined("Bo"))
    thursday = room.add_time(4)
    room.wish(room.bowl, for_ann_then_bo())
    blank = Plan { time_id: none, note: "" }
    change = Edit.of(blank, Plan { ..blank, time_id: thursday })
    booking = Server.visits.arrange(room.bowl, Seen.of("Ann"), change)
    expect ann.send(booking) fails e and e.message.contains("Accept the piece")
    book(ann, room.bowl, thursday, "I'll bring a box")
    expect bo.send(booking) fails e and e.kind is :not_found

    decline(ann, room.bowl)
    expect room.tess.send(Server.times.schedule()).times[0].bookings == 0
    accept(bo, room.bowl)
    expect bo.send(Server.offers.one(room.bowl)).arrangements?.plan == blank
    expect ann.send(Server.offers.one(room.bowl)).arrangements is none
  })
}

test "a piece that's collected early no longer counts as booked" {
  play(() => {
    (room, ann) = (open_art_room(), joined("Ann"))
    room.wish(room.bowl, for_ann_then_bo())
    book(ann, room.bowl, room.add_time(4))
    room.hand_over(room.bowl)
    expect room.tess.send(Server.times.schedule()).times[0].bookings == 0
  })
}
