import tasks
import test_tabs { css }
import time
import server/scenarios { TestClient, becomes_true, move_clock, start, kill, wait }
import ../share/typed_wishes { WishesForm }
import ./account { joined, signed_in }
import ./art_room { accept, choice, decline, for_ann_then_bo, march, open_art_room, saving }
import ./form_fields { not_yet, outcome }
import ./main { play }

with scenarios

fn sees_nothing(recipient: TestClient, id: Str) -> Bool {
  name = Seen.of(Text(recipient.name))
  recipient.send(Server.offers.mine()).is_empty()
    and (recipient.send(Server.offers.one(id)) fails e and e.kind is :not_found)
    and (recipient.send(Server.offers.accept(id, name)) fails f and f.kind is :not_found)
    and (recipient.send(Server.offers.decline(id, name, Seen.of(:unanswered))) fails g
      and g.kind is :not_found)
}

test "a piece's date begins at midnight in the art room" {
  play(() => {
    kill()
    start(["TZ=PST8"])
    (room, ann) = (open_art_room(), joined("Ann"))
    room.wish(room.bowl, for_ann_then_bo(:later(march(2))))
    move_clock(22h + 50m)  // It's March 2 in UTC, but ten to midnight there.
    expect sees_nothing(ann, room.bowl)
    move_clock(10m)
    expect ann.send(Server.offers.one(room.bowl)).message == "Dear Ann, with love."
  })
}

// Each zone is behind or ahead of UTC on that date by other hours than on the day it's chosen.
test "a date begins at midnight in another season, even if the clocks skip it" {
  (setting, date, begins) = each(
    ("TZ=GMT0BST,M3.5.0/1,M10.5.0", "2027-06-12", "2027-06-11T23:00:00Z"),
    ("TZ=NZST-12NZDT,M9.5.0,M4.1.0/3", "2027-06-12", "2027-06-11T12:00:00Z"),
    ("TZ=CST5CDT,M3.2.0/0,M11.1.0/1", "2027-03-14", "2027-03-14T05:00:00Z"),
    ("TZ=GMT0BST,M3.5.0/1,M10.5.0", "2045-06-12", "2045-06-11T23:00:00Z"),
  )

  play(() => {
    kill()
    start([setting])
    room = open_art_room()
    _ = joined("Ann")
    room.wish(room.bowl, for_ann_then_bo(:later(time.Date.parse(date) else never)))
    move_clock((time.parse(begins) else never) - Clock.now() - 1m)
    ann = signed_in("Ann")
    expect sees_nothing(ann, room.bowl)
    move_clock(1m)
    expect ann.send(Server.offers.one(room.bowl)).message == "Dear Ann, with love."
  })
}

test "a piece for the calendar's last day is kept" {
  play(() => {
    kill()
    start([each("TZ=PST8", "TZ=JST-9")])
    (room, ann, last_day) = (open_art_room(), joined("Ann"), time.Date.of(9999, 12, 31) else never)
    room.wish(room.bowl, for_ann_then_bo(:later(last_day)))
    wait(1m)
    expect sees_nothing(ann, room.bowl) and room.standing(room.bowl) == :waiting(last_day)
  })
}

test "the second choice sees nothing until the first declines, and then only their own message" {
  play(() => {
    (room, ann, bo, cy) = (open_art_room(), joined("Ann"), joined("Bo"), joined("Cy"))
    room.wish(room.bowl, for_ann_then_bo())
    expect sees_nothing(bo, room.bowl)
    accept(ann, room.bowl)
    expect sees_nothing(bo, room.bowl)

    decline(ann, room.bowl)
    accept(bo, room.bowl)
    (anns, bos) = (ann.send(Server.offers.one(room.bowl)), bo.send(Server.offers.one(room.bowl)))
    expect (anns.message, anns.offer.answer) == ("Dear Ann, with love.", :declined)
    expect (bos.message, bos.offer.answer) == ("Dear Bo, with love.", :accepted)
    expect accept(ann, room.bowl) fails e and e.message.contains("You've declined")
    for other in [cy, copy room.tess, copy room.may] { expect sees_nothing(other, room.bowl) }
  })
}

test "someone who is no longer named, or whose date is put off, loses sight of the piece" {
  play(() => {
    (room, ann) = (open_art_room(), joined("Ann"))
    room.wish(room.bowl, for_ann_then_bo())
    accept(ann, room.bowl)
    for_cy = WishesForm { ..for_ann_then_bo(), first: choice("Cy") }
    room.wish(room.bowl, each(for_cy, for_ann_then_bo(:later(march(9))), for_ann_then_bo(:not_yet)))
    expect sees_nothing(ann, room.bowl)
  })
}

test "a second choice who has declined can't see the piece until a new first choice declines too" {
  play(() => {
    (room, ann, bo, cy) = (open_art_room(), joined("Ann"), joined("Bo"), joined("Cy"))
    room.wish(room.bowl, for_ann_then_bo())
    decline(ann, room.bowl)
    decline(bo, room.bowl)
    expect bo.send(Server.offers.one(room.bowl)).message == "Dear Bo, with love."

    room.wish(room.bowl, WishesForm { ..for_ann_then_bo(), first: choice("Cy") })
    expect sees_nothing(bo, room.bowl) and sees_nothing(ann, room.bowl)

    decline(cy, room.bowl)
    bos = bo.send(Server.offers.one(room.bowl))
    expect (bos.message, bos.offer.answer) == ("Dear Bo, with love.", :declined)
    expect room.standing(room.bowl) is :declined
  })
}

test "someone who has declined can't read their message while they're second, or it's put off" {
  play(() => {
    (room, ann) = (open_art_room(), joined("Ann"))
    room.wish(room.bowl, for_ann_then_bo())
    decline(ann, room.bowl)
    swapped = WishesForm { first: choice("Bo"), second: choice("Ann"), when: :straight_away }
    room.wish(
      room.bowl,
      each(swapped, for_ann_then_bo(:later(march(9))), for_ann_then_bo(:not_yet)),
    )
    expect sees_nothing(ann, room.bowl)

    room.wish(room.bowl, for_ann_then_bo())
    anns = ann.send(Server.offers.one(room.bowl))
    expect (anns.message, anns.offer.answer) == ("Dear Ann, with love.", :declined)
  })
}

test "a screen that's behind can't give up a piece that has since been accepted" {
  play(() => {
    (room, ann) = (open_art_room(), joined("Ann"))
    room.wish(room.bowl, for_ann_then_bo())
    giving_to_cy =
      saving(room.may, room.bowl, WishesForm { ..for_ann_then_bo(), first: choice("Cy") })
    accept(ann, room.bowl)
    expect ann.send(Server.offers.decline(room.bowl, Seen.of("Ann"), Seen.of(:unanswered))) fails e
      and e.code == "changed_elsewhere"
    expect room.may.send(giving_to_cy) fails e and e.code == "changed_elsewhere"
    expect room.standing(room.bowl) is :accepted(_)
  })
}

test "if Ann accepts just as the maker chooses Cy, exactly one of them succeeds" {
  play(() => {
    (room, ann) = (open_art_room(), joined("Ann"))
    room.wish(room.bowl, for_ann_then_bo())
    giving_to_cy =
      saving(room.may, room.bowl, WishesForm { ..for_ann_then_bo(), first: choice("Cy") })
    (accepting, giving) = simulate(only: [], () => {
      tasks.all(
        () => ann.post_call(Server.offers.accept(room.bowl, Seen.of("Ann"))),
        () => room.may.post_call(giving_to_cy),
      )
    })

    expect (accepting.status() == 200) != (giving.status() == 200)
    expected = if accepting.status() == 200 { "Ann" } else { "Cy" }
    expect room.standing(room.bowl).recipient()?.name == expected
  })
}

test "a decline passes a piece on once, even if the server crashes or its disk fails" {
  play(() => {
    (room, ann) = (open_art_room(), joined("Ann"))
    room.wish(room.bowl, for_ann_then_bo())
    same_call = ann.with_header("idempotency-key", "decline")
    declining = Server.offers.decline(room.bowl, Seen.of("Ann"), Seen.of(:unanswered))
    _ = simulate(() => same_call.post_call(declining))
    same_call.send(declining)
    expect room.standing(room.bowl) is :offered(to) and to.name == "Bo"
  })
}

test "a piece appears on the second choice's page when the first declines on theirs"
    with test_tabs {
  play(() => {
    room = open_art_room()
    room.wish(room.bowl, for_ann_then_bo())
    (ann, bo) = (joined("Ann").open_tab("/"), joined("Bo").open_tab("/"))
    expect bo.is_visible("There's nothing here for you today.")
    ann.click("Blue bowl")
    expect ann.texts(css(".letter")) == ["Dear Ann, with love."]
      and ann.is_visible("Pottery by May")
    ann.click("Decline")
    ann.click("Go back")
    expect not bo.received_text().contains("Blue bowl")

    ann.click("Decline")
    ann.click("Yes, decline it")
    expect ann.is_visible("You've declined this piece")
    expect becomes_true(5s, () => bo.texts(css(".badge")) == ["Ready for you"])
    wait(1s)
    bo.click("Blue bowl")
    bo.click("Accept")
    expect bo.texts(css(".letter")) == ["Dear Bo, with love."]
      and bo.is_visible("It's yours to collect")
    expect not ann.received_text().contains("Dear Bo")
      and not bo.received_text().contains("Dear Ann")
  })
}

test "a maker is warned before they take a piece back from someone" with test_tabs {
  play(() => {
    room = open_art_room()
    room.wish(room.bowl, for_ann_then_bo())
    accept(joined("Ann"), room.bowl)
    tab = room.open_bowl()
    expect outcome(tab) == ["Ann has accepted it, and it stays theirs."]
    tab.click(not_yet)
    expect outcome(tab) == [
      "Ann has already accepted it. Saving this takes it back from them.",
      "It stays in the art room, and nobody is told.",
    ]
  })
}

test "a recipient's gallery has each piece's answer, with the unanswered first" with test_tabs {
  play(() => {
    (room, ann) = (open_art_room(), joined("Ann"))
    ids = ["Vase", "Apron", "Cup", "Drum"].map(title => room.add_piece(title))
    for id in ids { room.wish(id, for_ann_then_bo()) }
    room.wish(room.bowl, for_ann_then_bo(:later(march(2))))
    for id in ids[1..3] { accept(ann, id) }
    room.hand_over(ids[2])
    decline(ann, ids[3])
    tab = ann.open_tab("/")
    expect tab.texts(css(".piece-card h3")) == ["Vase", "Apron", "Cup", "Drum"]
    expect tab.texts(css(".badge"))
      == ["Ready for you", "Yours to collect", "With you", "You declined"]
    expect tab.texts(css("nav a")) == ["For you"]
  })
}
