import tasks
import test_tabs { css }
import server/scenarios { checkpoint, move_clock, set_peer, wait }
import ../share/typed_wishes { Choice, Identities, Identity }
import ./account { joined }
import ./art_room {
  accept, al, alan, alan_online, ArtRoom, book, booking_for, choice, di, for_both, march, only_for,
  open_art_room, press_across, with_phone,
}
import ./main { play }
import ./notices { acceptance_recorded, decline_recorded, mail_to, offer }
import ./offers
import ./pieces

with scenarios

// Both Tess's screen and May's have to say this of who recorded what.
fn check_recorded(room: ArtRoom, lines: List<Text>) {
  expect room.tess.open_tab("/pieces/{room.bowl}").texts(css(".recorded")) == lines
  expect room.open_bowl().texts(css(".recorded")) == lines
}

test "Tess confirms Al's decline, and the piece passes to Bo, who answers for himself"
    with test_tabs {
  play(() => {
    (room, bo, since) = (open_art_room(), joined("Bo"), checkpoint())
    room.wish(room.bowl, for_both(al, choice("Bo")))
    seen = Seen.of(room.standing(room.bowl))
    for call in [
      Server.go_between.accept(room.bowl, seen),
      Server.go_between.decline(room.bowl, seen),
    ] {
      for other in [room.may, bo] { expect other.send(call) fails e and e.kind is :forbidden }
    }

    tab = room.tess.open_tab("/pieces/{room.bowl}")
    tab.click("Record a decline")
    expect tab.is_visible("Does Al decline Blue bowl?")
    tab.click("Go back")
    expect room.standing(room.bowl) == seen.value

    tab.click("Record a decline")
    tab.click("Yes, they decline")
    check_recorded(room, ["Tess recorded on March 1, 2027 that Al declined."])
    expect mail_to("bo", since) == [offer]
    expect bo.send(Server.offers.one(room.bowl)).message == "Dear Bo, with love."
    expect tab.count(css(".go-between")) == 0
    expect room.record_acceptance(room.bowl) fails e and e.message.contains("only they can answer")
    expect room.record_decline(room.bowl) fails e and e.message.contains("only they can answer")
  })
}

test "a second decline, from a screen that still shows Al, is refused" {
  second = each(choice("Bo"), di, Choice { ..al, name: "Di" })
  play(() => {
    room = open_art_room()
    room.wish(room.bowl, for_both(al, second))
    declining = Server.go_between.decline(room.bowl, Seen.of(room.standing(room.bowl)))
    room.tess.send(declining)
    expect room.tess.send(declining) fails e and e.code == "changed_elsewhere"
    expect room.standing(room.bowl) is :offered(to) and to.name == second.name
  })
}

test "a therapist can't answer before the date, or after the handover" {
  play(() => {
    room = open_art_room()
    room.wish(room.bowl, for_both(al, di, :later(march(4))))
    expect room.record_acceptance(room.bowl) fails e and e.kind is :invalid
    expect room.record_decline(room.bowl) fails e and e.kind is :invalid
    move_clock(72h)
    room.record_acceptance(room.bowl)
    room.hand_over(room.bowl)
    expect room.record_decline(room.bowl) fails e and e.message.contains("already been collected")
  })
}

test "Ann is emailed once that Tess has accepted for her, and books for herself" with test_tabs {
  play(() => {
    (room, since) = (open_art_room(), checkpoint())
    room.wish(room.bowl, only_for(with_phone("Ann")))
    expect mail_to("ann", since) == [offer]
    tab = room.tess.open_tab("/pieces/{room.bowl}")
    tab.click("Record an acceptance")
    tab.click("Yes, they accept")
    expect mail_to("ann", since) == [offer, acceptance_recorded]

    ann = joined("Ann")
    expect ann.send(Server.offers.one(room.bowl)).message == "Dear Ann, with love."
    book(ann, room.bowl, room.add_time(4))
    expect room.tess.send(Server.pieces.one(room.bowl)).visit is :booked(_)
    check_recorded(room, ["Tess recorded on March 1, 2027 that Ann accepted."])
    art_room.decline(ann, room.bowl)
    check_recorded(room, [])
  })
}

test "a decline from a screen that's behind doesn't undo Ann's own acceptance" with test_tabs {
  is_late = each(true, false)
  play(() => {
    (room, ann) = (open_art_room(), joined("Ann"))
    room.wish(room.bowl, only_for(with_phone("Ann")))
    tab = room.tess.open_tab("/pieces/{room.bowl}")
    tab.click("Record a decline")
    press_across(tab, "Yes, they decline", is_late, () => accept(ann, room.bowl))
    expect room.standing(room.bowl) is :accepted(_)
  })
}

test "if Ann accepts just as Tess declines for her, exactly one of them succeeds" {
  play(() => {
    (room, ann) = (open_art_room(), joined("Ann"))
    room.wish(room.bowl, only_for(with_phone("Ann")))
    declining = Server.go_between.decline(room.bowl, Seen.of(room.standing(room.bowl)))
    accepting = Server.offers.accept(room.bowl, Seen.of("Ann"))
    (declined, accepted) = simulate(only: [], () => {
      tasks.all(() => room.tess.post_call(declining), () => ann.post_call(accepting))
    })

    expect (declined.status() == 200) != (accepted.status() == 200)
    expect (room.standing(room.bowl) is :accepted(_)) == (accepted.status() == 200)
  })
}

test "an email about a recorded answer that's held up goes only if it's still true" {
  meanwhile = each("nothing", "put off")
  play(() => {
    room = open_art_room()
    room.wish(room.bowl, for_both(with_phone("Ann"), di))
    wait(10s)
    set_peer("smtp", :down)
    room.record_acceptance(room.bowl)
    room.record_decline(room.bowl)
    if meanwhile == "put off" {
      room.wish(room.bowl, for_both(with_phone("Ann"), di, :not_yet))
    }

    since = checkpoint()
    set_peer("smtp", :ok)
    wait(2m)
    expected: List<Text> = if meanwhile == "nothing" { [decline_recorded] } else { [] }
    expect mail_to("ann", since) == expected
  })
}

test "Al's decline follows him through a swap" with test_tabs {
  play(() => {
    room = open_art_room()
    room.wish(room.bowl, for_both(al, di))
    room.record_decline(room.bowl)
    room.wish(room.bowl, for_both(di, al))
    expect room.standing(room.bowl) is :offered(to) and to.name == "Di"
    tab = room.open_bowl()
    expect tab.has_text(css(".second-choice"), "They've declined")
      and not tab.has_text(css(".first-choice"), "They've declined")

    move_clock(24h)
    room.record_decline(room.bowl)
    expect room.standing(room.bowl) is :declined
    check_recorded(room, [
      "Tess recorded on March 1, 2027 that Al declined.",
      "Tess recorded on March 2, 2027 that Di declined.",
    ])
  })
}

test "Cy, on Al's number, counts as having declined only if he's the same person" with test_tabs {
  identity: Identity = each(:same_person, :someone_else)
  play(() => {
    room = open_art_room()
    room.wish(room.bowl, for_both(al, di))
    room.record_decline(room.bowl)
    for_di = Server.go_between.accept(room.bowl, Seen.of(room.standing(room.bowl)))
    room.wish(room.bowl, for_both(Choice { ..al, name: "Cy" }, di), Identities { first: identity })
    if identity is :same_person {
      expect room.standing(room.bowl) is :offered(to) and to.name == "Di"
      check_recorded(room, ["Tess recorded on March 1, 2027 that Cy declined."])
    } else {
      expect room.tess.send(for_di) fails e and e.code == "changed_elsewhere"
      expect room.standing(room.bowl) is :offered(to) and to.name == "Cy"
      check_recorded(room, [])
    }
  })
}

test "a recorded decline never takes the name of someone later put at that address" {
  play(() => {
    room = open_art_room()
    room.wish(room.bowl, only_for(with_phone("Ann")))
    room.record_decline(room.bowl)
    room.wish(room.bowl, only_for(choice("Bo")))
    for _ in 0..2 {
      room.wish(room.bowl, for_both(choice("Bo"), Choice { ..choice("Ann"), name: "Cy" }))
    }

    expect room.tess.send(Server.pieces.one(room.bowl)).recorded.map(it => copy it.recipient)
      == ["Ann"]
  })
}

test "Tess books Al a time, changes it, and hands the piece over on the day" with test_tabs {
  play(() => {
    room = open_art_room()
    _ = (room.add_time(5), room.add_time(6))
    room.wish(room.bowl, only_for(al))
    tab = room.tess.open_tab("/pieces/{room.bowl}")
    expect not tab.is_visible("Save their time")
    tab.click("Record an acceptance")
    tab.click("Yes, they accept")
    for day in ["Friday, March 5", "Saturday, March 6"] {
      tab.type("When will they come?", "{day}, 2027, 2:00 PM to 4:00 PM")
      tab.click("Save their time")
      expect tab.texts(css(".standing")) == ["Al is coming on {day}, 2027, 2:00 PM to 4:00 PM."]
    }

    move_clock(120h)
    tab.visit("/today")
    expect tab.texts(css("[data-task=hand_over_today] .piece-title")) == ["Blue bowl"]
    tab.click("Hand over Blue bowl")
    tab.click("It's handed over")
    expect room.standing(room.bowl) is :handed_over(to, _) and to.name == "Al"
  })
}

test "a therapist books only a time that's on offer, for someone they may answer for" {
  play(() => {
    room = open_art_room()
    time_id = room.add_time(4)
    room.wish(room.bowl, for_both(al, choice("Bo")))
    expect room.book_for(room.bowl, time_id) fails e and e.message.contains("acceptance first")
    room.record_acceptance(room.bowl)
    expect room.book_for(room.bowl, "made-up") fails e and e.message.contains("no longer available")
    for_al = booking_for(room.tess, room.bowl, time_id)
    expect room.may.send(for_al) fails e and e.kind is :forbidden

    room.record_decline(room.bowl)
    accept(joined("Bo"), room.bowl)
    expect room.tess.send(for_al) fails e and e.code == "changed_elsewhere"
    expect room.book_for(room.bowl, time_id) fails e and e.message.contains("only they can answer")
  })
}

test "booking for Ann keeps her note, and can't undo a time that she has since chosen" {
  play(() => {
    (room, ann) = (open_art_room(), joined("Ann"))
    (fourth, sixth) = (room.add_time(4), room.add_time(6))
    room.wish(room.bowl, only_for(with_phone("Ann")))
    accept(ann, room.bowl)
    late = booking_for(room.tess, room.bowl, sixth)
    book(ann, room.bowl, fourth, "I'll bring a box")
    expect room.tess.send(late) fails e and e.code == "changed_elsewhere"
    room.book_for(room.bowl, sixth)
    expect ann.send(Server.offers.one(room.bowl)).arrangements?.plan
      == visits.Plan { time_id: sixth, note: "I'll bring a box" }
  })
}

test "Al keeps his acceptance and his time as Alan, and then with an email" {
  play(() => {
    (room, since) = (open_art_room(), checkpoint())
    room.wish(room.bowl, only_for(al))
    room.record_acceptance(room.bowl)
    room.book_for(room.bowl, room.add_time(6))
    for changed in [alan, alan_online] {
      room.wish(room.bowl, only_for(changed), Identities { first: :same_person })
      shown = room.tess.send(Server.pieces.one(room.bowl))
      expect shown.standing is :accepted(by) and by.name == "Alan" and shown.visit is :booked(_)
    }

    expect mail_to("alan", since).is_empty()
    opened = joined("Alan").send(Server.offers.one(room.bowl))
    expect opened.offer.answer is :accepted and opened.message == "Dear Al"
  })
}
