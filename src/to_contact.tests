import test_tabs { BrowserTab, css }
import server/scenarios { checkpoint, kill, move_clock, start, stored_rows, wait }
import ../share/identity { handle_for_name }
import ../share/typed_wishes { Choice, Identities, WishesForm }
import ./account { joined }
import ./art_room {
  accept, al, al_online, ArtRoom, alan, alan_online, choice, clearing, di, for_both, march,
  only_for, open_art_room, remove_piece, with_phone,
}
import ./main { play }
import ./notices { mail_to, offer, taken_back }
import ./times

with scenarios

// Each entry's name and what to tell them.
pub fn entries(room: ArtRoom) -> List<(Text, News)> {
  room.tess.send(Server.to_contact.list()).map(entry => (copy entry.contact.name, copy entry.news))
}

pub fn tick_first(room: ArtRoom) {
  room.tess.send(Server.to_contact.tick(Seen.of(room.tess.send(Server.to_contact.list())[0])))
}

fn rows(tab: BrowserTab) -> List<Text> { tab.texts(css(".to-contact :is(.news, dd)")) }

// Al has accepted the bowl, and is booked for March 6.
fn with_al_booked() -> ArtRoom {
  room = open_art_room()
  room.wish(room.bowl, only_for(al))
  room.record_acceptance(room.bowl)
  room.book_for(room.bowl, room.add_time(6))
  room
}

test "Al is to be contacted from his date, and the bowl then says when he was" with test_tabs {
  play(() => {
    (room, since) = (open_art_room(), checkpoint())
    room.wish(room.bowl, for_both(al, di, :later(march(4))))
    move_clock(62h)
    expect entries(room).is_empty()
    move_clock(10h)
    tab = room.tess.open_tab("/today")
    expect rows(tab)
      == ["Tell Al that it's offered to them, and ask whether they'd like it.", "555 0101"]
    expect tab.texts(css(".notice")) == ["They haven't been contacted yet."]

    tab.click("I've told Al about Blue bowl")
    expect not tab.is_visible("To contact")
    tab.click("Blue bowl")
    expect tab.texts(css(".notice")) == ["Contacted on March 4, 2027."]
    expect not tab.received_text().contains("Di\"") and not tab.received_text().contains("Quay")
    expect since.outgoing_calls("MAIL").is_empty()
  })
}

test "an offer's entry goes with no tick once it's no longer true" {
  meanwhile = each("accepted", "declined", "put off", "given an email")
  play(() => {
    (room, since) = (open_art_room(), checkpoint())
    room.wish(room.bowl, for_both(al, with_phone("Ann")))
    ticking = Server.to_contact.tick(Seen.of(room.tess.send(Server.to_contact.list())[0]))
    match meanwhile {
      "accepted" => room.record_acceptance(room.bowl)
      "declined" => room.record_decline(room.bowl)
      "put off" => room.wish(room.bowl, for_both(al, with_phone("Ann"), :not_yet))
      else => room.wish(room.bowl, only_for(al_online), Identities { first: :same_person })
    }

    expect entries(room).is_empty()
    expect room.tess.send(ticking) fails e and e.kind is :invalid
    expect mail_to("al", since).has(offer) == (meanwhile == "given an email")
  })
}

test "a tick for Al doesn't count for Di" {
  play(() => {
    room = open_art_room()
    room.wish(room.bowl, for_both(al, di))
    ticking = Server.to_contact.tick(Seen.of(room.tess.send(Server.to_contact.list())[0]))
    room.record_decline(room.bowl)
    expect room.tess.send(ticking) fails e and e.code == "changed_elsewhere"
    expect entries(room) == [("Di", :offer)]
  })
}

test "Ann is to be contacted when she loses her email, but not again for a new number" {
  play(() => {
    room = open_art_room()
    room.wish(room.bowl, only_for(with_phone("Ann")))
    wait(10s)
    expect entries(room).is_empty()
    offline = Choice { ..with_phone("Ann"), email: none }
    room.wish(room.bowl, only_for(offline), Identities { first: :same_person })
    expect entries(room) == [("Ann", :offer)]
    tick_first(room)
    room.wish(room.bowl, only_for(Choice { ..offline, phone: "555 0199" }))
    expect entries(room).is_empty()
  })
}

test "Al is to be told of a canceled time, until he has been or needs no other" with test_tabs {
  meanwhile = each("ticked", "booked", "booked and unbooked", "handed over", "declined")
  play(() => {
    room = with_al_booked()
    room.cancel_first_time()
    room.book_for(room.bowl, none)
    tab = room.tess.open_tab("/today")
    expect rows(tab) == [
      "Tell Al that their time on Saturday, March 6, 2027 is canceled, and book another.",
      "555 0101",
    ]

    match meanwhile {
      "ticked" => tab.click("I've told Al about Blue bowl")
      "handed over" => room.hand_over(room.bowl)
      "declined" => room.record_decline(room.bowl)
      else => room.book_for(room.bowl, room.add_time(8))
    }

    if meanwhile == "booked and unbooked" { room.book_for(room.bowl, none) }
    expect entries(room).is_empty()
  })
}

test "Al is still to be told of a canceled time if he then gains an email" with test_tabs {
  play(() => {
    room = with_al_booked()
    room.cancel_first_time()
    room.wish(room.bowl, only_for(choice("Al")), Identities { first: :same_person })
    expect room.tess.open_tab("/today").texts(css(".to-contact :is(small, .muted, dd)"))
      == ["Blue bowl · No. 1 · May", "They now have an email, al@example.com."]
  })
}

test "a tick for one canceled time doesn't count for the next" {
  play(() => {
    room = with_al_booked()
    room.cancel_first_time()
    ticking = Server.to_contact.tick(Seen.of(room.tess.send(Server.to_contact.list())[0]))
    room.book_for(room.bowl, room.add_time(8))
    room.cancel_first_time()
    expect room.tess.send(ticking) fails e and e.code == "changed_elsewhere"
    expect entries(room) is [("Al", :time_canceled(when))] and when.date == march(8)
  })
}

test "Al's number is kept until he's told not to come, and no longer" with test_tabs {
  play(() => {
    room = with_al_booked()
    room.wish(room.bowl, only_for(choice("Bo")), Identities { first: :someone_else })
    expect room.standing(room.bowl) is :offered(to) and to.name == "Bo"
    expect room.tess.send(Server.times.schedule()).times[0].bookings == 0
    kill()
    start([])
    tab = room.tess.open_tab("/today")
    expect rows(tab)
      == ["Tell Al not to come for it, since it can't be collected at present.", "555 0101"]

    tab.click("I've told Al about Blue bowl")
    expect entries(room).is_empty()
    expect not stored_rows()
      .any(row => row.table is "gifts" | "take_backs" and row.value.contains("555 0101"))
  })
}

test "Al is still to be told not to come once the wishes are cleared and the piece removed"
    with test_tabs {
  play(() => {
    room = with_al_booked()
    room.cancel_first_time()
    room.may.send(clearing(room.may, room.bowl))
    remove_piece(room.tess, room.bowl)
    expect entries(room) == [("Al", :taken_back)]
    room.tess.open_tab("/today").click("I've told Al about it")
    expect entries(room).is_empty()
  })
}

test "Al isn't told not to come once he has accepted again, whatever he's now called" {
  phone = "555 0199"
  renamed = each(al, Choice { ..alan, phone }, Choice { ..alan_online, phone })
  play(() => {
    room = with_al_booked()
    room.wish(room.bowl, WishesForm { ..only_for(al), when: :not_yet })
    put_off = room.tess.send(Server.to_contact.list())
    room.wish(
      room.bowl,
      WishesForm { ..only_for(renamed), when: :not_yet },
      Identities { first: :same_person },
    )
    expect room.tess.send(Server.to_contact.list()) == put_off and put_off.size == 1

    room.wish(room.bowl, only_for(renamed))
    if renamed.email is none {
      expect entries(room) == [(Text(renamed.name), :offer_after_take_back)]
      room.record_acceptance(room.bowl)
    } else {
      expect entries(room) == [("Al", :taken_back)]
      accept(joined("Alan"), room.bowl)
    }

    expect entries(room).is_empty() and stored_rows("take_backs").is_empty()
  })
}

test "someone else's acceptance doesn't stop Al being told not to come" {
  other = each(Choice { ..al, name: "Cy" }, al_online)
  play(() => {
    room = with_al_booked()
    room.wish(room.bowl, only_for(other), Identities { first: :someone_else })
    room.record_acceptance(room.bowl)
    expect entries(room) == [("Al", :taken_back)]
  })
}

test "someone who gains or loses an email as a piece is put off is told in the new way" {
  gains_email = each(true, false)
  (was, changed) = if gains_email { (al, al_online) } else { (al_online, al) }
  play(() => {
    room = open_art_room()
    room.wish(room.bowl, only_for(was))
    room.record_acceptance(room.bowl)
    since = checkpoint()
    room.wish(
      room.bowl,
      WishesForm { ..only_for(changed), when: :not_yet },
      Identities { first: :same_person },
    )
    expect mail_to("al", since).has(taken_back) == gains_email
    expect entries(room).has(("Al", :taken_back)) != gains_email
  })
}

test "Al has one entry while a piece that was taken back is offered to him again" with test_tabs {
  then = each("ticked", "accepted", "declined", "put off")
  put_off = WishesForm { ..only_for(al), when: :not_yet }
  not_to_come: List<Text> = [
    "Tell Al not to come for it, since it can't be collected at present.",
    "555 0101",
  ]
  play(() => {
    room = with_al_booked()
    room.wish(room.bowl, put_off)
    expect rows(room.tess.open_tab("/today")) == not_to_come
    room.wish(room.bowl, only_for(al))
    tab = room.tess.open_tab("/today")
    expect rows(tab) == [
      "Tell Al that their earlier acceptance and any booking have ended. It's offered to them again, so ask afresh whether they'd like it.",
      "555 0101",
    ]

    match then {
      "ticked" => tab.click("I've told Al about Blue bowl")
      "accepted" => room.record_acceptance(room.bowl)
      "declined" => room.record_decline(room.bowl)
      else => {
        room.wish(room.bowl, put_off)
        expect rows(room.tess.open_tab("/today")) == not_to_come
        return
      }
    }

    expect entries(room).is_empty() and stored_rows("take_backs").is_empty()
  })
}

test "a tick for \"don't come\" doesn't count for a new offer, nor the other way round" {
  put_off = WishesForm { ..only_for(al), when: :not_yet }
  (shown, since) = each((put_off, only_for(al)), (only_for(al), put_off))
  play(() => {
    room = with_al_booked()
    for wishes in [copy put_off, copy shown] { room.wish(room.bowl, wishes) }
    ticking = Server.to_contact.tick(Seen.of(room.tess.send(Server.to_contact.list())[0]))
    room.wish(room.bowl, since)
    before = entries(room)
    expect room.tess.send(ticking) fails e and e.kind is :invalid
    expect entries(room) == before and before.size == 1
  })
}

// An earlier release listed the two apart, so a therapist may have ticked just the offer.
test "Al is still to be told that his acceptance has ended, if he was only told of the offer" {
  (now, al_saved) = (Moment.epoch(), gift.Recipient { name: "Al", handle: handle_for_name("Al") })
  var db = State {}
  wishes = gift.Wishes { first: al_saved, second: none, timing: :straight_away }
  db.gifts.insert("bowl", gift.Gift { wishes, notice: :sent(now) })
  db.take_backs.insert(("bowl", "1"), TakeBack {
    recipient: al_saved,
    handle: al_saved.handle,
    name: "Al",
  })

  expect current_news(db, "bowl", now) == :offer_after_take_back
}

test "each kind of entry is listed, with those who might come for nothing first" with test_tabs {
  play(() => {
    room = open_art_room()
    [vase, jug, cup, tile] = ["Vase", "Jug", "Cup", "Tile"].map(title => room.add_piece(title))
      else panic("there are four")
    for id in [room.bowl, vase, jug, cup, tile] { room.wish(id, only_for(al)) }
    for id in [vase, jug, cup, tile] { room.record_acceptance(id) }
    for id in [vase, cup] { room.wish(id, WishesForm { ..only_for(al), when: :not_yet }) }
    room.wish(vase, only_for(al))
    room.book_for(jug, room.add_time(20))
    room.cancel_first_time()
    room.may.send(clearing(room.may, tile))
    remove_piece(room.tess, tile)
    expect room.tess.open_tab("/today").texts(css(".to-contact :is(small, .news)")) == [
      "A piece that's no longer listed",
      "Tell Al not to come for it, since it can't be collected at present.",
      "Vase · No. 2 · May",
      "Tell Al that their earlier acceptance and any booking have ended. It's offered to them again, so ask afresh whether they'd like it.",
      "Jug · No. 3 · May",
      "Tell Al that their time on Saturday, March 20, 2027 is canceled, and book another.",
      "Cup · No. 4 · May",
      "Tell Al not to come for it, since it can't be collected at present.",
      "Blue bowl · No. 1 · May",
      "Tell Al that it's offered to them, and ask whether they'd like it.",
    ]
  })
}

test "Al and Di each have their own entry, as the bowl is taken back from both" with test_tabs {
  play(() => {
    room = open_art_room()
    for wishes in [for_both(al, di), for_both(di, al)] {
      room.wish(room.bowl, wishes)
      room.record_acceptance(room.bowl)
    }

    expect entries(room) == [("Al", :taken_back)]
    room.wish(room.bowl, for_both(al, di))
    expect entries(room) == [("Di", :taken_back), ("Al", :offer_after_take_back)]
    tab = room.tess.open_tab("/today")
    expect tab.texts(css(".to-contact .piece-title")) == ["Di", "Al"]
    room.record_decline(room.bowl)
    expect entries(room) == [("Di", :offer_after_take_back)]
    tab.reload()
    tab.click("I've told Di about Blue bowl")
    expect entries(room).is_empty() and tab.texts(css(".notice")) == ["Contacted on March 1, 2027."]
  })
}

test "a tick for an offer is refused once its piece has been removed" {
  play(() => {
    room = open_art_room()
    room.wish(room.bowl, only_for(al))
    ticking = Server.to_contact.tick(Seen.of(room.tess.send(Server.to_contact.list())[0]))
    room.may.send(clearing(room.may, room.bowl))
    remove_piece(room.tess, room.bowl)
    expect room.tess.send(ticking) fails e and e.kind is :not_found
  })
}
