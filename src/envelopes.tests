import calls { Edit }
import test_tabs { css }
import server/private_rows { Private }
import server/saved_state
import server/scenarios { checkpoint }
import ../share/identity { address_of }
import ../share/typed_wishes { Choice, Identities }
import ./account { joined, signed_in }
import ./art_room {
  al, alan, alan_online, ArtRoom, choice, di, for_both, marks_for, open_art_room, press_across,
  seal_all,
}
import ./form_fields { in_first }
import ./handovers
import ./main { play }
import ./notices { mail_to, offer }
import ./pieces
import ./state { Details, Piece }
import ./to_contact
import ./wishes

with scenarios

// The mark that Tess is shown.
fn sealed_mark(room: ArtRoom) -> Text? {
  room.tess.send(Server.pieces.one(room.bowl)).standing.recipient()?.envelope
}

fn unsealed(room: ArtRoom) -> List<Text> { copy room.may.send(Server.wishes.mine())[0].unsealed }

// The same, as "My pieces" shows it.
fn warned_of(room: ArtRoom) -> List<Text> {
  room.may.open_tab("/my-pieces").texts(css(".unsealed")).map(it => Text(it.cut(' ').0))
}

fn with_both_sealed() -> (ArtRoom, List<Text>) {
  room = open_art_room()
  room.wish(room.bowl, for_both(al, di))
  expect unsealed(room) == ["Al", "Di"] and sealed_mark(room) is none
  seal_all(room.may, room.bowl)
  marks = marks_for(room.may, room.bowl)
  expect unsealed(room).is_empty() and sealed_mark(room) == marks[0] and marks[0] != marks[1]
  (room, marks)
}

test "a mark and its tick outlast a new number, name or email, and a swap" {
  play(() => {
    (room, marks) = with_both_sealed()
    for same in [Choice { ..al, phone: "555 0199" }, alan, alan_online, al] {
      room.wish(room.bowl, for_both(same, di), Identities { first: :same_person })
      expect marks_for(room.may, room.bowl) == marks and sealed_mark(room) == marks[0]
    }

    room.wish(room.bowl, for_both(di, al))
    expect marks_for(room.may, room.bowl) == marks.reversed() and unsealed(room).is_empty()
    expect sealed_mark(room) == marks[1]
  })
}

test "a changed message, or someone else, gets a new mark and loses the tick" {
  changed = each(Choice { ..al, message: "Dear Al," }, Choice { ..al, name: "Cy" })
  play(() => {
    (room, marks) = with_both_sealed()
    room.wish(room.bowl, for_both(changed, di), Identities { first: :someone_else })
    new_marks = marks_for(room.may, room.bowl)
    expect not marks.has(new_marks[0]) and new_marks[1] == marks[1]
    expect room.may.send(Server.envelopes.set_sealed(room.bowl, Seen.of(marks[0]), true)) fails e
      and e.message.contains("has changed")
    expect room.may.send(Server.envelopes.sheet(room.bowl, marks[0])) fails e
      and e.kind is :not_found
    expect unsealed(room) == [Text(changed.name)] and sealed_mark(room) is none
    seal_all(room.may, room.bowl)
    expect sealed_mark(room) == new_marks[0]
  })
}

test "there's no warning for a blank message, or for one that can be read in the app" {
  play(() => {
    room = open_art_room()
    room.wish(room.bowl, for_both(Choice { ..al, message: " " }, choice("Bo")))
    expect unsealed(room).is_empty()
    expect room.shown_to_may().envelopes.map(it => copy it.to.name) == ["Bo"]
  })
}

test "only the maker prints or ticks a message, and ticks only until the handover" {
  play(() => {
    (room, marks) = with_both_sealed()
    printing = Server.envelopes.sheet(room.bowl, marks[0])
    unticking = Server.envelopes.set_sealed(room.bowl, Seen.of(marks[0]), false)
    for other in [copy room.tess, signed_in("admin"), joined("Al")] {
      expect other.send(printing) fails e and e.kind is :not_found
      expect other.send(unticking) fails e and e.kind is :not_found
    }

    room.record_acceptance(room.bowl)
    room.may.send(unticking)
    expect sealed_mark(room) is none
    seal_all(room.may, room.bowl)
    room.hand_over(room.bowl)
    expect room.may.send(unticking) fails e and e.message.contains("has been handed over")
    expect room.may.send(printing).message == "Dear Al" and sealed_mark(room) == marks[0]
  })
}

test "someone whose piece is taken back is listed with no mark" {
  play(() => {
    (room, _) = with_both_sealed()
    room.record_acceptance(room.bowl)
    room.wish(room.bowl, for_both(al, di, :not_yet))
    expect room.tess.send(Server.to_contact.list()).map(it => it.contact.envelope is none) == [true]
  })
}

test "May is warned until she has printed and ticked each message" with test_tabs {
  play(() => {
    room = open_art_room()
    room.wish(room.bowl, for_both(al, di))
    marks = marks_for(room.may, room.bowl)
    tab = room.may.open_tab("/my-pieces")
    expect tab.texts(css(".unsealed")).map(it => Text(it.first_bytes(2))) == ["Al", "Di"]
    tab.click("Blue bowl")
    expect tab.count(css("form .unsealed")) == 2

    tab.click("Print the message for Al")
    expect tab.texts(css(".sheet :is(h1, .letter, small)"))
      == ["For Al", "Dear Al", "Envelope {marks[0]}"]
    expect not tab.screen().contains("Di") and not tab.screen().contains(marks[1])
    tab.click("Back to Blue bowl")
    for mark in marks { tab.click("It's sealed, and marked {mark}") }
    expect tab.count(css(".unsealed")) == 0 and unsealed(room).is_empty()

    tab.type(in_first(:phone), "555 0199")
    tab.click("Save my wishes")
    expect tab.count(css(".unsealed")) == 0 and sealed_mark(room) == marks[0]
    expect room.standing(room.bowl).recipient()?.phone == "555 0199"

    tab.type(in_first(:message), "Dear Al, goodbye.")
    tab.click("Save my wishes")
    expect tab.count(css(".first-choice .unsealed")) == 1 and tab.count(css(".unsealed")) == 1
    tab.click("It's sealed, and marked {marks_for(room.may, room.bowl)[0]}")
    tab.click(css(".back"))
    expect tab.count(css(".unsealed")) == 0
  })
}

test "a tick from a screen that showed the old mark is refused, and comes off" with test_tabs {
  is_late = each(true, false)
  play(() => {
    room = open_art_room()
    room.wish(room.bowl, for_both(al, di))
    tab = room.open_bowl()
    box = css(".envelopes li:first-child input")
    changed = for_both(Choice { ..al, message: "Sorry." }, di)
    press_across(tab, box, is_late, () => room.wish(room.bowl, changed))
    expect unsealed(room) == ["Al", "Di"] and not tab.is_checked(box)
  })
}

test "Tess is reminded of Al's envelope at each answer and at the handover" with test_tabs {
  play(() => {
    (room, marks) = with_both_sealed()
    tab = room.tess.open_tab("/pieces/{room.bowl}")
    expect tab.texts(css(".contact dd")) == ["555 0101", marks[0]]
    for (button, answer) in [
      ("Record a decline", "Go back"),
      ("Record an acceptance", "Yes, they accept"),
      ("Hand over Blue bowl", "It's handed over"),
    ] {
      tab.click(button)
      expect tab.has_text(css("dialog"), "Al should have the sealed envelope marked {marks[0]}.")
      tab.click(answer)
    }

    expect tab.texts(css(".contact dd")) == ["555 0101", marks[0]]
    expect not tab.received_text().contains(marks[1]) and not tab.received_text().contains("Dear")
    expect room.open_bowl().texts(css("h2, .letter"))
      == ["It's with Al now", "Dear Al", "Your saved messages, on paper"]
  })
}

test "after the handover, May is warned only about the person who has the piece" with test_tabs {
  play(() => {
    room = open_art_room()
    room.wish(room.bowl, for_both(al, di))
    room.record_decline(room.bowl)
    room.record_acceptance(room.bowl)
    room.hand_over(room.bowl)
    expect unsealed(room) == ["Di"]
    tab = room.open_bowl()
    expect tab.has_text(css(".unsealed"), "Di has no email")
      and tab.is_visible("Read or print the message for Di")

    // A printout mustn't tell Di that Al came first.
    expect tab.count(css(".recorded")) == 2 and tab.count(css(".screen-only .recorded")) == 2
  })
}

test "a message that was saved before there were envelopes is given a mark, once" {
  (now, handle) = (Moment.epoch(), address_of("ann@example.com").handle())
  var db = State {}, tx = saved_state.fake_tx("may", now, 1)
  details = Details { title: "Bowl", medium: :pottery, description: "", shelf: "" }
  db.pieces.insert("bowl", Piece { number: 1, maker_id: "may", details })
  wishes = Wishes { first: Recipient { name: "Ann", handle }, second: none, timing: :straight_away }
  db.gifts.insert("bowl", Gift { wishes, notice: :sent(now) })
  db.messages.insert(("bowl", handle), Private(handle.text, "Dear Ann"))

  // Without one, as after a handover, it's printed with none.
  may = backend.fake_user("may")
  unmarked = sheet(may, db, now, "bowl", wishes.first.id())
  expect (unmarked.message, unmarked.mark) == ("Dear Ann", none)

  add_marks(may, edit db, edit tx, now, "bowl")
  marked_gift = db.gifts.get("bowl") else never
  envelope = marked_gift.wishes.first.envelope else panic("it has no mark")
  expect sheet(may, db, now, "bowl", envelope.mark).message == "Dear Ann"
  expect sheet(may, db, now, "bowl", wishes.first.id()) fails calls.CallError(e)
    and e.kind is :not_found
  expect not envelope.is_sealed and marked_gift.notice == :sent(now)
  add_marks(may, edit db, edit tx, now, "bowl")
  expect db.gifts.get("bowl") == marked_gift
}

test "wherever a piece stands, its screen leads to each saved message that isn't blank"
    with test_tabs {
  (declines, is_handed_over) = each((0, false), (1, false), (2, false), (0, true), (1, true))
  messages = [each("To Al", " "), each("To Di", "")]
  play(() => {
    room = open_art_room()
    room.wish(
      room.bowl,
      for_both(Choice { ..al, message: messages[0] }, Choice { ..di, message: messages[1] }),
    )
    for _ in 0..declines { room.record_decline(room.bowl) }
    if is_handed_over {
      room.record_acceptance(room.bowl)
      room.hand_over(room.bowl)
    }

    tab = room.open_bowl()
    var sheets = List<List<Text>>()
    for row in 1..=tab.count(css(".envelopes li")) {
      tab.click(css(".envelopes li:nth-child({row}) button"))
      sheets.push(tab.texts(css(".sheet :is(.letter, small)")))
      tab.back()
    }

    (written, marks) = (messages.filter(it => not it.is_blank()), marks_for(room.may, room.bowl))
    expect sheets.size == written.size
    for i, words in written { expect sheets[i] == [Text(words), "Envelope {marks[i]}"] }
  })
}

test "once a handover is undone, May is warned about both envelopes, and can tick them"
    with test_tabs {
  play(() => {
    room = open_art_room()
    room.wish(room.bowl, for_both(al, di))
    marks = marks_for(room.may, room.bowl)
    room.record_decline(room.bowl)
    room.record_acceptance(room.bowl)
    room.hand_over(room.bowl)
    expect warned_of(room) == ["Di"]
    room.tess.send(Server.handovers.undo(room.bowl, Seen.of(room.standing(room.bowl))))
    expect warned_of(room) == ["Al", "Di"]

    tab = room.open_bowl()
    expect tab.texts(css(".envelopes button")) == ["Print", "Print"]
    expect tab.texts(css(".envelopes .mark")) == marks
    tab.click("It's sealed, and marked {marks[1]}")
    expect warned_of(room) == ["Al"] and sealed_mark(room) == marks[1]
  })
}

test "May's new name is shown everywhere, emails nobody, and leaves her envelopes" with test_tabs {
  play(() => {
    (room, ann, start) = (open_art_room(), joined("Ann"), checkpoint())
    room.wish(room.bowl, for_both(choice("Ann"), di))
    seal_all(room.may, room.bowl)
    expect mail_to("ann", start) == [offer]
    (sealed, marks) = (room.shown_to_may().envelopes, marks_for(room.may, room.bowl))
    _ = room.may.send(Server.account.rename(Edit.of("May", "May Lee")))

    tab = ann.open_tab("/for-you/{room.bowl}")
    expect tab.is_visible("Pottery by May Lee") and tab.is_visible("A message from May Lee")
    expect room.tess.open_tab("/today").has_text(css(".piece-row"), "No. 1 · May Lee")
    sheet_tab = room.may.open_tab("/my-pieces/{room.bowl}/envelopes/{marks[1]}")
    expect sheet_tab.texts(css(".sheet hgroup > *")) == ["For Di", "From May Lee, with Blue bowl"]
    expect mail_to("ann", start) == [offer]
    expect room.shown_to_may().envelopes == sealed and sealed.all(it => it.is_sealed)
  })
}
