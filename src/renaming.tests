// Ann and Cy share their mother's address, so a new name beside it may be a spelling or someone
// else.
import test_tabs { css }
import server/scenarios { checkpoint, last_as_reply, set_peer, wait }
import ../share/typed_wishes { Choice, Identities, WishesForm }
import ./account { joined }
import ./art_room { ArtRoom, book, choice, decline, only_for, open_art_room, press_late }
import ./form_fields { Field, in_first, in_second, outcome, Step, who_is_asked }
import ./main { play }
import ./notices { mail_to, offer, taken_back }
import ./offers
import ./pieces
import ./times

with scenarios

fn at_home(name: Str) -> Choice { Choice { ..choice("home"), name, message: "Dear {name}" } }

test "typing another name doesn't pass on an acceptance or a message unasked" with test_tabs {
  play(() => {
    (room, home) = (open_art_room(), joined("home"))
    room.wish(room.bowl, only_for(at_home("Ann")))
    book(home, room.bowl, room.add_time(4))
    tab = room.open_bowl()
    tab.type("Their name", "Cy")
    tab.click("Save my wishes")
    expect room.tess.send(Server.pieces.one(room.bowl)).standing is :accepted(by)
      and by.name == "Ann"
    expect room.saved_wishes() == only_for(at_home("Ann"))
  })
}

const same_person = in_first(:same_person)
const someone_else = in_first(:someone_else)

fn told_to_tess(room: ArtRoom) -> List<Text> {
  room.tess.open_tab("/pieces/{room.bowl}").texts(css(".standing"))
}

test "the same person keeps their acceptance and their time under a new spelling" with test_tabs {
  play(() => {
    (room, home) = (open_art_room(), joined("home"))
    room.wish(room.bowl, only_for(at_home("Ann")))
    wait(10s)
    book(home, room.bowl, room.add_time(4))
    (before, since) = (room.shown_to_may(), checkpoint())
    expect room.wish(room.bowl, only_for(at_home("Anne"))) fails e and e.field == "first.name"
    expect room.shown_to_may() == before

    tab = room.open_bowl()
    tab.type(in_first(:name), "Anne")
    expect who_is_asked(tab) == ["You had Ann at this address. Who is Anne?"]
    expect not tab.is_checked(same_person) and not tab.is_checked(someone_else)
    expect outcome(tab) == ["That depends on who Anne is. Please say, above."]
    tab.click(same_person)
    expect outcome(tab) == ["Ann has accepted it, and it stays theirs."]
    tab.click("Save my wishes")
    expect told_to_tess(room) == ["Anne is coming on Thursday, March 4, 2027, 2:00 PM to 4:00 PM."]

    tab.type(in_first(:name), "ANNE")
    expect who_is_asked(tab).is_empty()
    tab.click("Save my wishes")
    expect told_to_tess(room) == ["ANNE is coming on Thursday, March 4, 2027, 2:00 PM to 4:00 PM."]
    expect mail_to("home", since).is_empty()
  })
}

test "someone else starts afresh, with only a message that the maker confirms" with test_tabs {
  play(() => {
    (room, home) = (open_art_room(), joined("home"))
    room.wish(room.bowl, only_for(at_home("Ann")))
    wait(10s)
    book(home, room.bowl, room.add_time(4))
    (tab, since) = (room.open_bowl(), checkpoint())
    tab.type(in_first(:name), "Cy")
    tab.click(someone_else)
    expect outcome(tab) == [
      "Ann has already accepted it. Saving this takes it back from them.",
      "From now, it's offered to Cy, at home@example.com. If they decline, it stays in the art room.",
    ]
    tab.click("Save my wishes")
    expect room.saved_wishes() == only_for(at_home("Ann"))

    tab.type("Your message to them", "Dear Cy")
    tab.click("This message is for Cy, and not for Ann")
    tab.click("Save my wishes")
    expect told_to_tess(room) == ["It's offered to Cy, who hasn't answered yet."]
    expect room.hand_over(room.bowl) fails e and e.message.contains("someone who has accepted it")
    expect room.tess.send(Server.times.schedule()).times[0].bookings == 0
    expect mail_to("home", since).sorted() == [taken_back, offer]
    bodies = since.outgoing_calls("MAIL").map(call => last_as_reply([call]).body)
    expect bodies.count(body => body.starts_with("Dear Cy,")) == 1
    expect home.open_tab("/for-you/{room.bowl}").texts(css(".for-whom, .letter"))
      == ["For Cy", "Dear Cy"]
  })
}

test "someone else doesn't inherit a decline, and goes ahead of the second choice" with test_tabs {
  is_same_person = each(false, true)
  play(() => {
    (room, home, bo) = (open_art_room(), joined("home"), joined("Bo"))
    room.wish(room.bowl, WishesForm { ..only_for(at_home("Ann")), second: choice("Bo") })
    decline(home, room.bowl)
    wait(10s)
    book(bo, room.bowl, none)
    (tab, since) = (room.open_bowl(), checkpoint())
    tab.type(in_first(:name), "Cy")
    tab.type(in_first(:message), "")
    tab.click(if is_same_person { same_person } else { someone_else })
    expect tab.has_text(css(".first-choice"), "They've declined") == is_same_person
    expect tab.has_text(css(".outcome"), "takes it back") != is_same_person
    tab.click("Save my wishes")
    if is_same_person {
      expect told_to_tess(room) == ["Bo has accepted, and hasn't chosen a time."]
      expect mail_to("bo", since).is_empty() and mail_to("home", since).is_empty()
      return
    }

    expect told_to_tess(room) == ["It's offered to Cy, who hasn't answered yet."]
    expect bo.send(Server.offers.mine()).is_empty() and mail_to("bo", since) == [taken_back]
    decline(home, room.bowl)
    expect told_to_tess(room) == ["It's offered to Bo, who hasn't answered yet."]
  })
}

test "the form asks about a saved address that's given a new name in the other choice"
    with test_tabs {
  play(() => {
    room = open_art_room()
    room.wish(room.bowl, WishesForm { ..only_for(at_home("Ann")), second: choice("Bo") })
    decline(joined("home"), room.bowl)
    tab = room.open_bowl()
    tab.type(in_first(:email), "bo@example.com")
    tab.type(in_second(:email), "Home@example.com")
    expect who_is_asked(tab)
      == ["You had Bo at this address. Who is Ann?", "You had Ann at this address. Who is Bo?"]

    for (step, answer) in [(Step.first, Field.same_person), (Step.second, Field.someone_else)] {
      tab.click(step.field(answer))
      tab.click(step.field(:confirmation))
    }

    tab.click("Save my wishes")
    saved = room.shown_to_may()
    expect saved.wishes?.first.email == choice("Bo").email and saved.declined_by.is_empty()
  })
}

test "an answer about one name is never kept for another" with test_tabs {
  meanwhile = each("typing on", "typing it again", "a reload", "a save", "a save elsewhere")
  play(() => {
    room = open_art_room()
    room.wish(room.bowl, only_for(at_home("Ann")))
    tab = room.open_bowl()
    tab.type(in_first(:name), "Anne")
    tab.click(same_person)
    match meanwhile {
      "typing on" => tab.type(in_first(:name), "Annette")
      "typing it again" => for name in ["Ann", "Anne"] { tab.type(in_first(:name), name) }
      "a reload" => {
        wait(2s)
        tab.reload()
      }
      "a save" => {
        tab.click("Save my wishes")
        tab.type(in_first(:name), "Cy")
      }
      else => {
        room.wish(room.bowl, only_for(at_home("Cy")), Identities { first: :someone_else })
        wait(5s)
      }
    }

    expect who_is_asked(tab).size == 1
    expect not tab.is_checked(same_person) and not tab.is_checked(someone_else)
  })
}

test "capitals and spaces at the ends need no answer, in any alphabet, but an accent does" {
  play(() => {
    room = open_art_room()
    for name in ["Zoë Éluard", " ZOË éluard\u{A0}"] {
      room.wish(room.bowl, only_for(at_home(name)))
    }

    expect room.wish(room.bowl, only_for(at_home("Zoe Éluard"))) fails e and e.kind is :invalid
  })
}

test "an address that the saved wishes no longer have is still taken for one person" {
  play(() => {
    room = open_art_room()
    room.wish(room.bowl, only_for(at_home("Ann")))
    decline(joined("home"), room.bowl)
    room.wish(room.bowl, only_for(choice("Bo")))
    room.wish(room.bowl, only_for(at_home("Anne")))
    expect room.standing(room.bowl) is :declined
  })
}

fn put_cy_in_anns_place(room: ArtRoom) {
  room.wish(room.bowl, only_for(at_home("Cy")), Identities { first: :someone_else })
}

test "nothing that's pressed on Ann's screen counts for Cy" with test_tabs {
  button = each("Accept", "Yes, decline it", "Save my plans")
  play(() => {
    (room, home) = (open_art_room(), joined("home"))
    room.wish(room.bowl, only_for(at_home("Ann")))
    tab = home.open_tab("/for-you/{room.bowl}")
    if button == "Yes, decline it" { tab.click("Decline") }
    if button == "Save my plans" {
      tab.click("Accept")
      tab.type("A note for the art room", "Ann will come on Friday.")
    }

    var before = room.tess.send(Server.pieces.one(room.bowl))
    press_late(tab, button, () => {
      put_cy_in_anns_place(room)
      if button == "Save my plans" { book(home, room.bowl, none) }
      before = room.tess.send(Server.pieces.one(room.bowl))
    })

    after = room.tess.send(Server.pieces.one(room.bowl))
    expect (after.standing, after.note) == (before.standing, before.note)
  })
}

// Returns the subjects of the emails that go to their address once the relay is back.
fn mail_after_an_outage(anns_step: Str, has_cy_accepted: Bool) -> List<Text> {
  (room, home) = (open_art_room(), joined("home"))
  if anns_step == "offered" { set_peer("smtp", :down) }
  room.wish(room.bowl, only_for(at_home("Ann")))
  wait(10s)
  if anns_step != "offered" { book(home, room.bowl, room.add_time(4)) }
  set_peer("smtp", :down)
  if anns_step == "canceled" { room.cancel_first_time() }
  put_cy_in_anns_place(room)
  wait(10s)
  if has_cy_accepted { book(home, room.bowl, none) }
  since = checkpoint()
  set_peer("smtp", :ok)
  wait(5m)
  mail_to("home", since).sorted()
}

test "an email that's held up is judged by the person it was for, and not by their address" {
  (anns_step, has_cy_accepted) = (each("offered", "booked", "canceled"), each(false, true))
  to_ann: List<Text> = if anns_step == "offered" { [] } else { [taken_back] }
  to_cy: List<Text> = if has_cy_accepted { [] } else { [offer] }
  play(() => {
    expect mail_after_an_outage(anns_step, has_cy_accepted) == to_ann + to_cy
  })
}
