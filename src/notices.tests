import test_tabs { css }
import server/scenarios {
  Checkpoint, checkpoint, kill, last_as_reply, listen_at, move_clock, set_peer, start, wait,
  write_bytes,
}
import ../share/typed_wishes { WishesForm }
import ./account { joined }
import ./art_room {
  book, choice, clearing, decline, for_ann_then_bo, march, only_for, open_art_room, with_phone,
}
import ./main { play }
import ./pieces

with scenarios

// The subjects of the emails that someone has been sent.
pub fn mail_to(name: Str, since: Checkpoint) -> List<Text> {
  wait(10s)
  since.outgoing_calls("MAIL {name}@example.com")
    .map(call => last_as_reply([call]).header("subject"))
}

pub const offer = "Something has been made for you"
const canceled = "Please choose another time to collect"
pub const acceptance_recorded = "We've recorded that you accept"
pub const decline_recorded = "We've recorded that you decline"
pub const taken_back = "A change to your collection"

test "each choice is emailed once, when their turn comes, even if the server was down then" {
  play(() => {
    (room, ann, since) = (open_art_room(), joined("Ann"), checkpoint())
    room.wish(room.bowl, for_ann_then_bo(:later(march(3))))
    move_clock(38h)
    expect mail_to("ann", since).is_empty()
    kill()
    move_clock(2h)
    start([])
    expect mail_to("ann", since) == [offer] and mail_to("bo", since).is_empty()
    expect last_as_reply(since.outgoing_calls("MAIL")).contains("May made something")

    room.wish(room.bowl, for_ann_then_bo())
    decline(ann, room.bowl)
    expect mail_to("ann", since) == [offer] and mail_to("bo", since) == [offer]
    expect since.places_reached("with love").is_empty()
      and since.places_reached("Blue bowl").is_empty()
  })
}

test "an email that's held up isn't sent if the maker has since put the date off" {
  play(() => {
    room = open_art_room()
    set_peer("smtp", :down)
    room.wish(room.bowl, for_ann_then_bo())
    wait(5s)
    room.wish(room.bowl, for_ann_then_bo(:later(march(2))))
    since = checkpoint()
    set_peer("smtp", :ok)
    wait(2m)
    expect mail_to("ann", since).is_empty()
    move_clock(24h)
    expect mail_to("ann", since) == [offer]
  })
}

// Plays a relay that's slow to say hello, and returns whether it's given a whole email.
fn gets_through_slow_relay(meanwhile: fn()) -> Bool {
  wait(5s)
  meanwhile()
  var heard = List<u8>()
  for reply in ["220 hello", "250 hello", "250 sender", "250 recipient", "354 go on"] {
    heard = write_bytes("relay", "{reply}\r\n", 2s).bytes()
  }

  heard.ends_with("\r\n.\r\n")
}

test "an email that a slow relay has yet to take isn't sent if it's no longer true" {
  meanwhile = each("nothing", "put off", "given to Cy", "cleared")
  play(() => {
    room = open_art_room()
    kill()
    listen_at("relay", 2525)
    start(["SMTP=127.0.0.1:2525"])
    room.wish(room.bowl, for_ann_then_bo())
    is_sent = gets_through_slow_relay(() => match meanwhile {
      "put off" => room.wish(room.bowl, for_ann_then_bo(:later(march(9))))
      "given to Cy" => room.wish(room.bowl, WishesForm { ..for_ann_then_bo(), first: choice("Cy") })
      "cleared" => room.may.send(clearing(room.may, room.bowl))
      else => {}
    })

    expect is_sent == (meanwhile == "nothing")
  })
}

test "someone who has accepted is told if their time is canceled, or the piece is taken back" {
  play(() => {
    (room, ann) = (open_art_room(), joined("Ann"))
    room.wish(room.bowl, for_ann_then_bo())
    book(ann, room.bowl, room.add_time(4))
    wait(10s)
    since = checkpoint()
    room.cancel_first_time()
    room.wish(room.bowl, WishesForm { ..for_ann_then_bo(), second: none })
    expect mail_to("ann", since) == [canceled]

    later = checkpoint()
    if each(true, false) {
      room.wish(room.bowl, WishesForm { ..for_ann_then_bo(), first: choice("Cy") })
    } else {
      room.may.send(clearing(room.may, room.bowl))
    }

    expect mail_to("ann", later) == [taken_back]
  })
}

test "an email about a canceled time that's held up is sent only if they still need another" {
  play(() => {
    (room, ann) = (open_art_room(), joined("Ann"))
    room.wish(room.bowl, for_ann_then_bo())
    book(ann, room.bowl, room.add_time(4))
    wait(10s)
    set_peer("smtp", :down)
    room.cancel_first_time()
    wait(5s)
    meanwhile = each("rebooked", "collected", "nothing")
    if meanwhile == "rebooked" { book(ann, room.bowl, room.add_time(11)) }
    if meanwhile == "collected" { room.hand_over(room.bowl) }
    since = checkpoint()
    set_peer("smtp", :ok)
    wait(2m)
    expected: List<Text> = if meanwhile == "nothing" { [canceled] } else { [] }
    expect mail_to("ann", since) == expected
  })
}

test "no kind of email, and nothing in the log, has a piece's title or message in it" {
  play(() => {
    since = checkpoint()
    (room, ann) = (open_art_room(), joined("Ann"))
    first_mail = checkpoint()
    room.wish(room.bowl, for_ann_then_bo())
    wait(10s)
    book(ann, room.bowl, room.add_time(4))
    room.cancel_first_time()
    wait(10s)
    room.wish(room.bowl, for_ann_then_bo(:not_yet))
    wait(10s)
    room.wish(room.bowl, WishesForm { ..for_ann_then_bo(), first: with_phone("Ann") })
    wait(10s)
    room.record_acceptance(room.bowl)
    wait(10s)
    room.wish(room.bowl, only_for(with_phone("Ann")))
    room.record_decline(room.bowl)
    expect mail_to("ann", first_mail)
      == [offer, canceled, taken_back, offer, acceptance_recorded, decline_recorded]
    expect Kind.all.size == 5  // A new kind of email has to be sent in this scene too.

    // The maker's name shows that a text would be found if it were there.
    marked: [(Str, Str)] = [
      ("the maker's name", "May made"),
      ("the title", "Blue bowl"),
      ("the description", "Glazed in blue"),
      ("a message", "with love"),
      ("the second choice", "bo@example.com"),
    ]

    since.check_places_reached(marked, """
      the maker's name: mail to ann@example.com
      the title: nowhere
      the description: nowhere
      a message: nowhere
      the second choice: nowhere
      """)
  })
}

test "a therapist can send a reminder, but not twice in a day" with test_tabs {
  play(() => {
    (room, since) = (open_art_room(), checkpoint())
    room.wish(room.bowl, for_ann_then_bo())
    expect mail_to("ann", since) == [offer]
    tab = room.tess.open_tab("/today")
    expect tab.texts(css(".notice span")) == ["Emailed on March 1, 2027."]
    tab.click("Email again about Blue bowl")
    expect tab.has_text(css("body"), "They were emailed less than a day ago.")

    move_clock(25h)
    tab.click("Email again about Blue bowl")
    expect mail_to("ann", since) == [offer, offer]
    expect tab.texts(css(".notice span")) == ["Emailed on March 2, 2027."]
  })
}

test "a therapist is told of an email that couldn't be sent, and can try it again" {
  play(() => {
    room = open_art_room()
    set_peer("smtp", :down)
    room.wish(room.bowl, for_ann_then_bo())
    wait(80h)
    expect room.tess.send(Server.pieces.one(room.bowl)).notice is :failed
    since = checkpoint()
    set_peer("smtp", :ok)
    room.tess.send(Server.notices.remind(room.bowl))
    wait(15m)
    expect mail_to("ann", since) == [offer]
  })
}

test "a reminder can't tell anyone of a piece before its date" {
  play(() => {
    room = open_art_room()
    room.wish(room.bowl, for_ann_then_bo(:later(march(9))))
    expect room.tess.send(Server.notices.remind(room.bowl)) fails e and e.kind is :invalid
  })
}
