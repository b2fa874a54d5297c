import test_tabs { BrowserTab, css }
import server/scenarios { anonymous, checkpoint, move_clock, stored_rows, wait }
import ../share/typed_wishes { Choice, Identities }
import ./account { joined, signed_in }
import ./art_room {
  accept, al, ArtRoom, choice, clearing, di, for_both, march, marks_for, only_for, open_art_room,
  seal_all,
}
import ./main { play }
import ./to_contact { entries }

with scenarios

pub fn look_up(room: ArtRoom, typed: Str) -> Found {
  room.tess.send(Server.lookup.find(typed)) else panic("that got the prompt")
}

// Each line's number, name and answer.
fn listed(room: ArtRoom, typed: Str) -> List<(Int, Text, Answer)> {
  look_up(room, typed).lines.map(it => (it.piece.number, copy it.contact.name, it.answer))
}

const nobody = Found { lines: [], more: 0 }
const bowl_for_al: (Int, Text, Answer) = (1, "Al", :unanswered)
const vase_for_alice: (Int, Text, Answer) = (2, "Alice", :accepted)

// The bowl is offered to Al, whose message is sealed, and Alice has accepted the vase.
fn with_al_and_alice() -> ArtRoom {
  room = open_art_room()
  room.wish(room.bowl, only_for(al))
  seal_all(room.may, room.bowl)
  vase = room.add_piece("Vase")
  room.wish(vase, only_for(Choice { ..choice("Alice"), phone: "(020) 7946-0101" }))
  accept(joined("Alice"), vase)
  room
}

// The quilt is for Al and then Di, who share a number. Both envelopes are sealed, and he has
// declined.
fn add_quilt(room: ArtRoom) -> Text {
  quilt = room.add_piece("Quilt")
  room.wish(quilt, for_both(al, Choice { ..di, phone: al.phone }))
  seal_all(room.may, quilt)
  room.record_decline(quilt)
  quilt
}

test "a name, an email or a number finds its pieces, with the highest number first" {
  play(() => {
    room = with_al_and_alice()
    for typed in ["al", " AL ", "0101"] {
      expect listed(room, typed) == [vase_for_alice, bowl_for_al]
    }

    for typed in ["ALICE@", "7946 0101"] { expect listed(room, typed) == [vase_for_alice] }
    for typed in ["5550101", "555-0101"] { expect listed(room, typed) == [bowl_for_al] }
    for typed in ["101", "tel 0101", "Dear Al", "bowl", "May"] {
      expect look_up(room, typed) == nobody
    }

    for typed in [Text("A"), "   ", "a".repeat(301)] {
      expect room.tess.send(Server.lookup.find(typed)) is none
    }
  })
}

test "a mark finds its piece only while that envelope is sealed" {
  play(() => {
    room = with_al_and_alice()
    old_mark = copy marks_for(room.may, room.bowl)[0]
    expect listed(room, old_mark.lower_ascii().replace("-", "")) == [bowl_for_al]
    expect look_up(room, old_mark.first_bytes(3)) == nobody

    room.wish(room.bowl, only_for(Choice { ..al, message: "Dearest Al" }))
    new_mark = copy marks_for(room.may, room.bowl)[0]
    expect look_up(room, old_mark) == nobody and look_up(room, new_mark) == nobody
    expect look_up(room, "5550101").lines[0].contact.envelope is none
    seal_all(room.may, room.bowl)
    expect listed(room, new_mark) == [bowl_for_al]
  })
}

test "Al is still found once he has declined, with his own envelope for that piece" {
  play(() => {
    room = with_al_and_alice()
    quilt = add_quilt(room)
    expect listed(room, "555 0101") == [(3, "Al", :declined), (3, "Di", :unanswered), bowl_for_al]
    before = look_up(room, "555 0101").lines
    expect before.filter_map(line => line.contact.envelope)
      == marks_for(room.may, quilt) + marks_for(room.may, room.bowl)
    expect listed(room, marks_for(room.may, quilt)[0]) == [(3, "Al", :declined)]

    room.record_acceptance(quilt)
    room.hand_over(quilt)
    after = look_up(room, "555 0101").lines
    expect after is [first, Line { answer: :collected(_), .. }, last]
      and (first, last) == (before[0], before[2])
  })
}

test "two people on one piece go in order of name, whoever was first" {
  (earlier, later) = each(("al", "Di"), ("Émile", "Flo"), ("ann", " BO "))
  (first, second) = each((earlier, later), (later, earlier))
  play(() => {
    room = open_art_room()
    room.wish(room.bowl, for_both(Choice { ..al, name: first }, Choice { ..al, name: second }))
    room.record_decline(room.bowl)
    expect listed(room, "0101").map(line => copy line.1) == [earlier, later]
  })
}

test "someone who is no longer named isn't found, even while they're to be told not to come" {
  had_accepted = each(false, true)
  play(() => {
    room = with_al_and_alice()
    if had_accepted { room.record_acceptance(room.bowl) }
    cy = Choice { ..al, name: "Cy", phone: "555 0199" }
    room.wish(room.bowl, only_for(cy), Identities { first: :someone_else })
    expect listed(room, "Al") == [vase_for_alice] and look_up(room, "555 0101") == nobody
    expect listed(room, "Cy") == [(1, "Cy", :unanswered)]
    room.may.send(clearing(room.may, room.bowl))
    expect look_up(room, "Cy") == nobody
  })
}

test "nobody is found before their turn, by any of their details" {
  play(() => {
    room = open_art_room()
    bo = Choice { ..choice("Bo"), phone: "555 0199" }
    room.wish(room.bowl, for_both(al, bo, :later(march(4))))
    seal_all(room.may, room.bowl)
    marks = marks_for(room.may, room.bowl)
    (for_al, for_bo) = (["Al", "0101", marks[0][..]], ["Bo", "bo@", "0199", marks[1][..]])
    for typed in for_al[..] + for_bo { expect look_up(room, typed) == nobody }

    move_clock(72h)
    for typed in for_al { expect listed(room, typed) == [bowl_for_al] }
    for typed in for_bo { expect look_up(room, typed) == nobody }
    room.record_decline(room.bowl)
    for typed in for_bo { expect listed(room, typed) == [(1, "Bo", :unanswered)] }
  })
}

test "someone who has declined isn't found while the piece is hidden from them" {
  hiding = each(for_both(al, di, :not_yet), for_both(al, di, :later(march(4))), for_both(di, al))
  play(() => {
    room = open_art_room()
    room.wish(room.bowl, for_both(al, di))
    room.record_decline(room.bowl)
    room.wish(room.bowl, hiding)
    expect look_up(room, "Al") == nobody
    room.wish(room.bowl, for_both(al, di))
    expect listed(room, "Al") == [(1, "Al", :declined)]
  })
}

test "only a therapist or an admin can look someone up" {
  play(() => {
    room = with_al_and_alice()
    looking = Server.lookup.find(each("al", ""))
    for client in [copy room.may, signed_in("Alice")] {
      expect client.send(looking) fails e and e.kind is :forbidden
    }

    expect anonymous().send(looking) fails e and e.kind is :signed_out
    expect signed_in("admin").send(looking) == room.tess.send(looking)
  })
}

test "a lookup changes nothing, emails nobody and isn't logged" {
  play(() => {
    room = with_al_and_alice()
    wait(10s)
    (rows, since) = (stored_rows(), checkpoint())
    expect listed(room, "5550101") == [bowl_for_al]
    _ = room.tess.send(Server.lookup.find("5550101".repeat(50)))
    _ = room.may.post_call(Server.lookup.find("5550101"))
    wait(10s)
    expect stored_rows() == rows and entries(room) == [("Al", :offer)]
    expect since.outgoing_calls("MAIL").is_empty() and since.places_reached("5550101").is_empty()
  })
}

// Nos. 3 to `last` are each offered to Bo alone.
fn offer_to_bo(room: ArtRoom, last: Int) {
  for number in 3..=last {
    room.wish(room.add_piece("Tile {number}"), only_for(choice("Bo")))
  }
}

test "it lists the 50 highest, and counts only the others whose turn has come" {
  last = each(52, 53, 55)
  play(() => {
    room = with_al_and_alice()
    offer_to_bo(room, last)
    room.wish(room.bowl, for_both(al, choice("Bo")))
    found = look_up(room, "bo@")
    expect found.lines.map(line => line.piece.number) == List.filled_by(50, i => last - i)
    expect found.more == last - 52
  })
}

// ## The screen

const box = css("input[type=search]")
const status = css(".found [role=status]")

fn rows(tab: BrowserTab) -> List<Text> {
  tab.texts(css("tbody td")).chunks(5).map(cells => cells.join(" | "))
}

test "Tess looks people up from Today, and each line opens its piece" with test_tabs {
  play(() => {
    (room, since) = (with_al_and_alice(), checkpoint())
    mark = copy marks_for(room.may, room.bowl)[0]
    tab = room.tess.open_tab("/today")
    tab.click("Look someone up")
    tab.type(box, " AL ")
    expect rows(tab) == [
      "Vase No. 2 · May | Alice alice@example.com | (020) 7946-0101 |  | Has accepted",
      "Blue bowl No. 1 · May | Al | 555 0101 | {mark} | Hasn't answered",
    ]

    for title in ["Vase", "Blue bowl"] {
      tab.click(title)
      expect tab.texts(css("h1")) == [title]
      tab.back()
      expect tab.texts(status) == ["2 found."]
    }

    tab.type(box, "5550101")
    tab.press_in(box, "enter")
    expect tab.texts(status) == ["1 found."] and tab.address() == "/look-up"
    expect since.places_reached("5550101").is_empty() and not tab.received_text().contains("Dear")
    tab.reload()
    expect tab.value(box) == ""
  })
}

test "two people on one piece each have a line, which follows their answer" with test_tabs {
  play(() => {
    room = open_art_room()
    quilt = add_quilt(room)
    marks = marks_for(room.may, quilt)
    tab = room.tess.open_tab("/look-up")
    tab.type(box, "555 0101")
    for_al = "Quilt No. 2 · May | Al | 555 0101 | {marks[0]} | Has declined"
    for_di = "Quilt No. 2 · May | Di | 555 0101 4 Quay Lane | {marks[1]}"
    expect rows(tab) == [for_al, "{for_di} | Hasn't answered"]
    room.record_acceptance(quilt)
    room.hand_over(quilt)
    wait(10s)
    expect rows(tab) == [for_al, "{for_di} | Has been handed it"]
  })
}

test "a prompt, or that nobody was found, takes the place of the list" with test_tabs {
  play(() => {
    tab = with_al_and_alice().tess.open_tab("/look-up")
    prompt = "Type from 2 to 300 characters."
    expect tab.texts(status) == [prompt]
    for typed in [Text("A"), "   ", "a".repeat(301), "Dear Al", "a".repeat(300)] {
      tab.type(box, "al")
      tab.type(box, typed)
      is_searched = typed == "Dear Al" or typed.size == 300
      expect tab.texts(status) == [if is_searched { "Nobody was found." } else { prompt }]
      expect tab.count(css("table")) == 0
    }
  })
}

test "a lookup that fails doesn't leave the last caller's lines on the screen" with test_tabs {
  play(() => {
    tab = with_al_and_alice().tess.open_tab("/look-up")
    tab.type(box, "5550101")
    tab.set_network(:offline)
    tab.type(box, "alice")
    wait(10s)
    expect rows(tab).is_empty() and tab.count(status) == 0 and tab.count(css("main .alert")) == 1
    tab.set_network(:ok)
    wait(10s)
    expect tab.texts(css(".piece-title")) == ["Vase"]
  })
}

test "the screen shows 50 lines, and says how many more there are" with test_tabs {
  play(() => {
    room = with_al_and_alice()
    offer_to_bo(room, 55)
    tab = room.tess.open_tab("/look-up")
    tab.type(box, "bo@")
    expect tab.texts(css(".piece-title")) == List.filled_by(50, i => "Tile {55 - i}")
    expect tab.texts(status) == ["These are the first 50. There are 3 more."]
  })
}

test "nobody else's screens offer a lookup" with test_tabs {
  play(() => {
    room = with_al_and_alice()
    for client in [copy room.may, signed_in("Alice"), anonymous()] {
      for address in ["/", "/today", "/look-up"] {
        tab = client.open_tab(address)
        expect not tab.screen().contains("Look someone up") and tab.count(box) == 0
      }
    }
  })
}
