import server/scenarios { kill, move_clock, start }
import ../share/typed_wishes { Identity }
import ./account { joined, signed_in }
import ./art_room {
  al, alan_online, choice, clearing, di, for_ann_then_bo, for_both, march, open_art_room, saving,
}
import ./main { play }
import ./people { invited }

with scenarios

test "a maker's wishes and messages outlast a restart" {
  play(() => {
    room = open_art_room()
    room.wish(room.bowl, for_ann_then_bo(:later(march(9))))
    kill()
    start([])
    expect room.saved_wishes() == for_ann_then_bo(:later(march(9)))
    expect room.standing(room.bowl) == :waiting(march(9))
  })
}

test "nobody but the maker can read, change or clear their wishes" {
  play(() => {
    room = open_art_room()
    room.wish(room.bowl, for_ann_then_bo())
    change = saving(room.may, room.bowl, WishesForm { ..for_ann_then_bo(), first: choice("Cy") })
    erasure = clearing(room.may, room.bowl)
    for other in [copy room.tess, signed_in("admin"), joined("Ann"), invited("Max", :maker).0] {
      expect other.send(Server.wishes.one(room.bowl)) fails e and e.kind is :not_found
      expect other.send(change) fails e and e.kind is :not_found
      expect other.send(erasure) fails e and e.kind is :not_found
      expect other.send(Server.wishes.mine()).is_empty()
    }
  })
}

test "a new date can't be in the past, but one that has since passed can stay" {
  play(() => {
    room = open_art_room()
    room.wish(room.bowl, for_ann_then_bo(:later(march(1))))
    move_clock(72h)
    room.wish(room.bowl, WishesForm { ..for_ann_then_bo(:later(march(1))), second: none })
    expect room.wish(room.bowl, for_ann_then_bo(:later(march(3)))) fails e
      and e.message.contains("That date has passed.")
  })
}

test "the two choices can't share an address, even in other capitals" {
  play(() => {
    room = open_art_room()
    email = Email.read("ANN@example.com") else never
    twice = WishesForm { ..for_ann_then_bo(), second: Choice { ..choice("Bo"), email } }
    expect room.wish(room.bowl, twice) fails e and e.message.contains("an address of their own")
  })
}

test "a message is erased when its recipient is dropped, or the wishes are cleared" {
  play(() => {
    room = open_art_room()
    room.wish(room.bowl, for_ann_then_bo())
    room.wish(room.bowl, WishesForm { first: choice("Cy"), second: none, when: :not_yet })
    expect scenarios.stored_rows("messages").size == 1
    room.may.send(clearing(room.may, room.bowl))
    expect scenarios.stored_rows("messages").is_empty() and room.standing(room.bowl) is :no_wishes
  })
}

test "a person keeps their id through a new name, email or choice, and nobody else gets it" {
  play(() => {
    room = open_art_room()
    var seen = List<Text?>()
    for (wishes, said, expected) in [
      (for_both(al, di), Identity.same_person, (0, 1)),
      (for_both(di, al), Identity.same_person, (1, 0)),
      (for_both(di, alan_online), Identity.same_person, (1, 0)),
      (for_both(di, al), Identity.someone_else, (1, 2)),
    ] {
      room.wish(room.bowl, wishes, Identities { second: said })
      named = room.shown_to_may().named.map(it => copy it.id)
      seen += named.filter(id => not seen.has(id))
      expect (seen.find(named[0]), seen.find(named[1])) == (some(expected.0), some(expected.1))
    }
  })
}
