// Ann and Cy share their mother's address, so a new name beside it may be a spelling or someone
// else.
import test_tabs
import server/scenarios
import ./account { joined }
import ./art_room { book, choice, open_art_room }
import ./main { play }
import ./pieces
import ./wishes { Choice, WishesForm }

with scenarios

fn at_home(name: Str) -> Choice { Choice { ..choice("home"), name, message: "Dear {name}" } }

fn only_for(first: Choice) -> WishesForm {
  WishesForm { first, second: none, when: :straight_away }
}

test "typing another name doesn't pass on an acceptance or a message unasked" with test_tabs {
  play(() => {
    (room, home) = (open_art_room(), joined("home"))
    room.wish(room.bowl, only_for(at_home("Ann")))
    book(home, room.bowl, room.add_time(4))
    tab = room.may.open_tab("/my-pieces/{room.bowl}")
    tab.type("Their name", "Cy")
    tab.click("Save my wishes")
    expect room.tess.send(Server.pieces.one(room.bowl)).standing is :accepted(by)
      and by.name == "Ann"
    expect room.may.send(Server.wishes.one(room.bowl)).wishes == only_for(at_home("Ann"))
  })
}
