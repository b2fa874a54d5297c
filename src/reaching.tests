// Naming someone with a phone number or a postal address.
import test_tabs { css }
import server/scenarios { stored_rows }
import ./account { joined }
import ./art_room { accept, choice, decline, only_for, open_art_room, with_phone }
import ./main { play }
import ./wishes { Choice, WishesForm }

with scenarios

test "the form takes a number and a postal address, says why, and keeps to their limits"
    with test_tabs {
  (label, limit) = each(("Their phone number", 40), ("Their postal address", 300))
  play(() => {
    room = open_art_room()
    room.wish(room.bowl, only_for(choice("Ann")))
    tab = room.may.open_tab("/my-pieces/{room.bowl}")
    expect tab.has_text(css(".first-choice"), "lets an art therapist contact this person")
    tab.type(label, "é".repeat(limit + 1))
    tab.click("Save my wishes")
    expect tab.has_text(css(".field-error"), "to {limit} characters.")
    expect room.may.send(Server.wishes.one(room.bowl)).wishes == only_for(choice("Ann"))

    tab.type(label, "é".repeat(limit))
    tab.click("Save my wishes")
    expect room.tess.open_tab("/pieces/{room.bowl}").texts(css(".contact dd"))
      == ["é".repeat(limit)]
  })
}

test "a blank number or postal address counts as none" {
  play(() => {
    room = open_art_room()
    room.wish(room.bowl, only_for(Choice { ..choice("Ann"), phone: "  ", postal_address: " \n" }))
    expect room.may.send(Server.wishes.one(room.bowl)).wishes == only_for(choice("Ann"))
  })
}

test "a therapist sees how to reach only the person whose turn it is" with test_tabs {
  play(() => {
    room = open_art_room()
    bo = Choice { ..choice("Bo"), postal_address: "4 Quay Lane" }
    room.wish(room.bowl, WishesForm { ..only_for(with_phone("Ann")), second: bo })
    tab = room.tess.open_tab("/pieces/{room.bowl}")
    expect tab.texts(css(".contact dd")) == ["555 0101"]
      and not tab.received_text().contains("Quay")

    decline(joined("Ann"), room.bowl)
    accept(joined("Bo"), room.bowl)
    room.hand_over(room.bowl)
    tab.reload()
    expect tab.texts(css(".contact dd")) == ["4 Quay Lane"]
  })
}

test "a number is erased when that person is no longer named" {
  play(() => {
    room = open_art_room()
    room.wish(room.bowl, only_for(with_phone("Ann")))
    expect stored_rows("gifts").any(row => row.value.contains("555 0101"))
    room.wish(room.bowl, only_for(choice("Bo")))
    expect not stored_rows("gifts").any(row => row.value.contains("555 0101"))
  })
}
