// Naming someone with a phone number or a postal address.
import test_tabs { css }
import server/scenarios { checkpoint, stored_rows, wait }
import ../share/typed_wishes { Choice, Identities, Identity, WishesForm }
import ./account { joined, signed_in }
import ./art_room {
  accept, al, al_online, alan, choice, decline, di, for_both, only_for, open_art_room, saving,
  with_phone,
}
import ./form_fields { in_first, Step, straight_away, who_is_asked }
import ./main { play }
import ./notices { mail_to, offer }
import ./offers

with scenarios

test "the form takes a number and a postal address, says why, and keeps to their limits"
    with test_tabs {
  (label, limit) = each(("Their phone number", 40), ("Their postal address", 300))
  play(() => {
    room = open_art_room()
    room.wish(room.bowl, only_for(choice("Ann")))
    tab = room.open_bowl()
    expect tab.has_text(css(".first-choice"), "lets an art therapist contact this person")
    tab.type(label, "é".repeat(limit + 1))
    tab.click("Save my wishes")
    expect tab.has_text(css(".field-error"), "to {limit} characters.")
    expect room.saved_wishes() == only_for(choice("Ann"))

    tab.type(label, "é".repeat(limit))
    tab.click("Save my wishes")
    expect room.tess.open_tab("/pieces/{room.bowl}").texts(css(".contact dd"))
      == ["é".repeat(limit)]
  })
}

test "a blank number or postal address counts as none" {
  play(() => {
    room = open_art_room()
    room.wish(room.bowl, only_for(Choice { ..choice("Ann"), phone: "  ", postal_address: " \n" }))
    expect room.saved_wishes() == only_for(choice("Ann"))
  })
}

test "a therapist sees how to reach only the person whose turn it is" with test_tabs {
  play(() => {
    room = open_art_room()
    bo = Choice { ..choice("Bo"), postal_address: "4 Quay Lane" }
    room.wish(room.bowl, WishesForm { ..only_for(with_phone("Ann")), second: bo })
    tab = room.tess.open_tab("/pieces/{room.bowl}")
    expect tab.texts(css(".contact dd")) == ["555 0101"]
      and not tab.received_text().contains("Quay")

    decline(joined("Ann"), room.bowl)
    accept(joined("Bo"), room.bowl)
    room.hand_over(room.bowl)
    tab.reload()
    expect tab.texts(css(".contact dd")) == ["4 Quay Lane"]
  })
}

test "a number is erased when that person is no longer named" {
  play(() => {
    room = open_art_room()
    room.wish(room.bowl, only_for(with_phone("Ann")))
    expect stored_rows("gifts").any(row => row.value.contains("555 0101"))
    room.wish(room.bowl, only_for(choice("Bo")))
    expect not stored_rows("gifts").any(row => row.value.contains("555 0101"))
  })
}

test "each choice needs a way to be reached, and a name of their own if either has no email" {
  refused = each(
    only_for(Choice { ..al, phone: none }),
    only_for(Choice { ..al, phone: "   ", postal_address: "" }),
    for_both(di, Choice { ..al, phone: none }),
    for_both(al, Choice { ..di, name: "AL" }),
    for_both(al, choice("AL")),
    for_both(choice("AL"), al),
  )

  play(() => {
    room = open_art_room()
    expect room.wish(room.bowl, refused) fails e and e.kind is :invalid
    expect room.standing(room.bowl) is :no_wishes
  })
}

test "two people with no email may share a number, which only their maker changes" {
  play(() => {
    room = open_art_room()
    wishes = for_both(al, Choice { ..di, phone: al.phone })
    room.wish(room.bowl, wishes)
    change = saving(room.may, room.bowl, only_for(Choice { ..al, phone: "555 0199" }))
    for other in [copy room.tess, signed_in("admin")] {
      expect other.send(change) fails e and e.kind is :not_found
    }

    expect room.saved_wishes() == wishes
  })
}

test "someone with no email is emailed nothing, and no account can stand in for them" {
  name = each("Al", "al@example.com")
  play(() => {
    (room, namesake, since) = (open_art_room(), joined("Al"), checkpoint())
    room.wish(room.bowl, only_for(Choice { ..al, name }))
    wait(1m)
    expect room.standing(room.bowl) is :offered(to) and (to.name, to.email) == (name, none)
    expect namesake.send(Server.offers.mine()).is_empty()
    expect namesake.send(Server.offers.one(room.bowl)) fails e and e.kind is :not_found
    expect room.tess.send(Server.notices.remind(room.bowl)) fails e and e.kind is :invalid
    expect since.outgoing_calls("MAIL").is_empty()
  })
}

test "a new name with no email, or an email added or removed, is asked about" {
  (saved, typed, asked) = each(
    (only_for(al), only_for(alan), "first.name"),
    (only_for(al), only_for(al_online), "first.name"),
    (only_for(al_online), only_for(al), "first.name"),
    (only_for(al), only_for(choice("Bo")), "first.name"),
    (for_both(al, di), for_both(di, alan), "second.name"),
    (only_for(al), for_both(choice("Bo"), al_online), "second.name"),
    (only_for(al), only_for(Choice { ..di, name: " AL" }), ""),
    (for_both(al, di), for_both(di, al), ""),
    (for_both(al, di), only_for(di), ""),
    (only_for(al), for_both(di, al), ""),
    (for_both(choice("Ann"), di), only_for(choice("Bo")), ""),
  )

  play(() => {
    room = open_art_room()
    room.wish(room.bowl, saved)
    if asked != "" {
      expect room.wish(room.bowl, typed) fails e and e.field == asked
      expect room.saved_wishes() == saved
    }

    answer: Identity? = if asked == "" { none } else { :same_person }
    room.wish(room.bowl, typed, Identities { first: answer, second: answer })
    expect room.saved_wishes() == typed
  })
}

test "the form asks who someone is when they gain an email, and they're then sent the offer"
    with test_tabs {
  play(() => {
    (room, since) = (open_art_room(), checkpoint())
    tab = room.open_bowl()
    tab.type("Their name", "Al")
    tab.type("Your message to them", "Dear Al")
    tab.click(straight_away)
    tab.click("Save my wishes")
    expect tab.is_visible("Give an email, a phone number or a postal address.")
    tab.type("Their phone number", "555 0101")
    expect tab.has_text(css(".outcome"), "Al, whom an art therapist will contact at 555 0101.")
    tab.click("Save my wishes")
    expect room.saved_wishes() == only_for(al)

    tab.type("Their email", "al@example.com")
    expect who_is_asked(tab) == ["You had Al with no email. Who is Al?"]
    tab.click(in_first(:same_person))
    tab.click("Save my wishes")
    expect mail_to("al", since) == [offer]
    expect joined("Al").send(Server.offers.one(room.bowl)).message == "Dear Al"
  })
}

test "a swap isn't asked about, unless a message is left in the other person's box" with test_tabs {
  are_messages_moved = each(true, false)
  play(() => {
    room = open_art_room()
    room.wish(room.bowl, for_both(al, di))
    tab = room.open_bowl()
    for (step, moved) in [(Step.first, di), (Step.second, al)] {
      tab.type(step.field(:name), moved.name)
      tab.type(step.field(:phone), moved.phone else "")
      tab.type(step.field(:postal_address), moved.postal_address else "")
      if are_messages_moved { tab.type(step.field(:message), moved.message) }
    }

    expect who_is_asked(tab).is_empty()
    tab.click("Save my wishes")
    expect room.saved_wishes()
      == if are_messages_moved { for_both(di, al) } else { for_both(al, di) }
    expect tab.is_visible("This message is for Di, and not for Al") != are_messages_moved
  })
}
