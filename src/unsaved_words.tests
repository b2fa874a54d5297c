// May types on her tablet and doesn't save. `room.wish` is her phone, which does.
import test_tabs { BrowserTab, css }
import server/scenarios { wait }
import ../share/typed_wishes { Choice, Identities, Identity, Part, WishesForm }
import ./art_room {
  al, al_online, ArtRoom, choice, clearing, for_both, only_for, open_art_room, with_phone,
}
import ./form_fields { confirmations, Field, in_first, in_second }
import ./main { play }

with scenarios, test_tabs

const words = "You were always my favourite."
const confirmation = css(".typed-for")

fn without_message(name: Str) -> Choice { Choice { ..choice(name), message: "" } }

// The tablet leaves the page, the phone saves these wishes, and the tablet comes back.
fn come_back_to(room: ArtRoom, tablet: BrowserTab, wishes: WishesForm) {
  tablet.click("For you")
  room.wish(room.bowl, wishes)
  tablet.visit("/my-pieces/{room.bowl}")
}

test "what was typed for Ann goes to Cy only once May confirms it" {
  (message, has_typed_words) = (each("", "With love."), each(true, false))
  (ann, cy) = (Choice { ..choice("Ann"), message }, Choice { ..choice("Cy"), message })
  play(() => {
    room = open_art_room()
    room.wish(room.bowl, only_for(ann))
    tablet = room.open_bowl()
    if has_typed_words { tablet.type("Your message to them", words) }
    tablet.type("Their phone number", "555 0101")
    come_back_to(room, tablet, only_for(cy))
    typed = if has_typed_words { words } else { message }
    expect tablet.value("Your message to them") == typed
    tablet.click("Save my wishes")
    expect room.saved_wishes() == only_for(cy)

    expect tablet.texts(css(".typed-for span")) == [
      if has_typed_words {
        "I typed this phone number and message for Ann, and I want them saved for Cy"
      } else {
        "I typed this phone number for Ann, and I want it saved for Cy"
      },
    ]
    tablet.click(confirmation)
    tablet.click("Save my wishes")
    expect room.saved_wishes() == only_for(Choice { ..cy, phone: "555 0101", message: typed })
    expect tablet.count(confirmation) == 0
  })
}

test "a swap elsewhere doesn't give Bo the words for Ann, and her new address stops nothing" {
  is_swapped = each(true, false)
  (ann, bo) = (without_message("Ann"), without_message("Bo"))
  moved = Choice { ..ann, postal_address: "4 Quay Lane" }
  play(() => {
    room = open_art_room()
    room.wish(room.bowl, for_both(ann, bo))
    tablet = room.open_bowl()
    tablet.type(in_first(:message), words)
    come_back_to(room, tablet, if is_swapped { for_both(bo, ann) } else { for_both(moved, bo) })
    tablet.click("Save my wishes")
    expect room.saved_wishes()
      == if is_swapped {
        for_both(bo, ann)
      } else {
        for_both(Choice { ..moved, message: words }, bo)
      }
  })
}

// ## Every way that the person beside a box can change, or stay the same

table field_for(part: Part) -> Field {
  :message        => :message
  :phone          => :phone
  :postal_address => :postal_address
}

fn part_of(person: Choice, part: Part) -> Text? {
  match part {
    :message => person.message
    :phone => person.phone
    :postal_address => person.postal_address
  }
}

// What the phone does to Ann.
table Change                   | keeps_ann: Bool {
  new_name                     | true
  email_added_or_removed       | true
  other_choice_replaced        | true
  replaced                     | false
  replaced_at_her_address      | false
  replaced_by_a_namesake       | false
  replaced_and_her_name_reused | false
  swapped                      | false
  dropped_and_another_added    | false
  cleared_and_others_named     | false
}

// How the tablet learns of it.
type Return = watches | comes_back | comes_back_and_types_on

// They all share a phone and a home, so that the form sees no clash in what was typed.
fn relative(name: Str, has_email: Bool) -> Choice {
  email = if has_email { choice(name).email } else { none }
  Choice { name, email, phone: "555 0101", postal_address: "4 Quay Lane", message: "" }
}

fn in_order(ann: Choice, other: Choice, is_ann_first: Bool) -> WishesForm {
  if is_ann_first { for_both(ann, other) } else { for_both(other, ann) }
}

fn change_on_phone(room: ArtRoom, change: Change, has_email: Bool, is_ann_first: Bool) {
  (ann, bo, cy) = (relative("Ann", has_email), relative("Bo", has_email), relative("Cy", has_email))
  saves: List<WishesForm> = match change {
    :new_name | :replaced_at_her_address => [
      in_order(Choice { ..ann, name: "Anne" }, bo, is_ann_first),
    ]
    :email_added_or_removed | :replaced_by_a_namesake => [
      in_order(relative("Ann", not has_email), bo, is_ann_first),
    ]
    :other_choice_replaced => [in_order(ann, cy, is_ann_first)]
    :replaced | :cleared_and_others_named => [in_order(cy, bo, is_ann_first)]
    :replaced_and_her_name_reused =>
      [cy, relative("Ann", false)].map(it => in_order(it, bo, is_ann_first))
    :swapped => [in_order(bo, ann, is_ann_first)]
    :dropped_and_another_added => [only_for(bo), in_order(cy, bo, is_ann_first)]
  }

  if change is :cleared_and_others_named { room.may.send(clearing(room.may, room.bowl)) }
  said: Identity = if change is :new_name | :email_added_or_removed {
    :same_person
  } else {
    :someone_else
  }

  for wishes in saves {
    room.wish(room.bowl, wishes, Identities { first: said, second: said })
  }
}

test "what's typed is saved with no question exactly when it's still beside the same person" (
  part: Part,
  back: Return,
  has_email: Bool,
  is_ann_first: Bool,
) {
  set_time_limit(5m)
  change = Change.all[each(0..Change.all.size)]
  box = if is_ann_first { in_first(field_for(part)) } else { in_second(field_for(part)) }
  play(() => {
    room = open_art_room()
    room.wish(
      room.bowl,
      in_order(relative("Ann", has_email), relative("Bo", has_email), is_ann_first),
    )
    tablet = room.open_bowl()
    tablet.type(box, "For Ann")
    if back is not :watches { tablet.click("For you") }
    change_on_phone(room, change, has_email, is_ann_first)
    if back is :watches { wait(5s) } else { tablet.visit("/my-pieces/{room.bowl}") }
    if back is :comes_back_and_types_on { tablet.type(box, "For Ann, and more") }
    (typed, before) = (tablet.value(box), room.saved_wishes())
    expect typed.starts_with("For Ann")

    // If she watched, new wishes and a new standing each stop a press, whoever it's for.
    presses = if back is :watches { 3 } else { 1 }
    for _ in 0..presses { tablet.click("Save my wishes") }
    if not change.keeps_ann {
      expect room.saved_wishes() == before
      expect tablet.has_text(confirmation, "Ann, and I want")
      tablet.click(confirmation)
      for _ in 0..presses { tablet.click("Save my wishes") }
    }

    person = if is_ann_first { room.saved_wishes()?.first } else { room.saved_wishes()?.second }
    expect part_of(person else panic("both choices are named"), part) == typed
  })
}

test "a number that's typed for Ann isn't saved unasked for whoever May then types in her place" {
  play(() => {
    room = open_art_room()
    room.wish(room.bowl, only_for(without_message("Ann")))
    tablet = room.open_bowl()
    tablet.type("Their phone number", "555 0101")
    tablet.type("Their name", "Cy")
    tablet.type("Their email", "cy@example.com")
    tablet.type("Their postal address", "4 Quay Lane")
    tablet.click("Save my wishes")
    expect room.saved_wishes() == only_for(without_message("Ann"))
    expect tablet.texts(css(".typed-for span"))
      == ["I typed this phone number for Ann, and I want it saved for Cy"]
  })
}

test "a tick for Cy doesn't count for whoever takes his place" {
  play(() => {
    room = open_art_room()
    room.wish(room.bowl, only_for(without_message("Ann")))
    tablet = room.open_bowl()
    tablet.type("Your message to them", words)
    come_back_to(room, tablet, only_for(without_message("Cy")))
    tablet.click(confirmation)
    room.wish(room.bowl, only_for(without_message("Bo")))
    wait(5s)
    for _ in 0..3 { tablet.click("Save my wishes") }
    expect room.saved_wishes() == only_for(without_message("Bo"))
  })
}

test "nothing is asked once Ann is back, or her words are gone" {
  meanwhile = each("Ann is back", "erased", "theirs")
  cy = if meanwhile == "theirs" { choice("Cy") } else { without_message("Cy") }
  play(() => {
    room = open_art_room()
    room.wish(room.bowl, only_for(without_message("Ann")))
    tablet = room.open_bowl()
    tablet.type("Your message to them", words)
    come_back_to(room, tablet, only_for(cy))
    match meanwhile {
      "Ann is back" => come_back_to(room, tablet, only_for(without_message("Ann")))
      "erased" => tablet.type("Your message to them", "")
      else => for button in [confirmation, "Save my wishes", "Use theirs"] { tablet.click(button) }
    }

    tablet.type("Your message to them", "Hello")
    expect tablet.count(confirmation) == 0
  })
}

test "words that are typed and taken out again leave nothing unsaved" {
  play(() => {
    room = open_art_room()
    room.wish(room.bowl, only_for(choice("Ann")))
    tablet = room.open_bowl()
    for typed in [words, choice("Ann").message] { tablet.type("Your message to them", typed) }
    wait(2s)
    tablet.click("Sign out")
    expect tablet.is_visible("Sign in")
  })
}

test "a number and a message for Ann each have one box to tick before they go to Cy" {
  play(() => {
    room = open_art_room()
    room.wish(room.bowl, only_for(choice("Ann")))
    tablet = room.open_bowl()
    tablet.type("Your message to them", "See you soon")
    tablet.type("Their phone number", "555 0101")
    tablet.type("Their name", "Cy")
    tablet.type("Their email", "cy@example.com")
    asked = confirmations(tablet)
    expect asked == [
      "I typed this phone number for Ann, and I want it saved for Cy",
      "This was addressed to ann@example.com, and I want the new address to get it",
    ]

    for question in asked {
      expect room.saved_wishes() == only_for(choice("Ann"))
      tablet.click(question)
      tablet.click("Save my wishes")
    }

    expect room.saved_wishes() == only_for(Choice { ..with_phone("Cy"), message: "See you soon" })
  })
}

test "Al may be a namesake once he's dropped and named again, unless he has an email" {
  second = each(al, al_online)
  wishes = for_both(choice("Ann"), second)
  play(() => {
    room = open_art_room()
    room.wish(room.bowl, wishes)
    tablet = room.open_bowl()
    tablet.type(in_second(:message), "See you soon")
    tablet.click("For you")
    room.wish(room.bowl, only_for(choice("Ann")))
    come_back_to(room, tablet, wishes)
    if second.email is none {
      expect confirmations(tablet)
        == ["I typed this message for the other Al, and I want it saved for Al"]
      tablet.click("Save my wishes")
      expect room.saved_wishes() == wishes
      tablet.click(confirmation)
    }

    tablet.click("Save my wishes")
    expect room.saved_wishes()?.second?.message == "See you soon"
  })
}
