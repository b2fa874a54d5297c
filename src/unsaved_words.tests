// May types on her tablet and doesn't save. `room.wish` is her phone, which does.
import test_tabs { BrowserTab, css }
import server/scenarios
import ./art_room { ArtRoom, choice, for_both, only_for, open_art_room }
import ./main { play }
import ./wishes { Choice, WishesForm }

with scenarios, test_tabs

const words = "You were always my favourite."
const confirmation = css(".typed-for")

fn without_message(name: Str) -> Choice { Choice { ..choice(name), message: "" } }

fn open_bowl(room: ArtRoom) -> BrowserTab { room.may.open_tab("/my-pieces/{room.bowl}") }

fn saved(room: ArtRoom) -> WishesForm? { room.may.send(Server.wishes.one(room.bowl)).wishes }

// The tablet leaves the page, the phone saves these wishes, and the tablet comes back.
fn come_back_to(room: ArtRoom, tablet: BrowserTab, wishes: WishesForm) {
  tablet.click("For you")
  room.wish(room.bowl, wishes)
  tablet.visit("/my-pieces/{room.bowl}")
}

test "what was typed for Ann goes to Cy only once May confirms it" {
  (message, has_typed_words) = (each("", "With love."), each(true, false))
  (ann, cy) = (Choice { ..choice("Ann"), message }, Choice { ..choice("Cy"), message })
  play(() => {
    room = open_art_room()
    room.wish(room.bowl, only_for(ann))
    tablet = open_bowl(room)
    if has_typed_words { tablet.type("Your message to them", words) }
    tablet.type("Their phone number", "555 0101")
    come_back_to(room, tablet, only_for(cy))
    typed = if has_typed_words { words } else { message }
    expect tablet.value("Your message to them") == typed
    tablet.click("Save my wishes")
    expect saved(room) == only_for(cy)

    expect tablet.texts(css(".typed-for span")) == [
      if has_typed_words {
        "I typed this phone number and message for Ann, and I want them saved for Cy"
      } else {
        "I typed this phone number for Ann, and I want it saved for Cy"
      },
    ]
    tablet.click(confirmation)
    tablet.click("Save my wishes")
    expect saved(room) == only_for(Choice { ..cy, phone: "555 0101", message: typed })
    expect tablet.count(confirmation) == 0
  })
}

test "a swap elsewhere doesn't give Bo the words for Ann, and her new address stops nothing" {
  is_swapped = each(true, false)
  (ann, bo) = (without_message("Ann"), without_message("Bo"))
  moved = Choice { ..ann, postal_address: "4 Quay Lane" }
  play(() => {
    room = open_art_room()
    room.wish(room.bowl, for_both(ann, bo))
    tablet = open_bowl(room)
    tablet.type(css(".first-choice .letter"), words)
    come_back_to(room, tablet, if is_swapped { for_both(bo, ann) } else { for_both(moved, bo) })
    tablet.click("Save my wishes")
    expect saved(room)
      == if is_swapped {
        for_both(bo, ann)
      } else {
        for_both(Choice { ..moved, message: words }, bo)
      }
  })
}
