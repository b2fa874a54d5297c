// A maker's device may hold a draft from an earlier release. Each sample has "See you soon" in
// place of May's saved message to Ann. No compiler check covers their layout, so these tests do.
import test_tabs { BrowserTab }
import server/scenarios
import ../share/typed_wishes { Choice }
import ./art_room { ArtRoom, choice, only_for, open_art_room }
import ./form_fields { confirmations }
import ./main { play }

with scenarios, test_tabs

const for_ann: [u8] = embed "../test/samples/draft_for_ann.json"
const with_no_note: [u8] = embed "../test/samples/draft_with_no_note.json"
const for_someone_unknown: [u8] = embed "../test/samples/draft_for_someone_unknown.json"

fn device_with(room: ArtRoom, sample: [u8]) -> BrowserTab {
  room.wish(room.bowl, only_for(choice("Ann")))
  anns_id = room.shown_to_may().named[0].id else panic("she's saved")
  draft = sample.utf8_lossy().replace("PIECE_ID", room.bowl).replace("ANNS_ID", anns_id)
  tab = room.may.open_tab("/for-you")
  tab.store(:unsent, "stet-draft/7414f162-c141-4e0f-a22e-6c299c058ba4", draft)
  tab
}

fn check_asked_and_saved(room: ArtRoom, tab: BrowserTab, asked: List<Text>) {
  tab.visit("/my-pieces/{room.bowl}")
  expect tab.value("Your message to them") == "See you soon" and confirmations(tab) == asked
  for question in asked { tab.click(question) }
  tab.click("Save my wishes")
  expect room.saved_wishes()?.first.message == "See you soon"
}

test "an earlier release's draft for Ann opens, and asks only if she has been replaced" {
  is_replaced = each(false, true)
  play(() => {
    room = open_art_room()
    tab = device_with(room, for_ann)
    if not is_replaced { return check_asked_and_saved(room, tab, []) }
    room.wish(room.bowl, only_for(Choice { ..choice("Cy"), message: choice("Ann").message }))
    check_asked_and_saved(room, tab, ["I typed this message for Ann, and I want it saved for Cy"])
  })
}

test "an earlier release's draft that doesn't say whom it was for opens, and asks" {
  sample = each(with_no_note, for_someone_unknown)
  play(() => {
    room = open_art_room()
    check_asked_and_saved(room, device_with(room, sample), [
      "I typed this message earlier, perhaps for someone else, and I want it saved for Ann",
    ])
  })
}
