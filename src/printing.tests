// What reaches the paper when a maker prints. The bowl is for Al and then Di, who have no emails.
import test_tabs { BrowserTab, css }
import server/scenarios { wait }
import ./art_room { al, ArtRoom, di, for_both, open_art_room }
import ./main { play }

with scenarios, test_tabs

fn paper(tab: BrowserTab) -> Text {
  tab.set_printing(true)
  printed = tab.screen()
  tab.set_printing(false)
  printed
}

// May types in a field, and leaves the page without saving.
fn with_unsaved(field: Str) -> (ArtRoom, BrowserTab) {
  room = open_art_room()
  room.wish(room.bowl, for_both(al, di))
  tab = room.may.open_tab("/my-pieces/{room.bowl}")
  tab.type(css(field), "Al, unsaved secret")
  wait(2s)
  tab.click("For you")
  (room, tab)
}

fn hand_to_di(room: ArtRoom) {
  room.record_decline(room.bowl)
  room.record_acceptance(room.bowl)
  room.hand_over(room.bowl)
}

test "May's unsaved words to Al aren't on her printout for Di" {
  play(() => {
    (room, tab) = with_unsaved(".first-choice .letter")
    hand_to_di(room)
    tab.visit("/my-pieces/{room.bowl}")
    expect tab.screen().contains("Al, unsaved secret")
    expect paper(tab).contains("Dear Di") and not paper(tab).contains("Al")
  })
}
