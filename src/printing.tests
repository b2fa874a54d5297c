// What reaches the paper when a maker prints. The bowl is for Al and then Di, who have no emails.
import test_tabs { BrowserTab, css }
import server/scenarios { wait }
import ./art_room { al, ArtRoom, di, for_both, marks_for, open_art_room }
import ./form_fields { in_first, in_second }
import ./main { play }

with scenarios, test_tabs

fn paper(tab: BrowserTab) -> Text {
  tab.set_printing(true)
  printed = tab.screen()
  tab.set_printing(false)
  printed
}

// May types in a field, and leaves the page without saving.
fn with_unsaved(field: Str) -> (ArtRoom, BrowserTab) {
  room = open_art_room()
  room.wish(room.bowl, for_both(al, di))
  tab = room.open_bowl()
  tab.type(field, "Al, unsaved secret")
  wait(2s)
  tab.click("For you")
  (room, tab)
}

fn hand_to_di(room: ArtRoom) {
  room.record_decline(room.bowl)
  room.record_acceptance(room.bowl)
  room.hand_over(room.bowl)
}

test "May's unsaved words to Al aren't on her printout for Di" {
  play(() => {
    (room, tab) = with_unsaved(in_first(:message))
    hand_to_di(room)
    tab.visit("/my-pieces/{room.bowl}")
    expect tab.screen().contains("Al, unsaved secret")
    expect paper(tab).contains("Dear Di") and not paper(tab).contains("Al")
  })
}

// The browser's own Print works on any screen, so this tries each that has a message.
test "no paper has unsaved words, and one with a message has no sign of the other choice" {
  set_time_limit(5m)
  field = each(in_first(:message), in_second(:message), in_first(:phone))
  stage = each("offered", "declined", "handed over")
  play(() => {
    (room, tab) = with_unsaved(field)
    if stage == "declined" { room.record_decline(room.bowl) }
    if stage == "handed over" { hand_to_di(room) }
    (path, marks) = ("/my-pieces/{room.bowl}", marks_for(room.may, room.bowl))
    for screen in [path, "{path}/envelopes/{marks[0]}", "{path}/envelopes/{marks[1]}"] {
      tab.visit(screen)
      printed = paper(tab)
      expect not printed.contains("secret")
      for (reader, other, other_mark) in [("Al", "Di", marks[1]), ("Di", "Al", marks[0])] {
        if printed.contains("Dear {reader}") {
          expect not printed.contains(other) and not printed.contains(other_mark)
        }
      }
    }
  })
}

test "once Di has the piece, May can print each message, but tick neither envelope" {
  play(() => {
    (room, tab) = with_unsaved(in_first(:message))
    hand_to_di(room)
    marks = marks_for(room.may, room.bowl)
    tab.visit("/my-pieces/{room.bowl}")
    for (name, other, mark) in [("Al", "Di", marks[0]), ("Di", "Al", marks[1])] {
      tab.click("Read or print the message for {name}")
      printed = paper(tab)
      expect printed.contains("Dear {name}") and printed.contains("Envelope {mark}")
      expect not printed.contains(other) and not printed.contains("secret")
      expect not tab.screen().contains("tick it")
      tab.click("Back to Blue bowl")
      expect tab.is_disabled("It's sealed, and marked {mark}")
    }

    expect tab.count(css(".unsealed")) == 1 and tab.has_text(css(".unsealed"), "Di has no email")
  })
}
