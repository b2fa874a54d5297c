import test_tabs { BrowserTab, css }
import server/scenarios { becomes_true, move_clock }
import ./account { joined, signed_in }
import ./art_room { accept, book, decline, for_ann_then_bo, march, open_art_room }
import ./main { play }

with scenarios, test_tabs

fn rows(tab: BrowserTab, task: Task) -> List<Text> {
  tab.texts(css("[data-task={task.name}] :is(.piece-title, .standing)"))
}

test "each piece is listed under what to do with it, soonest first, and counted" {
  play(() => {
    (room, ann, bo) = (open_art_room(), joined("Ann"), joined("Bo"))
    for_ann = ["Today", "Later", "Sooner", "Unbooked", "Gone", "Offered", "Passed on", "Refused"]
    ids = Map.of(for_ann, title => (Text(title), room.add_piece(title)))
    for _, id in ids { room.wish(id, for_ann_then_bo()) }
    for (title, day) in [("Today", 1), ("Later", 9), ("Sooner", 4)] {
      book(ann, ids[title], room.add_time(day))
    }

    for title in ["Unbooked", "Gone"] { accept(ann, ids[title]) }
    room.hand_over(ids["Gone"])
    for title in ["Passed on", "Refused"] { decline(ann, ids[title]) }
    decline(bo, ids["Refused"])
    room.wish(room.add_piece("Easter"), for_ann_then_bo(:later(march(28))))
    room.wish(room.add_piece("Birthday"), for_ann_then_bo(:later(march(2))))
    room.wish(room.add_piece("Draft"), for_ann_then_bo(:not_yet))

    tab = room.tess.open_tab("/")
    expect tab.texts(css(".stats dd")) == ["1", "4", "2", "7"]
    expect tab.count(css(".to-hand-over li")) == 4 and tab.count(css(".to-keep li")) == 7
    expect tab.count(css(".to-hand-over button")) == 4 and tab.count(css(".to-keep button")) == 0
    expect rows(tab, :hand_over_today) == ["Today", "Ann is coming from 2:00 PM to 4:00 PM."]
    expect rows(tab, :hand_over_later) == [
      "Sooner",
      "Ann is coming on Thursday, March 4, 2027, 2:00 PM to 4:00 PM.",
      "Later",
      "Ann is coming on Tuesday, March 9, 2027, 2:00 PM to 4:00 PM.",
    ]
    expect rows(tab, :arrange_a_time) == ["Unbooked", "Ann has accepted, and hasn't chosen a time."]
    expect rows(tab, :await_an_answer) == [
      "Offered",
      "It's offered to Ann, who hasn't answered yet.",
      "Passed on",
      "It's offered to Bo, who hasn't answered yet.",
    ]
    expect rows(tab, :keep_for_a_date)
      == ["Birthday", "Keep it until March 2, 2027.", "Easter", "Keep it until March 28, 2027."]
    expect rows(tab, :await_wishes) == [
      "Blue bowl", "May hasn't said who it's for.",
      "Refused", "Everyone whom May named has declined.",
      "Draft", "May is still deciding.",
    ]
  })
}

test "a screen that's left open overnight moves on to the next day" {
  play(() => {
    (room, ann) = (open_art_room(), joined("Ann"))
    room.wish(room.bowl, for_ann_then_bo())
    book(ann, room.bowl, room.add_time(1))
    room.wish(room.add_piece("Birthday"), for_ann_then_bo(:later(march(2))))
    tab = room.tess.open_tab("/today")
    expect tab.texts(css(".stats dd")) == ["1", "1", "0", "1"]

    move_clock(24h)
    expect becomes_true(10s, () => tab.is_visible("Tuesday, March 2, 2027"))
    expect tab.texts(css(".stats dd")) == ["0", "1", "1", "1"]
    expect rows(tab, :arrange_a_time)
      == ["Blue bowl", "Ann was due on Monday, March 1, 2027, and needs a new time."]
  })
}

test "an empty art room says so, and only a therapist can see its day" {
  play(() => {
    tab = signed_in("admin").open_tab("/today")
    expect tab.texts(css(".stats dd")) == ["0", "0", "0", "0"] and tab.count(css(".empty")) == 2
    expect joined("Ann").send(Server.today.agenda()) fails e and e.kind is :forbidden
  })
}
