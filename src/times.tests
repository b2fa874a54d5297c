import test_tabs { css }
import server/scenarios { kill, move_clock, start }
import ./art_room { march, oclock, open_art_room }
import ./main { play }

with scenarios

test "a therapist adds weekly times, which are listed in order, and cancels one" with test_tabs {
  play(() => {
    room = open_art_room()
    _ = room.add_time(11)
    tab = room.tess.open_tab("/times")
    tab.type("Day", "2027-03-04")
    tab.type("For how many weeks", "3")
    tab.type("From", "14:00")
    tab.type("Until", "13:00")
    tab.click("Add")
    expect tab.is_visible("This has to be after the start.")

    tab.type("Until", "16:00")
    tab.click("Add")
    tab.click("Cancel Thursday, March 18, 2027, 2:00 PM to 4:00 PM")
    expect tab.count(css(".times li")) == 2
    expect tab.has_text(css(".times li:first-child"), "Thursday, March 4, 2027")
    expect tab.has_text(css(".times li:last-child"), "Thursday, March 11, 2027")
  })
}

test "a time is listed until it ends, and can't be added after that" {
  play(() => {
    room = open_art_room()
    _ = room.add_time(1)
    move_clock(6h + 50m)
    expect room.tess.send(Server.times.schedule()).times.size == 1
    move_clock(10m)
    expect room.tess.send(Server.times.schedule()).times.is_empty()
    expect room.add_time(1) fails e and e.message == "That time has passed."
  })
}

test "a time zone that has no name is shown by its hours from UTC" {
  (setting, shown) = each(
    ("TZ=PST8", "UTC-08:00"),
    ("TZ=IST-5:30", "UTC+05:30"),
    ("TZ=NZST-12NZDT,M9.5.0,M4.1.0/3", "UTC+13:00"),
  )

  play(() => {
    kill()
    start([setting])
    expect open_art_room().tess.send(Server.times.schedule()).zone == shown
  })
}

test "only a therapist can add a time or change the directions" {
  play(() => {
    room = open_art_room()
    adding = Server.times.add(march(4), oclock(9), oclock(10), 1)
    moving = Server.times.set_place(Edit.of(Place {}, Place { directions: "My house" }))
    expect room.may.send(adding) fails e and e.kind is :forbidden
    expect room.may.send(moving) fails e and e.kind is :forbidden
  })
}

test "a time can be added for 1 to 52 weeks" with test_tabs {
  weeks = each(0, 52, 53)
  play(() => {
    room = open_art_room()
    tab = room.tess.open_tab("/times")
    tab.type("Day", "2027-03-04")
    tab.type("For how many weeks", "{weeks}")
    tab.type("From", "14:00")
    tab.type("Until", "16:00")
    tab.click("Add")
    listed = room.tess.send(Server.times.schedule()).times
    if weeks == 52 {
      expect listed.size == 52 and "{listed[51].when.date}" == "2028-02-24"
    } else {
      expect tab.is_visible("Choose from 1 to 52 weeks.") and listed.is_empty()
    }
  })
}
