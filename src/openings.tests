import test_tabs { css }
import time
import tzdata
import server/scenarios {
  checkpoint, kill, move_clock, start, set_disk_fault, TestClient, wait, write_file,
}
import ./account { joined }
import ./art_room { accept, ArtRoom, book, for_ann_then_bo, march, open_art_room }
import ./form_fields { in_first, outcome }
import ./main { play }
import ./notices { mail_to, offer }
import ./offers
import ./photos { photo_of }
import ./pieces

with scenarios

fn zone_file(name: Str) -> List<u8> { tzdata.tzif(name) else panic("there's no such zone") }

fn restart_in(zone_name: Str) {
  write_file("/usr/share/zoneinfo/{zone_name}", zone_file(zone_name))
  start(["TZ={zone_name}"])
}

fn moment(utc: Str) -> Moment { time.parse("2027-{utc}:00Z") else panic("that isn't a time") }

fn move_clock_to(utc: Str) { move_clock(moment(utc) - Clock.now()) }

// On March 1, May sets the bowl for Ann on March 4.
fn set_for_the_fourth() -> (ArtRoom, TestClient) {
  (room, ann) = (open_art_room(), joined("Ann"))
  room.tess.send(Server.photos.set(room.bowl, photo_of("bowl")))
  room.wish(room.bowl, for_ann_then_bo(:later(march(4))))
  (room, ann)
}

// Checks what Ann, Tess and May are each shown.
fn expect_open(is_open: Bool, room: ArtRoom, ann: TestClient) {
  expect ann.send(Server.offers.mine()).size == if is_open { 1 } else { 0 }
  expect ann.get("/photos/{room.bowl}").status() == if is_open { 200 } else { 404 }
  standing = room.tess.send(Server.pieces.one(room.bowl)).standing
  expect if is_open { standing.recipient()?.name == "Ann" } else { standing == :waiting(march(4)) }
  expect room.saved_wishes() == for_ann_then_bo(:later(march(4)))
}

test "a date that was chosen in UTC begins at midnight in the corrected zone" {
  (zone_name, last_minute) =
    each(("America/Los_Angeles", "03-04T07:59"), ("Asia/Tokyo", "03-03T14:59"))
  play(() => {
    ((room, ann), since) = (set_for_the_fourth(), checkpoint())
    restart_in(zone_name)
    move_clock_to(last_minute)
    expect mail_to("ann", since).is_empty()
    expect_open(false, room, ann)

    move_clock(50s)
    expect_open(true, room, ann)
    expect mail_to("ann", since) == [offer]
  })
}

test "a piece that opened before the zone was corrected stays open, with its booking" {
  play(() => {
    (room, ann) = set_for_the_fourth()
    move_clock_to("03-04T01:00")
    wait(10s)
    book(ann, room.bowl, room.add_time(5))
    move_clock_to("03-04T02:00")
    (accepted, since) = (room.tess.send(Server.pieces.one(room.bowl)), checkpoint())
    restart_in("America/Los_Angeles")
    for utc in ["03-04T02:01", "03-04T08:00"] {
      move_clock_to(utc)
      expect mail_to("ann", since).is_empty()
      expect_open(true, room, ann)
      expect room.tess.send(Server.pieces.one(room.bowl)) == accepted
    }
  })
}

test "until midnight in the new zone, a maker can edit a piece that stayed open" with test_tabs {
  play(() => {
    (room, ann) = set_for_the_fourth()
    move_clock_to("03-04T02:00")
    restart_in("America/Los_Angeles")
    tab = room.open_bowl()
    expect tab.has_text(css(".outcome"), "From now, it's offered to Ann")

    accept(ann, room.bowl)
    tab.reload()
    tab.type(in_first(:message), "Happy birthday.")
    expect tab.value("The date") == "2027-03-04"
    expect outcome(tab) == ["Ann has accepted it, and it stays theirs."]
    tab.click("Save my wishes")
    opened = ann.send(Server.offers.one(room.bowl))
    expect (opened.message, opened.offer.answer) == ("Happy birthday.", :accepted)
  })
}

test "what a restart opens goes by the time at which the server starts" {
  (zone_name, started, is_open) = each(
    ("America/Los_Angeles", "03-03T23:59", false),
    ("America/Los_Angeles", "03-04T00:00", true),
    ("Asia/Tokyo", "03-03T15:00", true),
  )

  play(() => {
    ((room, ann), since) = (set_for_the_fourth(), checkpoint())
    kill()
    move_clock_to(started)
    restart_in(zone_name)
    wait(2m)
    expect_open(is_open, room, ann)
    expect mail_to("ann", since).size == if is_open { 1 } else { 0 }
  })
}

test "the dates are moved even if the server crashes or its disk fails as it starts" {
  play(() => {
    (room, ann) = set_for_the_fourth()
    simulate(() => restart_in("America/Los_Angeles"))
    move_clock_to("03-04T07:59")
    expect_open(false, room, ann)
  })
}

test "a server whose zone is unchanged still starts on a full disk" {
  play(() => {
    (room, ann) = set_for_the_fourth()
    set_disk_fault(:full, optional: true)
    restart_in("UTC")
    expect_open(false, room, ann)
  })
}

// Each zone, and when March 4 begins there.
const midnights: [(Str, Str)] = [
  ("Pacific/Kiritimati", "03-03T10:00"),
  ("Asia/Kathmandu", "03-03T18:15"),
  ("UTC", "03-04T00:00"),
  ("Pacific/Pago_Pago", "03-04T11:00"),
]

// With no TZ the server follows the machine's zone, which can change while it's running.
fn set_machine_zone(zone_name: Str) { write_file("/etc/localtime", zone_file(zone_name)) }

test "however the zone is changed, a date that's still to come begins at midnight in the last one" {
  (chosen_in, _) = midnights[each(0..midnights.size)]
  (last, midnight) = midnights[each(0..midnights.size)]
  is_restarted = each(true, false)
  play(() => {
    if is_restarted { restart_in(chosen_in) } else { set_machine_zone(chosen_in) }
    ((room, ann), since) = (set_for_the_fourth(), checkpoint())
    for zone_name in ["Europe/London", last] {
      if is_restarted { restart_in(zone_name) } else { set_machine_zone(zone_name) }
      wait(1m)
    }

    move_clock(moment(midnight) - 1m - Clock.now())
    expect mail_to("ann", since).is_empty()
    expect_open(false, room, ann)

    move_clock(50s)
    expect_open(true, room, ann)
    expect mail_to("ann", since) == [offer]
  })
}
