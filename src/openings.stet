// Keeps each date that's still to come beginning at midnight in the art room's time zone, as that's
// set now.
import tasks
import zone { Zone }
import server/backend
import server/rules { no_caller }
import ./state { database, State }

// main calls this before anything is served or emailed, since a piece that has opened stays open.
pub fn follow_zone() {
  (art_room, now) = (backend.server_zone(), Clock.now())

  // With nothing to move there's no write, so that the server still starts on a full disk.
  if are_all_in_zone(database.state(), art_room, now) { return }
  database.change(no_caller(), (db, tx) => move_openings(edit db, art_room, tx.now))
}

// If TZ isn't set, the machine's zone can be changed with no restart.
pub fn keep_following_zone() {
  while tasks.sleep(1m) is :woke { follow_zone() }
}

fn are_all_in_zone(db: State, art_room: Zone, now: Moment) -> Bool {
  for row in db.gifts.all() {
    gift = row.value()
    if gift.in_zone(art_room, now) != gift { return false }
  }

  true
}

fn move_openings(edit db: State, art_room: Zone, now: Moment) {
  claim every id: Text {
    db.gifts.row(id) == (old db).gifts.row(id)?.in_zone(art_room, now)
  }

  for id in db.gifts.all().keys() {
    gift = db.gifts.get(id) else panic("it was just listed")
    moved = gift.in_zone(art_room, now)
    if moved != gift { db.gifts.put(id, moved) }
  }
}
