// When and where pieces can be collected, which the therapists decide.
import calls { Edit, Seen }
import time
import server/backend { Now, ServerZone, Staff, Tx }
import ./access
import ./ids
import ./notices
import ./state { State }

pub type CollectionTime = state.CollectionTime
pub type Place = state.Place
pub type Weeks = Int where 1 <= it <= 52, "Choose from 1 to 52 weeks."

// `bookings` counts the pieces that are still to be collected then.
pub data ListedTime { key id: Text, when: CollectionTime, bookings: Int }
pub data Schedule { times: List<ListedTime>, place: Place, zone: Text }

// The times that haven't ended yet, in order, with their ids.
pub fn upcoming(db: State, zone: ServerZone, now: Moment) -> List<(Text, CollectionTime)> {
  still_open = db.times.all().to_list().filter(((_, when)) => not is_over(when, zone, now))
  still_open.sorted_by(((_, when)) => (when.date, when.from))
}

pub fn is_over(when: CollectionTime, zone: ServerZone, now: Moment) -> Bool {
  local = zone.to_local(now)
  (when.date, when.until) <= (local.date, local.time)
}

export query schedule(staff: Staff, db: State, now: Now, zone: ServerZone) -> Schedule {
  times = upcoming(db, zone, now).map(((id, when)) => listed(db, staff, id, when))

  // A zone that's set by a rule, such as TZ=PST8, has no name.
  Schedule { times, place: db.place, zone: zone.name() else zone.format("UTC%:z", now) }
}

fn listed(db: State, staff: Staff, id: Str, when: CollectionTime) -> ListedTime {
  ListedTime { id, when, bookings: access.booked_at(db, staff, id).size }
}

// Adds the same hours in each of `weeks` weeks, leaving out any that are already there.
export mutation add(
  _: Staff,
  edit db: State,
  now: Now,
  zone: ServerZone,
  date: time.Date,
  from: time.TimeOfDay,
  until: time.TimeOfDay,
  weeks: Weeks,
) {
  if until <= from {
    fail calls.invalid("This has to be after the start.", field: "until")
  }

  if is_over(CollectionTime { date, from, until }, zone, now) {
    fail calls.invalid("That time has passed.", field: "date")
  }

  existing = db.times.all().values()
  for week in 0..weeks {
    day = date.plus_days(week * 7) else fail calls.invalid("That's too far ahead.", field: "date")
    when = CollectionTime { date: day, from, until }
    if not existing.has(when) { db.times.insert(ids.random(), when) }
  }
}

// It's refused if someone has booked since the therapist looked.
// allow(mass-assignment): what was seen is only compared.
export mutation cancel(staff: Staff, edit db: State, edit tx: Tx, seen: Seen<ListedTime>) {
  id = seen.value.id
  when = db.times.get(id) else return
  seen.check_unchanged(listed(db, staff, id, when))
  db.times.remove(id)
  booked = access.booked_at(db, staff, id)
  for piece_id in booked {
    recipient = access.any_gift(db, staff, piece_id)?.next_in_line() else panic("it's booked")
    notices.queue(edit tx, :time_canceled, piece_id, recipient)
  }

  note_cancellation(edit db, booked, when)
}

fn note_cancellation(edit db: State, booked: [Text], when: CollectionTime) {
  claim every id: Text {
    db.gifts.row(id)
      == if booked.has(id) {
        (old db).gifts.row(id)?.with_canceled(when)
      } else {
        (old db).gifts.row(id)
      }
  }

  for id in booked {
    gift = db.gifts.get(id) else panic("it's booked")
    noted = gift.with_canceled(when)
    if noted != gift { db.gifts.put(id, noted) }
  }
}

// allow(mass-assignment): a therapist may set every field of a Place.
export mutation set_place(_: Staff, edit db: State, change: Edit<Place>) -> Place {
  db.place = change.over(db.place)
  db.place
}
