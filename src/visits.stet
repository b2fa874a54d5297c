// How a recipient arranges to collect a piece that they've accepted.
import calls { Edit, Seen }
import server/backend { Now, ServerZone, User }
import ../share/texts { Paragraph }
import ./access
import ./gift { Collection, Gift }
import ./state { State }
import ./times { CollectionTime, Place }

pub type Visit = unbooked | booked(CollectionTime) | missed(CollectionTime) | canceled

pub data Plan { time_id: Text?, note: Paragraph }
pub data Booking { time_id: Text? }
pub data TimeOption { key id: Text, when: CollectionTime }
pub data Arrangements { visit: Visit, plan: Plan, options: List<TimeOption>, place: Place }

pub fn visit_for(db: State, collection: Collection, zone: ServerZone, now: Moment) -> Visit {
  id = collection.time_id else return :unbooked
  when = db.times.get(id) else return :canceled
  if times.is_over(when, zone, now) { :missed(when) } else { :booked(when) }
}

pub fn arrangements(
  db: State,
  collection: Collection,
  zone: ServerZone,
  now: Moment,
) -> Arrangements {
  Arrangements {
    visit: visit_for(db, collection, zone, now),
    plan: plan_for(db, collection, zone, now),
    options: times.upcoming(db, zone, now).map(((id, when)) => TimeOption { id, when }),
    place: db.place,
  }
}

// A time that has passed or been canceled isn't one of the form's options, so it's left out.
pub fn booking_for(db: State, collection: Collection, zone: ServerZone, now: Moment) -> Booking {
  is_booked = visit_for(db, collection, zone, now) is :booked(_)
  Booking { time_id: if is_booked { collection.time_id } else { none } }
}

fn plan_for(db: State, collection: Collection, zone: ServerZone, now: Moment) -> Plan {
  Plan { time_id: booking_for(db, collection, zone, now).time_id, note: collection.note }
}

pub fn check_available(db: State, collection: Collection, zone: ServerZone, now: Moment) {
  if visit_for(db, collection, zone, now) is :missed(_) | :canceled {
    fail calls.invalid("That time is no longer available. Please choose another.", field: "time_id")
  }
}

export mutation arrange(
  user: User,
  edit db: State,
  now: Now,
  zone: ServerZone,
  id: Text,
  seen_name: Seen<Text>,
  change: Edit<Plan>,
) -> Plan {
  gift = access.gift_to_answer(db, user, id, seen_name, now)
  acceptance = gift.acceptance else fail calls.invalid("Accept the piece before you choose a time.")
  plan = change.over(plan_for(db, acceptance.collection, zone, now))
  collection = Collection { time_id: plan.time_id, note: plan.note }
  check_available(db, collection, zone, now)
  db.gifts.put(id, Gift { ..gift, acceptance: acceptance.with_collection(collection) })
  plan
}
