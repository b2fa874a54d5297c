// What a therapist does for someone whose maker gave a phone number or a postal address.
import calls { Edit, Seen }
import server/backend { Now, ServerZone, Staff, Tx }
import ../share/standing { Standing }
import ./access
import ./gift { Collection, Gift, Recording }
import ./notices
import ./state { State }
import ./turns
import ./visits { Booking }

export mutation accept(
  staff: Staff,
  edit db: State,
  edit tx: Tx,
  now: Now,
  id: Text,
  seen: Seen<Standing>,
) {
  claim succeeds
    == (access.may_answer_for(old db, id, seen.value, now) and seen.value is :offered(_))
  claim if succeeds {
    db.gifts.row(id)?.acceptance is some(given)
      and given.by == (old db).gifts.row(id)?.offered_to(now)?.handle
  }

  (gift, recipient) = access.turn_to_answer_for(db, staff, id, seen, now)
  if gift.acceptance is not none { fail calls.invalid("They've already accepted it.") }
  turns.record(edit db, id, gift, :accepted(Recording { therapist_id: tx.user_id, at: now }))
  notices.queue(edit tx, :acceptance_recorded, id, recipient)
}

export mutation decline(
  staff: Staff,
  edit db: State,
  edit tx: Tx,
  now: Now,
  id: Text,
  seen: Seen<Standing>,
) {
  claim succeeds == access.may_answer_for(old db, id, seen.value, now)
  claim if succeeds {
    (old db).gifts.row(id)?.offered_to(now) is some(recipient)
      and db.gifts.row(id)?.declined_by.has(recipient.handle) == true
  }

  (gift, recipient) = access.turn_to_answer_for(db, staff, id, seen, now)
  turns.record(edit db, id, gift, :declined(Recording { therapist_id: tx.user_id, at: now }))
  notices.queue(edit tx, :decline_recorded, id, recipient)
}

// Their own note to the art room is left as it is.
export mutation book(
  staff: Staff,
  edit db: State,
  now: Now,
  zone: ServerZone,
  id: Text,
  seen: Seen<Standing>,
  change: Edit<Booking>,
) -> Booking {
  claim if succeeds {
    access.may_answer_for(old db, id, seen.value, now)
      and db.gifts.row(id)?.acceptance?.collection.time_id == result.time_id
  }

  (gift, _) = access.turn_to_answer_for(db, staff, id, seen, now)
  acceptance = gift.acceptance else fail calls.invalid("Record their acceptance first.")
  booking = change.over(visits.booking_for(db, acceptance.collection, zone, now))
  collection = Collection { ..acceptance.collection, time_id: booking.time_id }
  visits.check_available(db, collection, zone, now)
  db.gifts.put(id, Gift { ..gift, acceptance: acceptance.with_collection(collection) })
  booking
}
