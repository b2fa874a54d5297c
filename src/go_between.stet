// What a therapist does for someone whose maker gave a phone number or a postal address.
import calls { Seen }
import server/backend { Now, Staff, Tx }
import ../share/standing { Standing }
import ./access
import ./gift { Acceptance, Collection, Gift, Recording }
import ./notices
import ./state { State }

export mutation accept(
  staff: Staff,
  edit db: State,
  edit tx: Tx,
  now: Now,
  id: Text,
  seen: Seen<Standing>,
) {
  claim succeeds
    == (access.may_answer_for(old db, id, seen.value, now) and seen.value is :offered(_))
  claim if succeeds {
    db.gifts.row(id)?.acceptance is some(given)
      and given.by == (old db).gifts.row(id)?.offered_to(now)?.handle
  }

  (gift, recipient) = access.turn_to_answer_for(db, staff, id, seen, now)
  if gift.acceptance is not none { fail calls.invalid("They've already accepted it.") }
  recording = Recording { therapist_id: staff.id, at: now }
  acceptance = Acceptance { by: recipient.handle, collection: Collection {}, recording }
  db.gifts.put(id, Gift { ..gift, acceptance })
  notices.queue(edit tx, :acceptance_recorded, id, recipient)
}

export mutation decline(
  staff: Staff,
  edit db: State,
  edit tx: Tx,
  now: Now,
  id: Text,
  seen: Seen<Standing>,
) {
  claim succeeds == access.may_answer_for(old db, id, seen.value, now)
  claim if succeeds {
    (old db).gifts.row(id)?.offered_to(now) is some(recipient)
      and db.gifts.row(id)?.declined_by.has(recipient.handle) == true
  }

  (gift, recipient) = access.turn_to_answer_for(db, staff, id, seen, now)
  db.gifts.put(id, gift.declined_for(recipient, Recording { therapist_id: staff.id, at: now }))
  notices.queue(edit tx, :decline_recorded, id, recipient)
}
