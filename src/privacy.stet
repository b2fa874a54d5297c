// Proves that a hidden piece, second choice or message makes no difference to what someone is sent.
// Nothing calls this code, but `stet prove` proves it.
import server/backend { Now, ServerZone, Staff, User }
import server/private_rows { Private }
import ../share/identity { Handle }
import ../share/texts { Message }
import ./access
import ./gift { Gift, Recipient, Wishes }
import ./offers
import ./pieces
import ./state { State }

type Outcome<T, E> = replied(T) | refused(E)

fn outcome<T, E>(query: fn() -> T fails E) -> Outcome<T, E> {
  :replied(query() catch refusal { return :refused(refusal) })
}

// A recipient's screen is the same whatever is written to anyone else, about any piece.
pub fn others_messages_change_no_offer(
  edit db: State,
  user: User,
  now: Now,
  zone: ServerZone,
  asked_id: Text,
  id: Text,
  reader: Handle,
  other_words: Message,
) -> ProofOnly<Bool> fails nothing {
  claim result

  if db.people.get(user.id)?.address.handle() == reader { return proof_only(true) }
  before = outcome(() => offers.one(user, db, now, zone, asked_id))
  db.messages.put((id, reader), Private(reader.text, other_words))
  after = outcome(() => offers.one(user, db, now, zone, asked_id))
  proof_only(identical(before, after))
}

// Asking for a piece that hasn't reached you is just like asking for one that doesn't exist.
pub fn a_hidden_piece_is_like_none(
  edit db: State,
  user: User,
  now: Now,
  zone: ServerZone,
  asked_id: Text,
  id: Text,
) -> ProofOnly<Bool> fails nothing {
  claim result

  spec has_reached = access.may_see_piece(db, user, id, now)
  before = outcome(() => offers.one(user, db, now, zone, asked_id))
  db.gifts.remove(id)
  db.pieces.remove(id)
  after = outcome(() => offers.one(user, db, now, zone, asked_id))
  proof_only(has_reached or identical(before, after))
}

// Until the first choice declines, they and the therapists are shown the same, whoever is second.
pub fn the_second_choice_changes_no_screen(
  edit db: State,
  user: User,
  staff: Staff,
  now: Now,
  zone: ServerZone,
  id: Text,
  other_second: Recipient?,
) -> ProofOnly<Bool> fails nothing {
  claim result

  gift = db.gifts.get(id) else return proof_only(true)
  first = gift.wishes.first.handle
  if gift.declined_by.has(first)
      or other_second?.handle == first
      or other_second?.place == gift.wishes.first.place {
    return proof_only(true)
  }

  offered_before = outcome(() => offers.one(user, db, now, zone, id))
  listed_before = outcome(() => pieces.one(staff, db, now, zone, id))
  db.gifts.put(id, Gift { ..gift, wishes: Wishes { ..gift.wishes, second: other_second } })
  offered_after = outcome(() => offers.one(user, db, now, zone, id))
  listed_after = outcome(() => pieces.one(staff, db, now, zone, id))
  proof_only(identical(offered_before, offered_after) and identical(listed_before, listed_after))
}

// Before a piece is first offered, a therapist is shown the same of it whoever is named, however
// they can be reached, and whatever is sealed for them.
pub fn waiting_choices_change_no_listing(
  edit db: State,
  staff: Staff,
  now: Now,
  zone: ServerZone,
  id: Text,
  other: Wishes,
) -> ProofOnly<Bool> fails nothing {
  claim result

  gift = db.gifts.get(id) else return proof_only(true)
  if gift.wishes.timing.has_come(now)
      or gift.acceptance is not none
      or not gift.declined_by.is_empty() {
    return proof_only(true)
  }

  before = outcome(() => pieces.one(staff, db, now, zone, id))
  db.gifts.put(id, Gift { ..gift, wishes: Wishes { ..other, timing: gift.wishes.timing } })
  after = outcome(() => pieces.one(staff, db, now, zone, id))
  proof_only(identical(before, after))
}

// A therapist is shown the same of a piece, whatever any message says.
pub fn messages_change_no_listing(
  edit db: State,
  staff: Staff,
  now: Now,
  zone: ServerZone,
  asked_id: Text,
  id: Text,
  reader: Handle,
  other_words: Message,
) -> ProofOnly<Bool> fails nothing {
  claim result

  before = outcome(() => pieces.one(staff, db, now, zone, asked_id))
  db.messages.put((id, reader), Private(reader.text, other_words))
  after = outcome(() => pieces.one(staff, db, now, zone, asked_id))
  proof_only(identical(before, after))
}
