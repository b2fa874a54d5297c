// Proves that what a message says makes no difference to anyone but its maker and its recipient.
// Nothing calls this code, but `stet prove` proves it.
import server/backend { Now, ServerZone, User }
import server/private_rows { Private }
import ./gift { Address }
import ./offers
import ./state { Message, State }

type Outcome<T, E> = replied(T) | refused(E)

fn outcome<T, E>(query: fn() -> T fails E) -> Outcome<T, E> {
  :replied(query() catch refusal { return :refused(refusal) })
}

// A recipient's screen is the same whatever is written to anyone else, about any piece.
pub fn others_messages_change_no_offer(
  edit db: State,
  user: User,
  now: Now,
  zone: ServerZone,
  asked_id: Text,
  id: Text,
  reader: Address,
  other_words: Message,
) -> ProofOnly<Bool> fails nothing {
  claim result

  if db.people.get(user.id)?.address == reader { return proof_only(true) }
  before = outcome(() => offers.one(user, db, now, zone, asked_id))
  db.messages.put((id, reader), Private(Text(reader), other_words))
  after = outcome(() => offers.one(user, db, now, zone, asked_id))
  proof_only(identical(before, after))
}
