// The pieces that have reached a recipient, and their answer to each.
import calls { Seen }
import server/backend { Now, ServerZone, User }
import ../share/identity { Handle }
import ../share/picture { Picture }
import ./access { Reached }
import ./account
import ./gift { Gift }
import ./state { State }
import ./turns
import ./visits { Arrangements }

pub type Answer = unanswered | accepted | collected(at: Moment) | declined

// This says nothing of the piece's other recipient, or of which of them came first.
pub data Offer {
  key id: Text,
  title: Text,
  picture: Picture,
  description: Text,
  maker: Text,
  recipient: Text,
  answer: Answer,
}

// There are arrangements while the piece is theirs to collect.
pub data OpenedOffer { offer: Offer, message: Text, arrangements: Arrangements? }

// Their own answer, whatever the piece's other recipient has said.
spec fn answer_by(db: State, user: User, id: Str) -> Answer? {
  (gift, own_handle) = (try db.gifts.row(id), try db.people.row(user.id)?.address.handle())
  if gift.acceptance is some(given) and given.by == own_handle {
    return if given.handed_over_at is some(at) { :collected(at) } else { :accepted }
  }

  if gift.declined_by.has(own_handle) { :declined } else { :unanswered }
}

spec fn own_name(db: State, user: User, id: Str) -> Text? {
  wishes = try db.gifts.row(id)?.wishes
  is_first = wishes.first.handle == db.people.row(user.id)?.address.handle()
  if is_first { wishes.first.name } else { try wishes.second?.name }
}

spec fn is_of_piece(db: State, user: User, offer: Offer, id: Str) -> Bool {
  piece = db.pieces.row(id) else return false
  offer.id == id
    and offer.title == piece.details.title
    and offer.description == piece.details.description
    and offer.picture.piece_id == id
    and offer.picture.photo_id == piece.photo?.id
    and offer.answer == answer_by(db, user, id)
    and offer.recipient == own_name(db, user, id)
}

// Those that need an answer come first.
export query mine(user: User, db: State, now: Now) -> List<Offer> {
  claim succeeds and every offer in result {
    access.may_see_piece(db, user, offer.id, now) and is_of_piece(db, user, offer, offer.id)
  }

  claim succeeds and every id: Text {
    if access.may_see_piece(db, user, id, now) {
      any offer in result { offer.id == id }
    }
  }

  offers = access.all_reached(db, user, now).map(reached => shown(db, reached))
  offers.sorted_by(offer => (offer.answer is not :unanswered, offer.title[..]))
}

export query one(user: User, db: State, now: Now, zone: ServerZone, id: Text) -> OpenedOffer {
  claim succeeds == access.may_see_piece(db, user, id, now)
  claim if succeeds { is_of_piece(db, user, result.offer, id) }

  // They're given the words that were saved for them, whole.
  claim if succeeds and db.is_valid() and db.people.row(user.id) is some(person) {
    if db.messages.row((id, person.address.handle())) is none {
      result.message == ""
    } else {
      access.is_saved_for(db, id, person.address.handle(), result.message)
    }
  }

  reached = access.reached(db, user, id, now)
  message = access.message(db, user, id, reached.handle, now) else ""
  offer = shown(db, reached)
  collection = if offer.answer is :accepted { reached.gift.acceptance?.collection } else { none }
  arrangements = collection.map(it => visits.arrangements(db, it, zone, now))
  OpenedOffer { offer, message, arrangements }
}

export mutation accept(user: User, edit db: State, now: Now, id: Text, seen_name: Seen<Text>) {
  claim succeeds == access.may_answer(old db, user, id, seen_name.value, now)
  claim if succeeds { answer_by(db, user, id) == :accepted }

  gift = access.gift_to_answer(db, user, id, seen_name, now)
  if gift.acceptance is not none { return }
  turns.record(edit db, id, gift, :accepted(none))
}

// This can't be undone, so it takes the answer that the recipient saw. Otherwise a screen that was
// left open could give up a piece that they've since accepted on another.
export mutation decline(
  user: User,
  edit db: State,
  now: Now,
  id: Text,
  seen_name: Seen<Text>,
  seen: Seen<Answer>,
) {
  claim succeeds
    == (access.may_answer(old db, user, id, seen_name.value, now)
      and seen.value == answer_by(old db, user, id))
  claim if succeeds { answer_by(db, user, id) == :declined }

  gift = access.gift_to_answer(db, user, id, seen_name, now)
  seen.check_unchanged(answer_in(gift, access.handle(db, user)))
  turns.record(edit db, id, gift, :declined(none))
}

fn shown(db: State, reached: Reached) -> Offer {
  details = reached.piece.details
  Offer {
    id: reached.id,
    title: details.title,
    picture: reached.piece.picture(reached.id),
    description: details.description,
    maker: account.name_of(db, reached.piece.maker_id),
    recipient: reached.name(),
    answer: answer_in(reached.gift, reached.handle),
  }
}

// The answer of someone whom the piece has reached.
pub fn answer_in(gift: Gift, handle: Handle) -> Answer {
  // Someone who has declined mustn't learn what the next person did.
  if gift.declined_by.has(handle) { return :declined }
  acceptance = gift.acceptance else return :unanswered
  if acceptance.handed_over_at is some(at) { :collected(at) } else { :accepted }
}
