// Who may see and do what. Queries and mutations get their rows from these functions, and don't
// test the user themselves.
import calls { Seen }
import server/backend { Staff, User }
import server/backend_uploads { SavedFile }
import server/private_rows { Private }
import ../share/identity { Address, Handle }
import ../share/standing { Standing }
import ../share/texts { Message }
import ./gift { Gift, may_see, Recipient }
import ./roles { Role }
import ./standings { standing_of }
import ./state { Person, Piece, State, TakeBack }

// A piece that's hidden from someone gets the same answer as one that doesn't exist.
const no_such_piece = "We couldn't find that piece."

pub fn own_person(db: State, user: User) -> Person {
  db.people.get(user.id) else panic("joining and inviting both save a person")
}

// ## Therapists

pub fn check_may_give(staff: Staff, role: Role) {
  if role.rank() >= Role.therapist.rank() and staff.role < Role.admin.rank() {
    fail calls.forbidden("Only an admin can appoint a therapist or an admin.")
  }
}

pub fn all_piece_ids(db: State, _: Staff) -> List<Text> { db.pieces.all().keys() }

// The ids of the pieces whose makers have wishes for them.
pub fn all_gift_ids(db: State, _: Staff) -> List<Text> { db.gifts.all().keys() }

pub fn any_piece(db: State, _: Staff, id: Str) -> Piece {
  db.pieces.get(id) else fail calls.not_found(no_such_piece)
}

pub fn piece_to_correct(db: State, staff: Staff, id: Str) -> Piece {
  // The rules would all hold if every correction were refused.
  claim succeeds
    == (db.pieces.row(id) is not none and db.gifts.row(id)?.acceptance?.handed_over_at is none)

  if any_gift(db, staff, id)?.is_handed_over() == true {
    fail calls.invalid("This piece has been handed over, so it can't be changed now.")
  }

  any_piece(db, staff, id)
}

// A gift names both choices, so show a therapist only its standing.
pub fn any_gift(db: State, staff: Staff, id: Str) -> Gift? {
  _ = any_piece(db, staff, id)
  db.gifts.get(id)
}

// The people whom a piece has reached, which is whoever it's offered to and any who declined before
// them. A therapist may look up nobody else.
pub fn findable(gift: Gift, _: Staff, now: Moment) -> List<Recipient> {
  claim every person: Recipient {
    result.has(person)
      == (gift.wishes.recipients().has(person) and may_see(gift, person.handle, now))
  }

  gift.wishes.recipients().filter(recipient => gift.has_reached(recipient.handle, now))
}

// The ids of the pieces that are still to be collected at that time.
pub fn booked_at(db: State, _: Staff, time_id: Str) -> List<Text> {
  db.gifts.all_with_key(it => it.booking, time_id).keys()
}

// These people's turn had come, since they had accepted.
pub fn take_backs(db: State, _: Staff) -> List<((Text, Text), TakeBack)> {
  claim every row in result { db.take_backs.row(row.0) == row.1 }
  claim every key: (Text, Text) {
    if db.take_backs.row(key) is some(it) { result.has((key, it)) }
  }

  db.take_backs.all().to_list()
}

// Whether a piece that's still in the art room is offered to this address now. That's all that a
// therapist may know of who is named.
pub fn is_awaited(db: State, _: Staff, address: Address, now: Moment) -> Bool {
  claim result == any id: Text {
    db.gifts.row(id) is some(gift)
      and gift.offered_to(now)?.handle == address.handle()
      and gift.acceptance?.handed_over_at is none
  }

  named_in = db.gifts.all_with_key(it => it.recipient, address.handle()).values()
  named_in.any(
    gift => gift.offered_to(now)?.handle == address.handle() and not gift.is_handed_over()
  )
}

pub spec fn may_answer_for(db: State, id: Str, seen: Standing, now: Moment) -> Bool {
  db.pieces.row(id) is not none
    and db.gifts.row(id) is some(saved)
    and seen == standing_of(saved, now)
    and saved.offered_to(now) is some(recipient)
    and (recipient.phone is not none or recipient.postal_address is not none)
    and saved.acceptance?.handed_over_at is none
}

// The gift and the person whose turn it is, if a therapist may answer for them. It takes the
// standing that the therapist saw, so that an answer can't land on someone else, or undo their own.
pub fn turn_to_answer_for(
  db: State,
  staff: Staff,
  id: Str,
  seen: Seen<Standing>,
  now: Moment,
) -> (Gift, Recipient) {
  claim succeeds == may_answer_for(db, id, seen.value, now)

  saved = any_gift(db, staff, id)
  seen.check_unchanged(standing_of(saved, now))
  (some(gift), some(recipient)) = (saved, saved?.offered_to(now))
    else fail calls.invalid("Nobody needs to answer for this piece.")
  if not recipient.has_go_between() {
    fail calls.invalid("They have no phone number or postal address, so only they can answer.")
  }

  if gift.is_handed_over() { fail calls.invalid("This piece has already been collected.") }
  (gift, recipient)
}

// ## Makers

pub fn own_pieces(db: State, user: User) -> List<(Text, Piece)> {
  db.pieces.all_with_key(it => it.maker, user.id).to_list()
}

pub fn own_piece(db: State, user: User, id: Str) -> Piece {
  claim succeeds == (db.pieces.row(id)?.maker_id == user.id)

  if db.pieces.get(id) is some(piece) and piece.maker_id == user.id { return piece }
  fail calls.not_found(no_such_piece)
}

// Returns none if they have no wishes for the piece.
pub fn own_gift(db: State, user: User, id: Str) -> Gift? {
  claim succeeds == (db.pieces.row(id)?.maker_id == user.id)

  _ = own_piece(db, user, id)
  db.gifts.get(id)
}

pub fn own_gift_to_change(db: State, user: User, id: Str) -> Gift? {
  saved = own_gift(db, user, id)
  if saved?.is_handed_over() == true {
    fail calls.invalid("This piece has been handed over, so your wishes can't be changed now.")
  }

  saved
}

// ## Recipients

pub fn handle(db: State, user: User) -> Handle { own_person(db, user).address.handle() }

pub spec fn may_see_piece(db: State, user: User, id: Str, now: Moment) -> Bool {
  db.pieces.row(id) is not none
    and db.gifts.row(id) is some(gift)
    and db.people.row(user.id) is some(person)
    and may_see(gift, person.address.handle(), now)
}

// A piece that the person with that handle may see.
pub type Reached {
  pub readonly id: Text,
  pub readonly piece: Piece,
  pub readonly gift: Gift,
  pub readonly handle: Handle,
}

// What the maker calls them.
pub fn Reached.name(self) -> Text {
  @gift.wishes.recipient_at(@handle)?.name else panic("only those who are named can see a piece")
}

fn find_reached(db: State, user: User, id: Str, now: Moment) -> Reached? {
  claim (result is not none) == may_see_piece(db, user, id, now)

  own_handle = handle(db, user)
  gift = try db.gifts.get(id)
  if not gift.has_reached(own_handle, now) { return none }
  Reached { id, piece: try db.pieces.get(id), gift, handle: own_handle }
}

pub fn reached(db: State, user: User, id: Str, now: Moment) -> Reached {
  find_reached(db, user, id, now) else fail calls.not_found(no_such_piece)
}

pub fn all_reached(db: State, user: User, now: Moment) -> List<Reached> {
  claim every found in result { may_see_piece(db, user, found.id, now) }
  claim every id: Text {
    if may_see_piece(db, user, id, now) {
      any found in result { found.id == id }
    }
  }

  named_in = db.gifts.all_with_key(it => it.recipient, handle(db, user)).keys()
  named_in.filter_map(id => find_reached(db, user, id, now))
}

pub spec fn may_answer(db: State, user: User, id: Str, name: Str, now: Moment) -> Bool {
  db.pieces.row(id) is not none
    and db.gifts.row(id) is some(saved)
    and db.people.row(user.id) is some(person)
    and saved.offered_to(now) is some(recipient)
    and recipient.handle == person.address.handle()
    and recipient.name == name
    and saved.acceptance?.handed_over_at is none
}

// The gift, if it's this user's turn and they haven't collected it yet. People may share an
// address, so it takes the name that their screen showed.
pub fn gift_to_answer(db: State, user: User, id: Str, seen_name: Seen<Text>, now: Moment) -> Gift {
  // The rules would all hold if every answer were refused, so this claims exactly when one is
  // taken.
  claim succeeds == may_answer(db, user, id, seen_name.value, now)

  found = reached(db, user, id, now)
  seen_name.check_unchanged(found.name())
  if found.gift.offered_to(now)?.handle != found.handle {
    fail calls.invalid("You've declined this piece, and that can't be undone.")
  }

  if found.gift.is_handed_over() { fail calls.invalid("This piece has already been collected.") }
  found.gift
}

// ## Photos

pub fn photo(db: State, user: User, id: Str, now: Moment) -> SavedFile? {
  spec is_allowed = user.role >= Role.therapist.rank()
    or db.pieces.row(id)?.maker_id == user.id
    or may_see_piece(db, user, id, now)
  claim if is_allowed { result == db.pieces.row(id)?.photo?.file } else { result is none }

  piece = try db.pieces.get(id)
  may_look = user.role >= Role.therapist.rank()
    or piece.maker_id == user.id
    or find_reached(db, user, id, now) is not none
  if may_look { piece.photo?.file } else { none }
}

// ## Messages

pub spec fn is_saved_for(db: State, id: Str, reader: Handle, words: Message) -> Bool {
  db.messages.row((id, reader)) == Private(reader.text, words)
}

// The message that was written for `reader`, if this user may read it. This is the only function
// that can look inside a saved message, as main.stet claims.
pub fn message(db: State, user: User, id: Str, reader: Handle, now: Moment) -> Message? {
  spec is_allowed = db.pieces.row(id)?.maker_id == user.id
    or (db.people.row(user.id)?.address.handle() == reader
      and db.gifts.row(id) is some(gift)
      and may_see(gift, reader, now))
  claim (result is not none) == (is_allowed and db.messages.row((id, reader))?.owner == reader.text)

  // Whatever anyone's account is called, a message for someone with no email is its maker's alone.
  claim if result is not none and not reader.is_email { db.pieces.row(id)?.maker_id == user.id }

  // What's returned was saved for that reader, and not for the piece's other recipient.
  claim if result is some(words) { is_saved_for(db, id, reader, words) }

  is_maker = db.pieces.get(id)?.maker_id == user.id
  is_reader = db.people.get(user.id)?.address.handle() == reader
    and db.gifts.get(id)?.has_reached(reader, now) == true
  if not is_maker and not is_reader { return none }

  stored = try db.messages.get((id, reader))
  stored.read(private_rows.read_as(reader.text))
}
