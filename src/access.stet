// Who may see and do what. Queries and mutations get their rows from these functions, and don't
// test the user themselves.
import calls
import server/backend { Staff, User }
import server/private_rows
import ./gift { Address, Gift, may_see }
import ./state { Message, Piece, State }

// A piece that's hidden from someone gets the same answer as one that doesn't exist.
const no_such_piece = "We couldn't find that piece."

// ## Therapists

pub fn all_pieces(db: State, _: Staff) -> List<(Text, Piece)> { db.pieces.all().to_list() }

// ## Makers

pub fn own_pieces(db: State, user: User) -> List<(Text, Piece)> {
  db.pieces.all_with_key(it => it.maker, user.id).to_list()
}

pub fn own_piece(db: State, user: User, id: Str) -> Piece {
  claim succeeds == (db.pieces.row(id)?.maker_id == user.id)

  if db.pieces.get(id) is some(piece) and piece.maker_id == user.id { return piece }
  fail calls.not_found(no_such_piece)
}

// Returns none if they have no wishes for the piece.
pub fn own_gift(db: State, user: User, id: Str) -> Gift? {
  claim succeeds == (db.pieces.row(id)?.maker_id == user.id)

  _ = own_piece(db, user, id)
  db.gifts.get(id)
}

// ## Messages

// The message that was written for `reader`, if this user may read it. This is the only function
// that can look inside a saved message, as main.stet claims.
pub fn message(db: State, user: User, id: Str, reader: Address, now: Moment) -> Message? {
  claim if result is not none {
    db.pieces.row(id)?.maker_id == user.id
      or (db.people.row(user.id)?.address == reader
        and db.gifts.row(id) is some(gift)
        and may_see(gift, reader, now))
  }

  // What's returned was saved for that reader, and not for the piece's other recipient.
  claim if result is not none { db.messages.row((id, reader))?.owner == Text(reader) }

  is_maker = db.pieces.get(id)?.maker_id == user.id
  is_reader =
    db.people.get(user.id)?.address == reader and db.gifts.get(id)?.has_reached(reader, now) == true
  if not is_maker and not is_reader { return none }

  stored = try db.messages.get((id, reader))
  stored.read(private_rows.read_as(Text(reader)))
}
