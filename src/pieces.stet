// The therapist's list of the pieces that were made in the art room.
import calls { Edit, Seen }
import server/backend { Now, ServerZone, Staff, Tx }
import ../share/picture { Picture }
import ../share/standing { RecordedAnswer, Standing }
import ./access
import ./account
import ./gift { Collection }
import ./ids
import ./roles { Role }
import ./standings { recorded_answers, standing_of }
import ./state { database, Piece, State }
import ./visits { Booking, Visit }

pub type Details = state.Details
pub type Delivery = gift.Delivery

// `visit`, `booking` and `note` come from whoever has accepted the piece.
pub data ListedPiece {
  key id: Text,
  number: Int,
  maker: Text,
  details: Details,
  picture: Picture,
  standing: Standing,
  visit: Visit,
  booking: Booking,
  note: Text,
  notice: Delivery,
  recorded: List<RecordedAnswer>,
}

// What's lost if a piece is removed.
pub data Listing { details: Details, photo_id: Text? }

pub data Maker { key id: Text, name: Text, email: Text }

// The claims of `standing_of` only help if it's asked about the right piece, at the right time.
spec fn has_own_standing(db: State, piece: ListedPiece, now: Moment) -> Bool {
  piece.standing == standing_of(db.gifts.row(piece.id), now)
}

// The newest come first.
export query list(staff: Staff, db: State, now: Now, zone: ServerZone) -> List<ListedPiece> {
  claim if succeeds {
    every piece in result { has_own_standing(db, piece, now) }
  }

  all_listed(db, staff, zone, now).sorted_by(piece => -piece.number)
}

export query one(staff: Staff, db: State, now: Now, zone: ServerZone, id: Text) -> ListedPiece {
  claim if succeeds { result.id == id and has_own_standing(db, result, now) }

  listed(db, staff, id, zone, now)
}

pub fn all_listed(db: State, staff: Staff, zone: ServerZone, now: Moment) -> List<ListedPiece> {
  claim if succeeds {
    every piece in result { has_own_standing(db, piece, now) }
  }

  access.all_piece_ids(db, staff).map(id => listed(db, staff, id, zone, now))
}

fn listed(db: State, staff: Staff, id: Str, zone: ServerZone, now: Moment) -> ListedPiece {
  (piece, saved) = (access.any_piece(db, staff, id), access.any_gift(db, staff, id))
  collection = saved?.acceptance?.collection else Collection {}
  ListedPiece {
    id,
    number: piece.number,
    maker: account.name_of(db, piece.maker_id),
    details: piece.details,
    picture: piece.picture(id),
    standing: standing_of(saved, now),
    visit: visits.visit_for(db, collection, zone, now),
    booking: visits.booking_for(db, collection, zone, now),
    note: collection.note,
    notice: saved?.notice else :unsent,
    recorded: recorded_answers(db, saved),
  }
}

// The people for whom a piece can be listed, including any who haven't signed in yet.
export query makers(_: Staff) -> List<Maker> {
  everyone = database.members().list().items
  everyone
    .filter(member => member.role == Role.maker.rank() and not member.disabled)
    .map(member => {
      Maker {
        id: member.id,
        name: account.name_of(database.state(), member.id),
        email: member.name,
      }
    })
}

// Returns the piece's id.
export mutation add(
  _: Staff,
  edit db: State,
  edit tx: Tx,
  details: Details,
  maker_id: Text,
) -> Text {
  if tx.members.get(maker_id)?.role != Role.maker.rank() {
    fail calls.invalid("Choose one of the makers.", field: "maker_id")
  }

  id = ids.random()
  db.last_piece_number += 1
  db.pieces.insert(id, Piece { number: db.last_piece_number, maker_id, details })
  id
}

export mutation update(staff: Staff, edit db: State, id: Text, change: Edit<Details>) -> Details {
  piece = access.piece_to_correct(db, staff, id)
  details = change.over(piece.details)
  db.pieces.put(id, Piece { ..piece, details })
  details
}

// It's refused if someone has changed the piece since the therapist looked.
// allow(mass-assignment): what was seen is only compared.
export mutation remove(staff: Staff, edit db: State, id: Text, seen: Seen<Listing>) {
  if access.any_gift(db, staff, id) is not none {
    fail calls.invalid("Its maker has said who it's for, so it can't be removed.")
  }

  piece = access.any_piece(db, staff, id)
  seen.check_unchanged(Listing { details: piece.details, photo_id: piece.photo?.id })
  db.pieces.remove(id)
}
