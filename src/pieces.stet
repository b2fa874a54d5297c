// The therapist's list of the pieces that were made in the art room.
import calls
import server/backend { Staff, Tx }
import ./access
import ./account
import ./ids
import ./roles { Role }
import ./state { database, Piece, State }

pub type Details = state.Details

pub data ListedPiece { key id: Text, number: Int, maker: Text, details: Details }
pub data Maker { key id: Text, name: Text, email: Text }

// The newest come first.
export query list(staff: Staff, db: State) -> List<ListedPiece> {
  access.all_pieces(db, staff)
    .map(((id, piece)) => listed(db, id, piece))
    .sorted_by(piece => -piece.number)
}

fn listed(db: State, id: Str, piece: Piece) -> ListedPiece {
  maker = account.name_of(db, piece.maker_id)
  ListedPiece { id, number: piece.number, maker, details: piece.details }
}

// The people for whom a piece can be listed, including any who haven't signed in yet.
export query makers(_: Staff) -> List<Maker> {
  everyone = database.members().list().items
  everyone
    .filter(member => member.role == Role.maker.rank() and not member.disabled)
    .map(member => {
      Maker {
        id: member.id,
        name: account.name_of(database.state(), member.id),
        email: member.name,
      }
    })
}

// Returns the piece's id.
export mutation add(
  _: Staff,
  edit db: State,
  edit tx: Tx,
  details: Details,
  maker_id: Text,
) -> Text {
  if tx.members.get(maker_id)?.role != Role.maker.rank() {
    fail calls.invalid("Choose one of the makers.", field: "maker_id")
  }

  id = ids.random()
  db.last_piece_number += 1
  db.pieces.insert(id, Piece { number: db.last_piece_number, maker_id, details })
  id
}
