// How a therapist's lists name a piece.
import ./account
import ./state { State }

pub data Label { number: Int, title: Text, maker: Text }

pub fn label_for(db: State, id: Str) -> Label? {
  piece = try db.pieces.get(id)
  Label {
    number: piece.number,
    title: piece.details.title,
    maker: account.name_of(db, piece.maker_id),
  }
}
