// Who may see and do what. Queries and mutations get their rows from these functions, and don't
// test the user themselves.
import server/backend { Staff }
import ./state { Piece, State }

// ## Therapists

pub fn all_pieces(db: State, _: Staff) -> List<(Text, Piece)> { db.pieces.all().to_list() }
