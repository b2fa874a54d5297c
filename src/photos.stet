// A photo of each piece, which a therapist adds.
import calls { Seen }
import server/backend { After, Request, Staff, Tx }
import server/backend_uploads { SavedFile }
import server/http
import ./access
import ./ids
import ./state { database, Photo, Piece, State }

data NewPhoto { piece_id: Text, photo: calls.Upload<5_000_000> }

NewPhoto is backend_uploads.Change {
  fn save(self, staff: Staff, edit db: State, edit _tx: Tx, file: SavedFile) {
    piece = access.piece_to_correct(db, staff, @piece_id)
    if not file.is_picture() { fail calls.invalid("That file isn't a picture.") }
    db.pieces.put(@piece_id, Piece { ..piece, photo: Photo { id: ids.random(), file } })
  }
}

export mutation set(_: Staff, id: Text, photo: calls.Upload<5_000_000>) -> After<NewPhoto, ()> {
  After(NewPhoto { piece_id: id, photo })
}

// It takes the id of the photo that the therapist saw, so that it can't erase a replacement.
export mutation remove(staff: Staff, edit db: State, id: Text, seen: Seen<Text?>) {
  piece = access.piece_to_correct(db, staff, id)
  seen.check_unchanged(piece.photo?.id)
  db.pieces.put(id, Piece { ..piece, photo: none })
}

pub fn send(caller: http.SignedIn<Text>, edit out: http.Stream, request: Request, id: Str) {
  (folder, now) = (database.upload_folder(), Clock.now())
  backend_uploads.send(request, caller, database.state(), folder, edit out, (db, user) => {
    access.photo(db, user, id, now) else fail calls.not_found()
  })
}
