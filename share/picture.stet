// How a piece is pictured.

// The kinds of work that are made in the art room.
pub table Medium | label: Str {
  painting       | "Painting"
  drawing        | "Drawing"
  print          | "Print"
  collage        | "Collage"
  pottery        | "Pottery"
  textile        | "Textile"
  woodwork       | "Woodwork"
  other          | "Mixed media"
}

// What the page needs to show a piece. `photo_id` is new for each photo, so that a replacement is
// fetched at once.
pub data Picture { piece_id: Text, medium: Medium, photo_id: Text? }
