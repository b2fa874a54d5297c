// The kinds of work that are made in the art room.
pub table Medium | label: Str {
  painting       | "Painting"
  drawing        | "Drawing"
  print          | "Print"
  collage        | "Collage"
  pottery        | "Pottery"
  textile        | "Textile"
  woodwork       | "Woodwork"
  other          | "Mixed media"
}
