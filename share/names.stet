import unicode

// Capitals and the spaces at the ends don't make another name.
pub fn is_same_name(one: Str, other: Str) -> Bool {
  unicode.name_key(one) == unicode.name_key(other)
}
