// How the choices that a maker types are matched with those that they saved before.
import unicode

// Capitals and the spaces at the ends don't make another name.
pub fn is_same_name(one: Str, other: Str) -> Bool {
  unicode.name_key(one) == unicode.name_key(other)
}

// People are known by their email, or by their name if they have none. `handle` is that email in
// lower case, or that name's `name_key`.
pub data Known { name: Text, has_email: Bool, handle: Text }

pub data Choices { first: Known?, second: Known? }

pub fn Known.new(name: Str, email: Text?) -> Known {
  address = email else return Known { name, has_email: false, handle: unicode.name_key(name) }
  Known { name, has_email: true, handle: address.lower_ascii() }
}

pub fn Known.is_known_as(self, other: Known) -> Bool {
  @has_email == other.has_email and @handle == other.handle
}

// Two addresses are always two people.
pub fn Known.may_be(self, other: Known) -> Bool {
  not (@has_email and other.has_email) or @handle == other.handle
}

// Whether only the maker can say if this is the earlier person, whom it may be.
pub fn Known.is_in_question(self, earlier: Known) -> Bool {
  @has_email != earlier.has_email or not is_same_name(@name, earlier.name)
}

// Someone whom a maker has typed something for. They have an `id` if the saved wishes name them.
pub data Addressee { known: Known, id: Text? }

// Someone who is dropped and named again has a new id, and then only an email shows that it's them.
pub fn Addressee.is_same_person(self, other: Addressee) -> Bool {
  are_both_saved = @id is not none and other.id is not none
  if are_both_saved and @id == other.id { return true }
  @known.is_known_as(other.known)
    and is_same_name(@known.name, other.known.name)
    and (@known.has_email or not are_both_saved)
}

// Whether each typed choice is to be compared with the other saved one.
pub fn are_swapped(saved: Choices, typed: Choices) -> Bool {
  max(likeness(saved.first, typed.second), likeness(saved.second, typed.first))
    > max(likeness(saved.first, typed.first), likeness(saved.second, typed.second))
}

fn likeness(saved: Known?, typed: Known?) -> Int {
  (some(one), some(other)) = (saved, typed) else return 0
  if one.is_known_as(other) { return 2 }
  if one.may_be(other) and is_same_name(one.name, other.name) { 1 } else { 0 }
}
