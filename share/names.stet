// How the choices that a maker types are matched with those that they saved before.
import unicode

// Capitals and the spaces at the ends don't make another name.
pub fn is_same_name(one: Str, other: Str) -> Bool {
  unicode.name_key(one) == unicode.name_key(other)
}

// What tells one recipient from another. `email` is in lower case.
pub data Known { name: Text, email: Text? }

pub data Choices { first: Known?, second: Known? }

// People are known by their email, or by their name if they have none.
pub fn Known.is_known_as(self, other: Known) -> Bool {
  @email == other.email and (@email is not none or is_same_name(@name, other.name))
}

// Two addresses are always two people.
pub fn Known.may_be(self, other: Known) -> Bool {
  @email is none or other.email is none or @email == other.email
}

// Whether only the maker can say if this is the earlier person, whom it may be.
pub fn Known.is_in_question(self, earlier: Known) -> Bool {
  @email != earlier.email or not is_same_name(@name, earlier.name)
}

// Whether each typed choice is to be compared with the other saved one.
pub fn are_swapped(saved: Choices, typed: Choices) -> Bool {
  max(likeness(saved.first, typed.second), likeness(saved.second, typed.first))
    > max(likeness(saved.first, typed.first), likeness(saved.second, typed.second))
}

fn likeness(saved: Known?, typed: Known?) -> Int {
  (some(one), some(other)) = (saved, typed) else return 0
  if one.is_known_as(other) { return 2 }
  if one.may_be(other) and is_same_name(one.name, other.name) { 1 } else { 0 }
}
