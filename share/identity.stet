// Who a recipient is, and how the choices that a maker types are matched with those that they
// saved.
import json { Json }
import unicode
import server/store

// An email address, in the one spelling by which people are compared.
pub type Address = distinct Text

// Folding other scripts' capitals would let a look-alike, such as the Kelvin sign, pass for a K.
pub fn address_of(email: Str) -> Address { Address(email.lower_ascii()) }

// What a recipient is known by: their email address, or else their name. It's part of a table's
// key, which a variant can't be.
pub data Handle { is_email: Bool, text: Text }

pub Handle is Ordered

// A maker's page is sent the whole handle of each person whom they've named.
pub Handle is Json

pub Handle is store.Row {
  version = 2
  fn upgrade(take old: Address) -> Handle { old.handle() }
}

pub fn Address.handle(self) -> Handle { Handle { is_email: true, text: Text(self) } }

pub fn handle_for_name(name: Str) -> Handle {
  Handle { is_email: false, text: unicode.name_key(name) }
}

pub fn Handle.address(self) -> Address? {
  if @is_email { Address(@text) } else { none }
}

// Capitals and the spaces at the ends don't make another name.
pub fn is_same_name(one: Str, other: Str) -> Bool {
  unicode.name_key(one) == unicode.name_key(other)
}

// A handle, with the name that the maker gave. People may share an email, so the name matters too.
pub data Known { name: Text, handle: Handle }

pub data Choices { first: Known?, second: Known? }

pub fn Known.new(name: Str, email: Text?) -> Known {
  address = email else return Known { name, handle: handle_for_name(name) }
  Known { name, handle: address_of(address).handle() }
}

pub fn Known.has_email(self) -> Bool { @handle.is_email }

// Two addresses are always two people.
pub fn Known.may_be(self, other: Known) -> Bool {
  not (@has_email() and other.has_email()) or @handle == other.handle
}

// Whether only the maker can say if this is the earlier person, whom it may be.
pub fn Known.is_in_question(self, earlier: Known) -> Bool {
  @has_email() != earlier.has_email() or not is_same_name(@name, earlier.name)
}

// Someone whom a maker has typed something for. They have an `id` if the saved wishes name them.
pub data Addressee { known: Known, id: Text? }

// Someone who is dropped and named again has a new id, and then only an email shows that it's them.
pub fn Addressee.is_same_person(self, other: Addressee) -> Bool {
  are_both_saved = @id is not none and other.id is not none
  if are_both_saved and @id == other.id { return true }
  @known.handle == other.known.handle
    and is_same_name(@known.name, other.known.name)
    and (@known.has_email() or not are_both_saved)
}

// Whether each typed choice is to be compared with the other saved one.
pub fn are_swapped(saved: Choices, typed: Choices) -> Bool {
  max(likeness(saved.first, typed.second), likeness(saved.second, typed.first))
    > max(likeness(saved.first, typed.first), likeness(saved.second, typed.second))
}

fn likeness(saved: Known?, typed: Known?) -> Int {
  (some(one), some(other)) = (saved, typed) else return 0
  if one.handle == other.handle { return 2 }
  if one.may_be(other) and is_same_name(one.name, other.name) { 1 } else { 0 }
}
