// Who a recipient is, and how to tell whether two are the same. That depends on what's at hand:
// - For whose account, message or decline something is, compare two `Handle`s.
// - For a form and the saved wishes, `earlier_people` finds whom each choice may be. If that's
//   `is_in_question`, only the maker can say.
// - For wishes just before and after a save, `Recipient.is_same_person` has what the maker said.
// - For a take-back, which outlasts the wishes, there's only `Known.is_alike`.
// - For unsaved words, which may wait through many saves, use `Addressee.is_same_as`.
//
// So a saved `Recipient`, in src/gift.stet, has three things beside its handle:
// - `place` follows a person through a swap or a new name, and passes to whoever replaces them,
//   which shows whose decline ends. It's used again later, so it only links one save to the next.
// - `predecessors` tells apart those who have had one place, and puts them in order. That's how an
//   email that was held up knows that its address now belongs to someone else.
// - `given_id` is never used again, and doesn't show which choice they are, so a device can keep
//   it. It has no order, and older rows lack one, so it can't do the work of the other two.
import json { Json }
import unicode
import server/store

// An email address, in the one spelling by which people are compared.
pub type Address = distinct Text

// Folding other scripts' capitals would let a look-alike, such as the Kelvin sign, pass for a K.
pub fn address_of(email: Str) -> Address { Address(email.lower_ascii()) }

// What a recipient is known by: their email address, or else their name. It's part of a table's
// key, which a variant can't be.
pub data Handle { is_email: Bool, text: Text }

pub Handle is Ordered

// A maker's page is sent the whole handle of each person whom they've named.
pub Handle is Json

pub Handle is store.Row {
  version = 2
  fn upgrade(take old: Address) -> Handle { old.handle() }
}

pub fn Address.handle(self) -> Handle { Handle { is_email: true, text: Text(self) } }

pub fn handle_for_name(name: Str) -> Handle {
  Handle { is_email: false, text: unicode.name_key(name) }
}

pub fn Handle.address(self) -> Address? {
  if @is_email { Address(@text) } else { none }
}

// Capitals and the spaces at the ends don't make another name.
pub fn is_same_name(one: Str, other: Str) -> Bool {
  unicode.name_key(one) == unicode.name_key(other)
}

// A handle, with the name that the maker gave. People may share an email, so the name matters too.
pub data Known { name: Text, handle: Handle }

pub fn Known.new(name: Str, email: Text?) -> Known {
  address = email else return Known { name, handle: handle_for_name(name) }
  Known { name, handle: address_of(address).handle() }
}

pub fn Known.has_email(self) -> Bool { @handle.is_email }

pub fn Known.is_alike(self, other: Known) -> Bool {
  @handle == other.handle and is_same_name(@name, other.name)
}

// Two addresses are always two people.
fn Known.may_be(self, other: Known) -> Bool {
  not (@has_email() and other.has_email()) or @handle == other.handle
}

// Whether only the maker can say if this is the earlier person, whom it may be.
pub fn Known.is_in_question(self, earlier: Known) -> Bool {
  @has_email() != earlier.has_email() or not is_same_name(@name, earlier.name)
}

// Someone whom a maker has typed something for. They have an `id` if the saved wishes name them.
pub data Addressee { known: Known, id: Text? }

// Someone who is dropped and named again has a new id, and then only an email shows that it's them.
pub fn Addressee.is_same_as(self, other: Addressee) -> Bool {
  are_both_saved = @id is not none and other.id is not none
  if are_both_saved and @id == other.id { return true }
  @known.is_alike(other.known) and (@known.has_email() or not are_both_saved)
}

// The saved person whom each typed choice may be. The server has them as `Recipient`s, and the page
// as `Choice`s.
pub fn earlier_people<T: Copy>(
  saved: (T?, T?),
  known: fn(T) -> Known,
  first: Known,
  second: Known?,
) -> (T?, T?) {
  (first_was, second_was) = (saved.0.map(known), saved.1.map(known))
  are_swapped = max(likeness(first_was, second), likeness(second_was, first))
    > max(likeness(first_was, first), likeness(second_was, second))
  if are_swapped {
    (if_may_be(saved.1, second_was, first), if_may_be(saved.0, first_was, second))
  } else {
    (if_may_be(saved.0, first_was, first), if_may_be(saved.1, second_was, second))
  }
}

fn if_may_be<T: Copy>(person: T?, saved: Known?, typed: Known?) -> T? {
  if (try typed).may_be(try saved) { person } else { none }
}

fn likeness(saved: Known?, typed: Known?) -> Int {
  (some(one), some(other)) = (saved, typed) else return 0
  if one.handle == other.handle { return 2 }
  if one.may_be(other) and is_same_name(one.name, other.name) { 1 } else { 0 }
}
