// A maker's wishes, as their form has them.
import email { Email }
import time
import ./identity { Addressee, Handle, Known }
import ./texts { Message, Phone, PostalAddress, UserName }

// `typed_for` is the page's, and is never saved. It's here because the device keeps only what's in
// the form's draft.
pub data Choice {
  name: UserName,
  email: Email?,
  phone: Phone? = none,
  postal_address: PostalAddress? = none,
  message: Message,
  typed_for: List<TypedFor> = [],
}

pub fn Choice.known(self) -> Known { Known(@name, @email.map(it => "{it}")) }

pub type When = not_yet | straight_away | later(date: time.Date)
pub data WishesForm { first: Choice, second: Choice?, when: When }

// What the maker says of a choice that may be someone in their saved wishes, with a new name or
// with an email added or removed. It counts only for such a choice.
pub type Identity = same_person | someone_else
pub data Identities { first: Identity? = none, second: Identity? = none }

// ## Notes of whom unsaved words were typed for

pub type Part = phone | postal_address | message

// Drafts on makers' devices hold notes in just this layout, so renaming or moving a field would
// lose them. Make and read a note with the two functions below.
pub data TypedFor { part: Part, to: StoredAddressee }
pub data StoredAddressee { known: StoredKnown, id: Text? }
pub data StoredKnown { name: Text, has_email: Bool, handle: Text }

const stored_none = StoredAddressee {
  known: StoredKnown { name: "", has_email: false, handle: "" },
  id: none,
}

// `to` is none if there's no telling whom the words were for.
pub fn TypedFor.new(part: Part, to: Addressee?) -> TypedFor {
  Addressee { known: Known { name, handle }, id } = to
    else return TypedFor { part, to: stored_none }
  known = StoredKnown { name, has_email: handle.is_email, handle: handle.text }
  TypedFor { part, to: StoredAddressee { known, id } }
}

pub fn TypedFor.addressee(self) -> Addressee? {
  if @to == stored_none { return none }
  handle = Handle { is_email: @to.known.has_email, text: @to.known.handle }
  Addressee { known: Known { name: @to.known.name, handle }, id: @to.id }
}
