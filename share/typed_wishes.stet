// A maker's wishes, as their form has them.
import email { Email }
import time
import ./names { Addressee }
import ./texts { Message, Phone, PostalAddress, UserName }

// A note of whom some unsaved words were typed for.
pub data TypedFor { part: Part, to: Addressee }
pub type Part = phone | postal_address | message

// `typed_for` is the page's, and is never saved. It's here because the device keeps only what's in
// the form's draft.
pub data Choice {
  name: UserName,
  email: Email?,
  phone: Phone? = none,
  postal_address: PostalAddress? = none,
  message: Message,
  typed_for: List<TypedFor> = [],
}

pub type When = not_yet | straight_away | later(date: time.Date)
pub data WishesForm { first: Choice, second: Choice?, when: When }

// What the maker says of a choice that may be someone in their saved wishes, with a new name or
// with an email added or removed. It counts only for such a choice.
pub type Identity = same_person | someone_else
pub data Identities { first: Identity? = none, second: Identity? = none }
