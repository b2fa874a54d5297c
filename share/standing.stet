// Where a piece stands today, as its maker and the therapists are told.
import time
import ./identity { Known }

// `envelope` is the mark on their message, if it's sealed.
pub data Contact {
  name: Text,
  email: Text?,
  phone: Text? = none,
  postal_address: Text? = none,
  envelope: Text? = none,
}

pub fn Contact.known(self) -> Known { Known(@name, @email) }

pub type Standing =
  | no_wishes
  | undecided
  | waiting(until: time.Date)
  | offered(to: Contact)
  | accepted(by: Contact)
  | handed_over(to: Contact, at: Moment)
  | declined

pub fn Standing.recipient(self) -> Contact? {
  match self {
    :offered(contact) | :accepted(contact) | :handed_over(contact, _) => contact
    else => none
  }
}

// An answer that a therapist took for someone.
pub data RecordedAnswer { recipient: Text, is_acceptance: Bool, therapist: Text, at: Moment }
