// How a therapist can reach someone.
import ../../../share/standing { Contact }

pub view ContactDetails(contact: Contact) {
  <dl class="contact">
    if contact.phone is some(phone) { <dt>"Phone"</dt> <dd>{phone}</dd> }
    if contact.postal_address is some(address) { <dt>"Post"</dt> <dd>{address}</dd> }
    if contact.envelope is some(mark) { <dt>"Envelope"</dt> <dd class="mark">{mark}</dd> }
  </dl>
}

// Adds a reminder of their envelope, if they have one, to what a dialog says.
pub fn with_envelope(detail: Str, contact: Contact) -> Text {
  mark = contact.envelope else return detail
  "{detail} {contact.name} should have the sealed envelope marked {mark}.".trim()
}
