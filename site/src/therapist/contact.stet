// How a therapist can reach someone.
import ../../../share/standing { Contact }

pub view ContactDetails(contact: Contact) {
  <dl class="contact">
    if contact.phone is some(phone) { <dt>"Phone"</dt> <dd>{phone}</dd> }
    if contact.postal_address is some(address) { <dt>"Post"</dt> <dd>{address}</dd> }
  </dl>
}
