// Saves what has passed between the art room and the person whose turn it is.
import ./gift { Gift, Recording }
import ./state { State }
import ./take_backs

// An answer has a `Recording` if a therapist took it.
pub type Exchange = told_of_offer(at: Moment) | accepted(Recording?) | declined(Recording?)

// Each of these is later news than an earlier take-back, which they then needn't be told of.
pub fn record(edit db: State, id: Str, gift: Gift, exchange: Exchange) {
  recipient = gift.next_in_line() else panic("it's their turn")
  changed = match exchange {
    :told_of_offer(at) => Gift { ..gift, notice: :sent(at) }
    :accepted(recording) => gift.accepted(recipient.handle, recording)
    :declined(none) => gift.declined(recipient.handle)
    :declined(some(recording)) => gift.declined_for(recipient, recording)
  }

  db.gifts.put(id, changed)
  take_backs.forget(edit db, id, recipient)
}
