// Works out where a piece stands, from its saved gift.
import ../share/standing { Contact, RecordedAnswer, Standing }
import ./account
import ./gift { Gift, Recipient, Recording }
import ./state { State }

pub fn contact_for(recipient: Recipient) -> Contact {
  Contact {
    name: recipient.name,
    email: recipient.handle.address().map(it => Text(it)),
    phone: recipient.phone,
    postal_address: recipient.postal_address,
    envelope: if recipient.envelope?.is_sealed == true { recipient.envelope?.mark } else { none },
  }
}

pub fn standing_of(saved: Gift?, now: Moment) -> Standing {
  // It names the person to whom the piece is offered, and nobody whose turn hasn't come.
  spec handle = saved?.offered_to(now)?.handle
  claim result.recipient()?.email == (if handle?.is_email == true { handle?.text } else { none })
  claim result.recipient()?.name == saved?.offered_to(now).map(to => Text(to.name))
  claim result.recipient()?.phone == saved?.offered_to(now)?.phone
  claim result.recipient()?.postal_address == saved?.offered_to(now)?.postal_address
  spec envelope = saved?.offered_to(now)?.envelope
  claim result.recipient()?.envelope
    == (if envelope?.is_sealed == true { envelope?.mark } else { none })

  // A therapist is never told to hand over a piece that isn't wanted, or has already gone.
  claim if result is :accepted(_) {
    saved?.acceptance is some(given) and given.by == handle and given.handed_over_at is none
  }

  // Nor are they told to keep one that's waiting to be collected.
  claim if saved is some(open)
      and open.offered_to(now) is not none
      and open.acceptance is some(given) {
    if given.handed_over_at is none { result is :accepted(_) } else { result is :handed_over(_, _) }
  }

  // The date that's shown is the maker's, and it hasn't come.
  claim if result is :waiting(date) {
    saved?.wishes.timing is some(:later(opening)) and opening.date == date and now < opening.starts
  }

  gift = saved else return :no_wishes
  recipient = gift.offered_to(now) else return why_kept(gift)
  acceptance = gift.acceptance else return :offered(contact_for(recipient))
  match acceptance.handed_over_at {
    some(at) => :handed_over(contact_for(recipient), at)
    none => :accepted(contact_for(recipient))
  }
}

fn why_kept(gift: Gift) -> Standing {
  if gift.next_in_line() is none { return :declined }
  if gift.wishes.timing is :later(opening) { :waiting(opening.date) } else { :undecided }
}

// Those that stand, oldest first.
pub fn recorded_answers(db: State, saved: Gift?) -> List<RecordedAnswer> {
  gift = saved else return []
  var answers = gift.recorded_declines.map(it => answer_for(db, it.name, false, it.recording))
  if (gift.next_in_line(), gift.acceptance?.recording) is (some(recipient), some(recording)) {
    answers.push(answer_for(db, recipient.name, true, recording))
  }

  answers
}

fn answer_for(db: State, recipient: Str, is_acceptance: Bool, taken: Recording) -> RecordedAnswer {
  therapist = account.name_of(db, taken.therapist_id)
  RecordedAnswer { recipient, is_acceptance, therapist, at: taken.at }
}
