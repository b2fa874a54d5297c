// The tests that `State.rules` and `State.invariants` make of a change. Each compares the saved
// data before and after it.
import server/saved_state { Tx }
import ../share/identity { address_of, Handle }
import ./gift { Gift, Recipient, RecordedDecline, Recording }
import ./roles { Role }
import ./state { State }

fn is_by_maker(before: State, tx: Tx, piece_id: Str) -> Bool {
  before.pieces.get(piece_id)?.maker_id == tx.user_id
}

fn is_by_recipient(before: State, tx: Tx, gift: Gift?) -> Bool {
  before.people.get(tx.user_id) is some(person)
    and gift?.offered_to(tx.now)?.handle == person.address.handle()
}

fn is_by_go_between(tx: Tx, gift: Gift?) -> Bool {
  tx.role >= Role.therapist.rank()
    and gift?.offered_to(tx.now) is some(recipient)
    and (recipient.phone is not none or recipient.postal_address is not none)
}

fn may_answer(before: State, tx: Tx, gift: Gift?) -> Bool {
  is_by_recipient(before, tx, gift) or is_by_go_between(tx, gift)
}

fn recording_of(tx: Tx) -> Recording { Recording { therapist_id: tx.user_id, at: tx.now } }

// Whether the wishes are still as their maker left them. The server itself may move the moment at
// which a date begins, to follow the time zone, but only until that moment has come.
fn are_wishes_kept(was: Gift?, is_now: Gift?, tx: Tx) -> Bool {
  if was?.wishes == is_now?.wishes { return true }
  (some(previous), some(wishes)) = (was?.wishes, is_now?.wishes) else return false
  (:later(from), :later(to)) = (previous.timing, wishes.timing) else return false
  tx.user_id == ""
    and tx.now < from.starts
    and (wishes.first, wishes.second, to.date) == (previous.first, previous.second, from.date)
}

pub fn names_are_own(before: State, after: State, tx: Tx) -> Bool {
  after.people.all_changes(before.people, (id, was, is_now) => {
    was is none or is_now is none or was?.name == is_now?.name or id == tx.user_id
  })
}

pub fn addresses_are_own(before: State, after: State, tx: Tx) -> Bool {
  after.people.all_changes(before.people, (id, was, is_now) => {
    person = is_now else return true
    if was is some(previous) { return person.address == previous.address }
    tx.members.get(id) is some(member) and person.address == address_of(member.name)
  })
}

pub fn makers_stay(before: State, after: State) -> Bool {
  after.pieces.all_changes(before.pieces, (_, was, is_now) => {
    was is none or is_now is none or was?.maker_id == is_now?.maker_id
  })
}

pub fn pieces_with_wishes_stay(before: State, after: State) -> Bool {
  after.pieces.all_changes(before.pieces, (id, _, piece) => {
    piece is not none or not before.gifts.has(id)
  })
}

pub fn only_maker_changes_wishes(before: State, after: State, tx: Tx) -> Bool {
  after.gifts.all_changes(before.gifts, (id, was, is_now) => {
    are_wishes_kept(was, is_now, tx) or is_by_maker(before, tx, id)
  })
}

pub fn only_maker_changes_messages(before: State, after: State, tx: Tx) -> Bool {
  after.messages.all_changes(before.messages, (key, _, _) => is_by_maker(before, tx, key.0))
}

pub fn only_maker_writes_take_backs(before: State, after: State, tx: Tx) -> Bool {
  after.take_backs.all_changes(before.take_backs, (key, _, is_now) => {
    is_now is none or is_by_maker(before, tx, key.0)
  })
}

// New wishes do to a decline just what `Wishes.handle_after` says.
pub fn only_recipient_declines(before: State, after: State, tx: Tx) -> Bool {
  after.gifts.all_changes(before.gifts, (_, was, is_now) => {
    gift = is_now else return true
    declines = (gift.declined_by, gift.recorded_declines)
    previous = was else return gift.declined_by.is_empty() and gift.recorded_declines.is_empty()
    wishes = gift.wishes
    if declines == (previous.declines_under(wishes), previous.recorded_declines_under(wishes)) {
      return true
    }

    if not are_wishes_kept(was, is_now, tx) { return false }
    if declines == (previous.declined_by, previous.recorded_declines) { return true }
    recipient = previous.offered_to(tx.now) else return false
    if gift.declined_by != previous.declined_by + [recipient.handle] { return false }
    if gift.recorded_declines == previous.recorded_declines {
      return is_by_recipient(before, tx, was)
    }

    decline = RecordedDecline {
      by: recipient.handle,
      name: recipient.name,
      recording: recording_of(tx),
    }

    is_by_go_between(tx, was) and gift.recorded_declines == previous.recorded_declines + [decline]
  })
}

// Whether the same person has accepted, before and after.
fn is_still_accepted(was: Gift?, is_now: Gift?) -> Bool {
  was?.acceptance is not none
    and is_now?.acceptance is not none
    and is_now?.next_in_line()?.is_same_person(was?.next_in_line()) == true
}

// A maker can't make an acceptance. They can end one, but only as `acceptances_follow_offers`
// allows.
pub fn only_recipient_accepts(before: State, after: State, tx: Tx) -> Bool {
  after.gifts.all_changes(before.gifts, (id, was, is_now) => {
    (previous, acceptance) = (was?.acceptance, is_now?.acceptance)
    if is_still_accepted(was, is_now) {
      return previous?.recording == acceptance?.recording
        and (previous?.collection == acceptance?.collection or may_answer(before, tx, is_now))
    }

    if acceptance is none {
      return previous is none or may_answer(before, tx, was) or is_by_maker(before, tx, id)
    }

    recording = acceptance?.recording else return is_by_recipient(before, tx, is_now)
    is_by_go_between(tx, is_now) and recording == recording_of(tx)
  })
}

// Someone else has another name, or a maker could ask again of someone who had declined.
pub fn answers_are_not_inherited(before: State, after: State) -> Bool {
  after.gifts.all_changes(before.gifts, (_, was, is_now) => {
    (some(previous), some(gift)) = (was, is_now) else return true
    inherits_nothing(previous, gift, gift.wishes.first)
      and not (gift.wishes.second is some(second) and not inherits_nothing(previous, gift, second))
  })
}

fn inherits_nothing(previous: Gift, gift: Gift, recipient: Recipient) -> Bool {
  earlier = previous.wishes.recipient_at(recipient.handle) else return true
  recipient.is_same_person(earlier)
    or (recipient.name != earlier.name
      and not gift.declined_by.has(recipient.handle)
      and gift.acceptance?.by != recipient.handle)
}

// Time alone never takes an offer away, so only new wishes or a decline have to end an acceptance.
pub fn acceptances_follow_offers(before: State, after: State, tx: Tx) -> Bool {
  after.gifts.all_changes(before.gifts, (_, was, is_now) => {
    if was?.acceptance is none { return true }
    is_kept = is_still_accepted(was, is_now)
    if is_now?.offered_to(tx.now)?.is_same_person(was?.next_in_line()) == true { return is_kept }
    not is_kept or are_wishes_kept(was, is_now, tx)
  })
}

// Someone is emailed of an offer, or listed under "To contact", only while its notice is unsent. So
// telling someone else, or telling them before the piece was put off, mustn't count. Nor does
// telling someone who then gains or loses an email.
pub fn each_offer_is_told_afresh(before: State, after: State, tx: Tx) -> Bool {
  after.gifts.all_changes(before.gifts, (_, was, is_now) => {
    gift = is_now else return true
    if gift.notice is :unsent { return true }
    previous = was else return false
    (from, to) = (previous.next_in_line(), gift.next_in_line())
    (to == from or to?.is_same_person(from) == true)
      and to?.handle.is_email == from?.handle.is_email
      and (are_wishes_kept(was, is_now, tx) or gift.offered_to(tx.now) is not none)
  })
}

pub fn handovers_are_proper(before: State, after: State, tx: Tx, is_therapist: Bool) -> Bool {
  after.gifts.all_changes(before.gifts, (_, was, is_now) => {
    if was?.acceptance?.handed_over_at == is_now?.acceptance?.handed_over_at { return true }
    is_therapist
      and was?.acceptance is some(acceptance)
      and was?.offered_to(tx.now)?.handle == acceptance.by
      and is_now?.acceptance?.by == acceptance.by
  })
}

pub fn handed_over_is_final(before: State, after: State, tx: Tx) -> Bool {
  wishes_stay = after.gifts.all_changes(before.gifts, (_, was, is_now) => {
    was?.is_handed_over() != true or are_wishes_kept(was, is_now, tx)
  })

  wishes_stay and after.messages.all_changes(before.messages, (key, _, _) => {
    before.gifts.get(key.0)?.is_handed_over() != true
  })
}

pub fn handed_over_pieces_stay(before: State, after: State) -> Bool {
  after.pieces.all_changes(before.pieces, (id, was, _) => {
    was is none or before.gifts.get(id)?.is_handed_over() != true
  })
}

// ## Invariants

fn is_named(db: State, piece_id: Str, handle: Handle) -> Bool {
  db.gifts.get(piece_id)?.wishes.names(handle) == true
}

pub fn messages_are_for_the_named(before: State, after: State) -> Bool {
  after.messages.all_changes(before.messages, (key, _, is_now) => {
    message = is_now else return true
    message.owner == key.1.text and is_named(after, key.0, key.1)
  })
}

// Otherwise old words could reach someone who is named again years later.
pub fn no_message_is_left_behind(before: State, after: State) -> Bool {
  after.gifts.all_changes(before.gifts, (id, was, _) => {
    wishes = was?.wishes else return true
    not is_left_behind(after, id, wishes.first.handle)
      and not (wishes.second is some(second) and is_left_behind(after, id, second.handle))
  })
}

fn is_left_behind(db: State, piece_id: Str, handle: Handle) -> Bool {
  db.messages.has((piece_id, handle)) and not is_named(db, piece_id, handle)
}
