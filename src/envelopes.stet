// A maker's messages on paper, for someone who can't read them in the app.
import calls { Seen }
import server/backend { Now, Tx, User }
import ./access
import ./account
import ./gift { Envelope, Gift, Recipient, Wishes }
import ./ids
import ./state { State }
import ./take_backs

// This says nothing of the piece's other recipient, or of which of them came first.
pub data Sheet {
  title: Text,
  maker: Text,
  recipient: Text,
  message: Text,
  mark: Text?,
  may_tick: Bool,
}

const no_such_mark = "That message has changed since, so please print it again."

// A message that has a mark is found only by that. One from before there were marks can't be given
// any after the handover, so it's found by its recipient's id.
export query sheet(user: User, db: State, now: Now, id: Text, mark_or_id: Text) -> Sheet {
  claim if succeeds {
    db.pieces.row(id)?.maker_id == user.id
      and db.gifts.row(id) is some(gift)
      and any recipient in gift.wishes.recipients() {
        (recipient.envelope?.mark else recipient.id()) == mark_or_id
          and result.mark == recipient.envelope?.mark
          and result.recipient == recipient.name
          and access.is_saved_for(db, id, recipient.handle, result.message)
      }
  }

  piece = access.own_piece(db, user, id)
  gift = access.own_gift(db, user, id) else fail calls.not_found(no_such_mark)
  recipient = gift.wishes.recipients()
      .first_where(it => (it.envelope?.mark else it.id()) == mark_or_id)
    else fail calls.not_found(no_such_mark)
  Sheet {
    title: piece.details.title,
    maker: account.name_of(db, piece.maker_id),
    recipient: recipient.name,
    message: access.message(db, user, id, recipient.handle, now) else panic("they're named"),
    mark: recipient.envelope?.mark,
    may_tick: not gift.is_handed_over(),
  }
}

fn marked(gift: Gift?, mark: Str) -> Recipient? {
  (try gift).wishes.recipients().first_where(recipient => recipient.envelope?.mark == mark)
}

export mutation set_sealed(
  user: User,
  edit db: State,
  edit tx: Tx,
  now: Now,
  id: Text,
  seen_mark: Seen<Text>,
  is_sealed: Bool,
) {
  mark = seen_mark.value
  saved = access.own_gift_to_change(db, user, id)
  (some(gift), some(_)) = (saved, marked(saved, mark)) else fail calls.invalid(no_such_mark)
  wishes = Wishes {
    ..gift.wishes,
    first: ticked(gift.wishes.first, mark, is_sealed),
    second: gift.wishes.second.map(second => ticked(second, mark, is_sealed)),
  }

  put_wishes(edit db, edit tx, id, gift, wishes, now)
}

fn ticked(recipient: Recipient, mark: Str, is_sealed: Bool) -> Recipient {
  if recipient.envelope?.mark != mark { return recipient }
  Recipient { ..recipient, envelope: Envelope { mark, is_sealed } }
}

// For messages that were saved before there were envelopes.
export mutation add_marks(user: User, edit db: State, edit tx: Tx, now: Now, id: Text) {
  gift = access.own_gift_to_change(db, user, id) else return
  first = access.message(db, user, id, gift.wishes.first.handle, now) else ""
  second = gift.wishes.second.map(it => access.message(db, user, id, it.handle, now) else "")
  wishes = with_envelopes(db, user, id, gift.wishes, first, second else "", now)
  put_wishes(edit db, edit tx, id, gift, wishes, now)
}

fn put_wishes(edit db: State, edit tx: Tx, id: Str, gift: Gift, wishes: Wishes, now: Moment) {
  db.gifts.put(id, gift.with_wishes(wishes, now))
  take_backs.follow_change(edit db, edit tx, id, gift)
}

// The wishes with an envelope for each message that's about to be saved with them.
pub fn with_envelopes(
  db: State,
  user: User,
  id: Str,
  wishes: Wishes,
  first_message: Str,
  second_message: Str,
  now: Moment,
) -> Wishes {
  claim result.first == Recipient { ..wishes.first, envelope: result.first.envelope }
  claim if wishes.second is some(it) {
    result.second == Recipient { ..it, envelope: result.second?.envelope }
  } else {
    result.second is none
  }

  saved = db.gifts.get(id)?.wishes
  var marks = (saved?.recipients() else []).filter_map(it => it.envelope?.mark)
  first = with_envelope(db, user, id, wishes.first, first_message, marks, now)
  if first.envelope is some(envelope) { marks.push(envelope.mark) }
  var second = copy wishes.second
  if wishes.second is some(it) {
    second = with_envelope(db, user, id, it, second_message, marks, now)
  }

  Wishes { ..wishes, first, second }
}

fn with_envelope(
  db: State,
  user: User,
  id: Str,
  recipient: Recipient,
  message: Str,
  used_marks: [Text],
  now: Moment,
) -> Recipient {
  if message.is_blank() { return Recipient { ..recipient, envelope: none } }
  if db.gifts.get(id)?.wishes.find(recipient) is some(was)
      and was.envelope is some(envelope)
      and access.message(db, user, id, was.handle, now) == message {
    return Recipient { ..recipient, envelope }
  }

  Recipient { ..recipient, envelope: Envelope { mark: ids.new_mark(used_marks) } }
}
