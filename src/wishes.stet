// A maker's own pieces, and their wishes for each. The claims' terms are in wishes_spec.stet.
import calls { Edit, Seen }
import email { Email }
import time
import server/backend { Now, ServerZone, Tx, User }
import server/private_rows { Private }
import ../share/identity { Addressee, Handle, Known }
import ../share/picture { Picture }
import ../share/standing { RecordedAnswer, Standing }
import ../share/typed_wishes { Choice, Identities, WishesForm }
import ./access
import ./choices { timing_for, wishes_from }
import ./envelopes { with_envelopes }
import ./gift { Gift, Recipient, Wishes }
import ./ids
import ./standings { recorded_answers, standing_of }
import ./state { Details, Piece, State }
import ./take_backs
import ./wishes_spec {
  answer_follows_person, are_choices_saved, are_others_unchanged, are_questions_answered,
  has_own_envelope, is_sensible, is_timing_for, may_change, same_people,
}

// `unsealed` names each person with no email whose message isn't sealed, until the piece has gone
// to someone else.
pub data OwnPiece {
  key id: Text,
  details: Details,
  picture: Picture,
  standing: Standing,
  unsealed: List<Text>,
}

// A message that was saved before there were envelopes has no mark yet.
pub data OwnEnvelope { to: Known, recipient_id: Text, mark: Text?, is_sealed: Bool }

// A piece can be open a little before its date, if it opened before the time zone was corrected.
pub data PieceWithWishes {
  piece: OwnPiece,
  wishes: WishesForm?,
  named: List<Addressee>,
  declined_by: List<Handle>,
  recorded: List<RecordedAnswer>,
  envelopes: List<OwnEnvelope>,
  today: time.Date,
  is_open: Bool,
}

// The newest come first.
export query mine(user: User, db: State, now: Now) -> List<OwnPiece> {
  newest_first = access.own_pieces(db, user).sorted_by(((_, piece)) => -piece.number)
  newest_first.map(((id, piece)) => shown(db, user, id, piece, now))
}

export query one(user: User, db: State, now: Now, zone: ServerZone, id: Text) -> PieceWithWishes {
  piece = access.own_piece(db, user, id)
  saved = access.own_gift(db, user, id)
  recipients = saved?.wishes.recipients() else []
  PieceWithWishes {
    piece: shown(db, user, id, piece, now),
    wishes: saved_form(db, user, id, now),
    named: recipients.map(it => Addressee { known: it.known(), id: it.id() }),
    declined_by: saved?.declined_by else [],
    recorded: recorded_answers(db, saved),
    envelopes: recipients.filter_map(it => own_envelope(db, user, id, it, now)),
    today: zone.to_local(now).date,
    is_open: saved?.wishes.timing.has_come(now) == true,
  }
}

// It takes the standing that the maker saw, since a change may take the piece from someone who has
// accepted it meanwhile.
export mutation save(
  user: User,
  edit db: State,
  edit tx: Tx,
  now: Now,
  zone: ServerZone,
  id: Text,
  seen: Seen<Standing>,
  identities: Identities,
  change: Edit<WishesForm?>,
) -> WishesForm? {
  // The rules would all hold if every save were refused.
  claim succeeds
    == (may_change(old db, user, id, seen, now)
      and change.over(saved_form(old db, user, id, now)) returns typed
      and typed is some(form)
      and is_sensible(form, (old db).gifts.row(id)?.wishes.timing, zone.to_local(now).date)
      and are_questions_answered((old db).gifts.row(id)?.wishes, form, identities))

  // What was typed is saved, with each message under the person it was written to, and the piece
  // set to open when the chosen date begins.
  claim if succeeds {
    change.over(saved_form(old db, user, id, now)) is some(form)
      and are_choices_saved(db, id, form)
      and db.gifts.row(id) is some(gift)
      and is_timing_for(form.when, gift.wishes.timing, (old db).gifts.row(id)?.wishes.timing, zone)
  }

  // An answer counts only for the person who gave it, however their name is spelled.
  claim if succeeds and (old db).gifts.row(id) is some(before) {
    change.over(saved_form(old db, user, id, now)) is some(form)
      and db.gifts.row(id) is some(after)
      and same_people(before.wishes, form, identities) is (first_was, second_was)
      and answer_follows_person(before, after, first_was, form.first, now)
      and if form.second is some(second) {
        answer_follows_person(before, after, second_was, second, now)
      }
  }

  // A therapist is never pointed to an envelope that has older words, or someone else's.
  claim if succeeds {
    change.over(saved_form(old db, user, id, now)) is some(form)
      and db.gifts.row(id)?.wishes is some(wishes)
      and same_people((old db).gifts.row(id)?.wishes, form, identities) is (first_was, second_was)
      and has_own_envelope(old db, user, id, first_was, wishes.first, form.first.message, now)
      and if (wishes.second, form.second) is (some(second), some(choice)) {
        has_own_envelope(old db, user, id, second_was, second, choice.message, now)
      }
  }

  claim are_others_unchanged(old db, db, id)

  saved = gift_to_change(db, user, id, seen, now)
  typed =
    change.over(saved_form(db, user, id, now)) else fail calls.invalid("Say who this piece is for.")
  timing = timing_for(typed.when, saved?.wishes.timing, zone, now)
  named = wishes_from(typed, identities, saved?.wishes, timing, (ids.random(), ids.random()))
  wishes =
    with_envelopes(db, user, id, named, typed.first.message, typed.second?.message else "", now)

  if saved is some(gift) { remove_messages(edit db, id, gift.wishes) }
  db.gifts.put(id, saved?.with_wishes(wishes, now) else Gift { wishes })
  put_message(edit db, id, typed.first)
  if typed.second is some(second) { put_message(edit db, id, second) }
  if saved is some(gift) { take_backs.follow_change(edit db, edit tx, id, gift) }
  saved_form(db, user, id, now)
}

// Forgets the recipients, their messages and their answers. It takes the wishes that the maker saw,
// since a new message leaves the standing as it was.
export mutation clear(
  user: User,
  edit db: State,
  edit tx: Tx,
  now: Now,
  id: Text,
  seen: Seen<Standing>,
  seen_wishes: Seen<WishesForm?>,
) {
  claim succeeds
    == (may_change(old db, user, id, seen, now)
      and seen_wishes.value == saved_form(old db, user, id, now))
  claim if succeeds { db.gifts.row(id) is none }
  claim are_others_unchanged(old db, db, id)

  saved = gift_to_change(db, user, id, seen, now)
  seen_wishes.check_unchanged(saved_form(db, user, id, now))
  gift = saved else return
  remove_messages(edit db, id, gift.wishes)
  db.gifts.remove(id)
  take_backs.follow_change(edit db, edit tx, id, gift)
}

fn gift_to_change(db: State, user: User, id: Str, seen: Seen<Standing>, now: Moment) -> Gift? {
  saved = access.own_gift_to_change(db, user, id)
  seen.check_unchanged(standing_of(saved, now))
  saved
}

fn put_message(edit db: State, id: Str, choice: Choice) {
  handle = choice.known().handle
  db.messages.put((id, handle), Private(handle.text, choice.message))
}

fn remove_messages(edit db: State, id: Str, wishes: Wishes) {
  db.messages.remove((id, wishes.first.handle))
  if wishes.second is some(second) { db.messages.remove((id, second.handle)) }
}

// ## From the saved rows to the page

fn shown(db: State, user: User, id: Str, piece: Piece, now: Moment) -> OwnPiece {
  saved = access.own_gift(db, user, id)
  standing = standing_of(saved, now)
  unsealed = (saved?.wishes.recipients() else [])
    .filter(it => not it.handle.is_email and it.envelope?.is_sealed == false)
    .filter(it => saved?.is_handed_over() == false or saved?.acceptance?.by == it.handle)
    .map(it => Text(it.name))
  OwnPiece { id, details: piece.details, picture: piece.picture(id), standing, unsealed }
}

fn own_envelope(db: State, user: User, id: Str, to: Recipient, now: Moment) -> OwnEnvelope? {
  if (try access.message(db, user, id, to.handle, now)).is_blank() { return none }
  OwnEnvelope {
    to: to.known(),
    recipient_id: to.id(),
    mark: to.envelope?.mark,
    is_sealed: to.envelope?.is_sealed == true,
  }
}

fn saved_form(db: State, user: User, id: Str, now: Moment) -> WishesForm? {
  wishes = try access.own_gift(db, user, id)?.wishes
  WishesForm {
    first: saved_choice(db, user, id, wishes.first, now),
    second: wishes.second.map(second => saved_choice(db, user, id, second, now)),
    when: match wishes.timing {
      :not_yet => :not_yet
      :straight_away => :straight_away
      :later(opening) => :later(opening.date)
    },
  }
}

fn saved_choice(db: State, user: User, id: Str, recipient: Recipient, now: Moment) -> Choice {
  Choice {
    name: recipient.name,
    email: recipient.handle.address().map(address => {
      Email.read(Text(address)) else panic("it was an Email when it was saved")
    }),
    phone: recipient.phone,
    postal_address: recipient.postal_address,
    message: access.message(db, user, id, recipient.handle, now) else "",
  }
}
