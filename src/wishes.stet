// A maker's own pieces, and their wishes for each.
import calls { Edit, Seen }
import email { Email }
import time
import unicode
import server/backend { Now, ServerZone, Tx, User }
import server/private_rows { Private }
import ../share/identity {
  address_of, Addressee, earlier_people, Handle, handle_for_name, is_same_name, Known,
}
import ../share/picture { Picture }
import ../share/standing { RecordedAnswer, Standing }
import ../share/texts { Message }
import ../share/typed_wishes { Choice, Identities, Identity, When, WishesForm }
import ./access
import ./envelopes { with_envelopes }
import ./gift { Acceptance, Gift, Opening, Recipient, Timing, Wishes }
import ./ids
import ./standings { recorded_answers, standing_of }
import ./state { Details, Piece, State }
import ./take_backs

// `unsealed` names each person with no email whose message isn't sealed, until the piece has gone
// to someone else.
pub data OwnPiece {
  key id: Text,
  details: Details,
  picture: Picture,
  standing: Standing,
  unsealed: List<Text>,
}

// A message that was saved before there were envelopes has no mark yet.
pub data OwnEnvelope { to: Known, recipient_id: Text, mark: Text?, is_sealed: Bool }

// A piece can be open a little before its date, if it opened before the time zone was corrected.
pub data PieceWithWishes {
  piece: OwnPiece,
  wishes: WishesForm?,
  named: List<Addressee>,
  declined_by: List<Handle>,
  recorded: List<RecordedAnswer>,
  envelopes: List<OwnEnvelope>,
  today: time.Date,
  is_open: Bool,
}

// The newest come first.
export query mine(user: User, db: State, now: Now) -> List<OwnPiece> {
  newest_first = access.own_pieces(db, user).sorted_by(((_, piece)) => -piece.number)
  newest_first.map(((id, piece)) => shown(db, user, id, piece, now))
}

export query one(user: User, db: State, now: Now, zone: ServerZone, id: Text) -> PieceWithWishes {
  piece = access.own_piece(db, user, id)
  saved = access.own_gift(db, user, id)
  recipients = saved?.wishes.recipients() else []
  PieceWithWishes {
    piece: shown(db, user, id, piece, now),
    wishes: saved_form(db, user, id, now),
    named: recipients.map(it => Addressee { known: it.known(), id: it.id() }),
    declined_by: saved?.declined_by else [],
    recorded: recorded_answers(db, saved),
    envelopes: recipients.filter_map(it => own_envelope(db, user, id, it, now)),
    today: zone.to_local(now).date,
    is_open: saved?.wishes.timing.has_come(now) == true,
  }
}

// It takes the standing that the maker saw, since a change may take the piece from someone who has
// accepted it meanwhile.
export mutation save(
  user: User,
  edit db: State,
  edit tx: Tx,
  now: Now,
  zone: ServerZone,
  id: Text,
  seen: Seen<Standing>,
  identities: Identities,
  change: Edit<WishesForm?>,
) -> WishesForm? {
  // The rules would all hold if every save were refused.
  claim succeeds
    == (may_change(old db, user, id, seen, now)
      and change.over(saved_form(old db, user, id, now)) returns typed
      and typed is some(form)
      and is_sensible(form, (old db).gifts.row(id)?.wishes.timing, zone.to_local(now).date)
      and are_questions_answered((old db).gifts.row(id)?.wishes, form, identities))

  // What was typed is saved, with each message under the person it was written to, and the piece
  // set to open when the chosen date begins.
  claim if succeeds {
    change.over(saved_form(old db, user, id, now)) is some(form)
      and are_choices_saved(db, id, form)
      and db.gifts.row(id) is some(gift)
      and is_timing_for(form.when, gift.wishes.timing, (old db).gifts.row(id)?.wishes.timing, zone)
  }

  // An answer counts only for the person who gave it, however their name is spelled.
  claim if succeeds and (old db).gifts.row(id) is some(before) {
    change.over(saved_form(old db, user, id, now)) is some(form)
      and db.gifts.row(id) is some(after)
      and same_people(before.wishes, form, identities) is (first_was, second_was)
      and has_own_answer(before, after, first_was, form.first, now)
      and if form.second is some(second) { has_own_answer(before, after, second_was, second, now) }
  }

  // A therapist is never pointed to an envelope that has older words, or someone else's.
  claim if succeeds {
    change.over(saved_form(old db, user, id, now)) is some(form)
      and db.gifts.row(id)?.wishes is some(wishes)
      and same_people((old db).gifts.row(id)?.wishes, form, identities) is (first_was, second_was)
      and has_own_envelope(old db, user, id, first_was, wishes.first, form.first.message, now)
      and if (wishes.second, form.second) is (some(second), some(choice)) {
        has_own_envelope(old db, user, id, second_was, second, choice.message, now)
      }
  }

  claim are_others_unchanged(old db, db, id)

  saved = gift_to_change(db, user, id, seen, now)
  typed =
    change.over(saved_form(db, user, id, now)) else fail calls.invalid("Say who this piece is for.")
  timing = timing_for(typed.when, saved?.wishes.timing, zone, now)
  named = wishes_from(typed, identities, saved?.wishes, timing, (ids.random(), ids.random()))
  wishes =
    with_envelopes(db, user, id, named, typed.first.message, typed.second?.message else "", now)

  if saved is some(gift) { remove_messages(edit db, id, gift.wishes) }
  db.gifts.put(id, saved?.with_wishes(wishes, now) else Gift { wishes })
  put_message(edit db, id, typed.first)
  if typed.second is some(second) { put_message(edit db, id, second) }
  if saved is some(gift) { take_backs.follow_change(edit db, edit tx, id, gift) }
  saved_form(db, user, id, now)
}

// Forgets the recipients, their messages and their answers. It takes the wishes that the maker saw,
// since a new message leaves the standing as it was.
export mutation clear(
  user: User,
  edit db: State,
  edit tx: Tx,
  now: Now,
  id: Text,
  seen: Seen<Standing>,
  seen_wishes: Seen<WishesForm?>,
) {
  claim succeeds
    == (may_change(old db, user, id, seen, now)
      and seen_wishes.value == saved_form(old db, user, id, now))
  claim if succeeds { db.gifts.row(id) is none }
  claim are_others_unchanged(old db, db, id)

  saved = gift_to_change(db, user, id, seen, now)
  seen_wishes.check_unchanged(saved_form(db, user, id, now))
  gift = saved else return
  remove_messages(edit db, id, gift.wishes)
  db.gifts.remove(id)
  take_backs.follow_change(edit db, edit tx, id, gift)
}

fn gift_to_change(db: State, user: User, id: Str, seen: Seen<Standing>, now: Moment) -> Gift? {
  saved = access.own_gift_to_change(db, user, id)
  seen.check_unchanged(standing_of(saved, now))
  saved
}

// ## From the saved rows to the page

fn shown(db: State, user: User, id: Str, piece: Piece, now: Moment) -> OwnPiece {
  saved = access.own_gift(db, user, id)
  standing = standing_of(saved, now)
  unsealed = (saved?.wishes.recipients() else [])
    .filter(it => not it.handle.is_email and it.envelope?.is_sealed == false)
    .filter(it => saved?.is_handed_over() == false or saved?.acceptance?.by == it.handle)
    .map(it => Text(it.name))
  OwnPiece { id, details: piece.details, picture: piece.picture(id), standing, unsealed }
}

fn own_envelope(db: State, user: User, id: Str, to: Recipient, now: Moment) -> OwnEnvelope? {
  if (try access.message(db, user, id, to.handle, now)).is_blank() { return none }
  OwnEnvelope {
    to: to.known(),
    recipient_id: to.id(),
    mark: to.envelope?.mark,
    is_sealed: to.envelope?.is_sealed == true,
  }
}

fn saved_form(db: State, user: User, id: Str, now: Moment) -> WishesForm? {
  wishes = try access.own_gift(db, user, id)?.wishes
  WishesForm {
    first: saved_choice(db, user, id, wishes.first, now),
    second: wishes.second.map(second => saved_choice(db, user, id, second, now)),
    when: match wishes.timing {
      :not_yet => :not_yet
      :straight_away => :straight_away
      :later(opening) => :later(opening.date)
    },
  }
}

fn saved_choice(db: State, user: User, id: Str, recipient: Recipient, now: Moment) -> Choice {
  Choice {
    name: recipient.name,
    email: recipient.handle.address().map(address => {
      Email.read(Text(address)) else panic("it was an Email when it was saved")
    }),
    phone: recipient.phone,
    postal_address: recipient.postal_address,
    message: access.message(db, user, id, recipient.handle, now) else "",
  }
}

// ## From the page to the saved rows

spec fn may_change(db: State, user: User, id: Str, seen: Seen<Standing>, now: Moment) -> Bool {
  db.pieces.row(id)?.maker_id == user.id
    and db.gifts.row(id)?.acceptance?.handed_over_at is none
    and seen.value == standing_of(db.gifts.row(id), now)
}

// Each choice can be reached, the two can be told apart, and a new date isn't in the past.
spec fn is_sensible(form: WishesForm, previous: Timing?, today: time.Date) -> Bool {
  is_reachable(form.first)
    and (if form.second is some(second) {
      is_reachable(second) and are_distinct(form.first, second)
    })
    and if form.when is :later(date) and date < today {
      previous is some(:later(kept)) and kept.date == date
    }
}

spec fn is_reachable(choice: Choice) -> Bool {
  choice.email is not none or is_given(choice.phone) or is_given(choice.postal_address)
}

spec fn are_distinct(one: Choice, other: Choice) -> Bool {
  if one.email is none or other.email is none {
    unicode.name_key(one.name) != unicode.name_key(other.name)
  } else {
    handle_of(one) != handle_of(other)
  }
}

spec fn handle_of(choice: Choice) -> Handle {
  email = choice.email else return Handle { is_email: false, text: unicode.name_key(choice.name) }
  Handle { is_email: true, text: "{email.local_part}@{email.domain}".lower_ascii() }
}

// An email is added or removed, or the name differs by more than its capitals and the spaces at its
// ends.
spec fn has_changed(was: Recipient?, choice: Choice) -> Bool {
  was is some(earlier)
    and (earlier.handle.is_email != (choice.email is not none)
      or unicode.name_key(earlier.name) != unicode.name_key(choice.name))
}

spec fn are_questions_answered(saved: Wishes?, form: WishesForm, identities: Identities) -> Bool {
  (first_was, second_was) = earlier_recipients(saved, form)
  not (has_changed(first_was, form.first) and identities.first is none)
    and not (form.second is some(second)
      and has_changed(second_was, second)
      and identities.second is none)
}

// The saved person who each choice is, as the maker has said or by having changed nothing.
spec fn same_people(
  saved: Wishes?,
  form: WishesForm,
  identities: Identities,
) -> (Recipient?, Recipient?) {
  (first, second) = earlier_recipients(saved, form)
  is_first_replaced = has_changed(first, form.first) and identities.first == :someone_else
  is_second_replaced = form.second is some(choice)
    and has_changed(second, choice)
    and identities.second == :someone_else
  (if is_first_replaced { none } else { first }, if is_second_replaced { none } else { second })
}

// The same person keeps their decline, and also their acceptance and booking if the piece is still
// theirs to answer. They're told afresh only if they gain or lose an email. Anyone else starts
// untold and with no answer, unless they declined and were dropped in an earlier save.
spec fn has_own_answer(
  before: Gift,
  after: Gift,
  was: Recipient?,
  choice: Choice,
  now: Moment,
) -> Bool {
  handle = handle_of(choice)
  is_their_turn = after.offered_to(now)?.handle == handle
  if was is some(earlier) {
    after.declined_by.has(handle) == before.declined_by.has(earlier.handle)
      and if is_their_turn and before.offered_to(now)?.handle == earlier.handle {
        after.acceptance == before.acceptance.map(given => Acceptance { ..given, by: handle })
          and after.notice
            == (if handle.is_email == earlier.handle.is_email { before.notice } else { :unsent })
      }
  } else {
    after.declined_by.has(handle)
        == (before.declined_by.has(handle) and not before.wishes.names(handle))
      and after.acceptance?.by != handle
      and if is_their_turn { after.notice is :unsent }
  }
}

// The same words to the same person keep their mark and tick. Any others get a new mark, unticked.
spec fn has_own_envelope(
  before: State,
  user: User,
  id: Str,
  same: Recipient?,
  recipient: Recipient,
  message: Message,
  now: Moment,
) -> Bool {
  saved = before.gifts.row(id)?.wishes
  if message.is_blank() { return recipient.envelope is none }
  if same is some(was)
      and was.envelope is not none
      and access.message(before, user, id, was.handle, now) == message {
    return recipient.envelope == was.envelope
  }

  recipient.envelope is some(envelope)
    and not envelope.is_sealed
    and envelope.mark != saved?.first.envelope?.mark
    and envelope.mark != saved?.second?.envelope?.mark
}

spec fn are_choices_saved(db: State, id: Str, form: WishesForm) -> Bool {
  wishes = db.gifts.row(id)?.wishes else return false
  is_saved_choice(db, id, form.first, wishes.first) and match form.second {
    some(choice) => wishes.second is some(second) and is_saved_choice(db, id, choice, second)
    none => wishes.second is none
  }
}

// A date that the maker leaves alone keeps its moment, so a piece that has opened stays open.
spec fn is_timing_for(when: When, timing: Timing, previous: Timing?, zone: ServerZone) -> Bool {
  match (when, timing) {
    (:not_yet, :not_yet) | (:straight_away, :straight_away) => true
    (:later(date), :later(opening)) => if previous is some(:later(kept)) and kept.date == date {
      opening == kept
    } else {
      opening.date == date and gift.begins_on_its_date(opening, zone)
    }
    else => false
  }
}

// The rules would let a maker's save reach their other pieces.
spec fn are_others_unchanged(before: State, after: State, id: Str) -> Bool {
  every other: Text, reader: Handle {
    if other != id {
      after.gifts.row(other) == before.gifts.row(other)
        and after.messages.row((other, reader)) == before.messages.row((other, reader))
    }
  }
}

spec fn is_given(detail: Str?) -> Bool { detail is some(text) and not text.is_blank() }

spec fn is_saved_choice(db: State, id: Str, choice: Choice, recipient: Recipient) -> Bool {
  recipient.name == choice.name
    and recipient.handle == handle_of(choice)
    and recipient.phone == (if is_given(choice.phone) { choice.phone } else { none })
    and recipient.postal_address
      == (if is_given(choice.postal_address) { choice.postal_address } else { none })
    and access.is_saved_for(db, id, recipient.handle, choice.message)
}

fn wishes_from(
  typed: WishesForm,
  identities: Identities,
  saved: Wishes?,
  timing: Timing,
  free_ids: (Text, Text),
) -> Wishes {
  claim if succeeds {
    same_people(saved, typed, identities) is (first, second)
      and saved?.find(result.first) == first
      and saved?.find(result.second) == second
  }

  check_reachable(typed.first, "first")
  if typed.second is some(second) {
    check_reachable(second, "second")
    check_distinct(typed.first, second)
  }

  (first_was, second_was) = earlier_recipients(saved, typed)
  free_place = max(saved?.first.place else 0, saved?.second?.place else 0) + 1
  first = recipient_for(typed.first, identities.first, first_was, free_place, free_ids.0)
    else fail calls.invalid(who_is_this, field: "first.name")
  choice = typed.second else return Wishes { first, second: none, timing }
  second = recipient_for(choice, identities.second, second_was, free_place + 1, free_ids.1)
    else fail calls.invalid(who_is_this, field: "second.name")
  Wishes { first, second, timing }
}

const who_is_this = "Say whether this is the person you named before, or someone else."

fn check_reachable(choice: Choice, field: Str) {
  details = [choice.phone else "", choice.postal_address else ""]
  if choice.email is none and details.all(it => it.is_blank()) {
    fail calls.invalid("Give an email, a phone number or a postal address.", field: "{field}.email")
  }
}

fn check_distinct(first: Choice, second: Choice) {
  if (first.email is none or second.email is none) and is_same_name(first.name, second.name) {
    fail calls.invalid(
      "Someone with no email is known by their name, so your two choices need different ones.",
      field: "second.name",
    )
  }

  if first.known().handle == second.known().handle {
    fail calls.invalid("Your second choice needs an address of their own.", field: "second.email")
  }
}

// The saved person whom each choice may be.
fn earlier_recipients(saved: Wishes?, typed: WishesForm) -> (Recipient?, Recipient?) {
  claim if typed.second is some(second) {
    if handle_of(second) != handle_of(typed.first) {
      is_match(saved, typed.first, result.0) and is_match(saved, second, result.1)
    }
  } else {
    is_match(saved, typed.first, result.0)
  }

  wishes = saved else return (none, none)
  people = (some(copy wishes.first), copy wishes.second)
  earlier_people(people, it => it.known(), typed.first.known(), typed.second?.known())
}

// Whoever has that handle, in either choice. Failing that, nobody who has another email.
spec fn is_match(saved: Wishes?, choice: Choice, was: Recipient?) -> Bool {
  if saved?.recipient_at(handle_of(choice)) is some(same) { return was == same }
  if was is some(earlier) {
    (was == saved?.first or was == saved?.second)
      and not (earlier.handle.is_email and choice.email is not none)
  }
}

// Returns none if the maker has yet to say who they are.
fn recipient_for(
  choice: Choice,
  identity: Identity?,
  earlier: Recipient?,
  free_place: Int,
  free_id: Str,
) -> Recipient? {
  newcomer = Recipient {
    name: choice.name,
    handle: choice.known().handle,
    place: free_place,
    phone: if choice.phone?.is_blank() == false { choice.phone } else { none },
    postal_address: if choice.postal_address?.is_blank() == false {
      choice.postal_address
    } else {
      none
    },
    given_id: Text(free_id),
  }

  was = earlier else return newcomer
  is_same = not choice.known().is_in_question(was.known()) or (try identity) is :same_person
  predecessors = if is_same { was.predecessors } else { was.predecessors + 1 }
  given_id = if is_same { some(was.id()) } else { newcomer.given_id }
  Recipient { ..newcomer, place: was.place, predecessors, given_id }
}

// A new date in the past is probably a slip in the year, and would offer the piece at once.
fn timing_for(when: When, saved: Timing?, zone: ServerZone, now: Moment) -> Timing {
  match when {
    :not_yet => :not_yet
    :straight_away => :straight_away
    :later(date) => {
      if saved is some(:later(opening)) and opening.date == date { return :later(opening) }
      if date < zone.to_local(now).date {
        fail calls.invalid("That date has passed. Please check the year.", field: "when.later")
      }

      :later(Opening(date, zone))
    }
  }
}

fn put_message(edit db: State, id: Str, choice: Choice) {
  handle = choice.known().handle
  db.messages.put((id, handle), Private(handle.text, choice.message))
}

fn remove_messages(edit db: State, id: Str, wishes: Wishes) {
  db.messages.remove((id, wishes.first.handle))
  if wishes.second is some(second) { db.messages.remove((id, second.handle)) }
}
