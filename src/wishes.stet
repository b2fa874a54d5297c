// A maker's own pieces, and their wishes for each.
import calls { Edit, Seen }
import email { Email }
import time
import unicode
import server/backend { Now, ServerZone, Tx, User }
import server/private_rows { Private }
import ../share/names { is_same_name }
import ../share/picture { Picture }
import ../share/standing { Standing }
import ./access
import ./gift { address_of, Gift, Handle, Opening, Recipient, Timing, Wishes }
import ./notices
import ./standings { standing_of }
import ./state { Details, Piece, State }

pub type Message = state.Message
pub type Phone = state.Phone
pub type PostalAddress = state.PostalAddress
pub type UserName = state.UserName

pub data Choice {
  name: UserName,
  email: Email,
  phone: Phone? = none,
  postal_address: PostalAddress? = none,
  message: Message,
}

pub type When = not_yet | straight_away | later(date: time.Date)
pub data WishesForm { first: Choice, second: Choice?, when: When }

// What the maker says of a new name beside an address that their saved wishes have. It counts only
// for a choice that has one.
pub type Identity = same_person | someone_else
pub data Identities { first: Identity? = none, second: Identity? = none }

pub data OwnPiece { key id: Text, details: Details, picture: Picture, standing: Standing }

// `declined_by` has email addresses. A piece can be open a little before its date, if it opened
// before the time zone was corrected.
pub data PieceWithWishes {
  piece: OwnPiece,
  wishes: WishesForm?,
  declined_by: List<Text>,
  today: time.Date,
  is_open: Bool,
}

// The newest come first.
export query mine(user: User, db: State, now: Now) -> List<OwnPiece> {
  newest_first = access.own_pieces(db, user).sorted_by(((_, piece)) => -piece.number)
  newest_first.map(((id, piece)) => shown(db, user, id, piece, now))
}

export query one(user: User, db: State, now: Now, zone: ServerZone, id: Text) -> PieceWithWishes {
  piece = access.own_piece(db, user, id)
  saved = access.own_gift(db, user, id)
  PieceWithWishes {
    piece: shown(db, user, id, piece, now),
    wishes: saved_form(db, user, id, now),
    declined_by: saved.map(gift => gift.declined_by.map(handle => Text(handle.text))) else [],
    today: zone.to_local(now).date,
    is_open: saved?.wishes.timing.has_come(now) == true,
  }
}

// It takes the standing that the maker saw, since a change may take the piece from someone who has
// accepted it meanwhile.
export mutation save(
  user: User,
  edit db: State,
  edit tx: Tx,
  now: Now,
  zone: ServerZone,
  id: Text,
  seen: Seen<Standing>,
  identities: Identities,
  change: Edit<WishesForm?>,
) -> WishesForm? {
  // The rules would all hold if every save were refused.
  claim succeeds
    == (may_change(old db, user, id, seen, now)
      and change.over(saved_form(old db, user, id, now)) returns typed
      and typed is some(form)
      and is_sensible(form, (old db).gifts.row(id)?.wishes.timing, zone.to_local(now).date)
      and are_new_names_explained((old db).gifts.row(id), form, identities))

  // What was typed is saved, with each message under the person it was written to, and the piece
  // set to open when the chosen date begins.
  claim if succeeds {
    change.over(saved_form(old db, user, id, now)) is some(form)
      and are_choices_saved(db, id, form)
      and db.gifts.row(id) is some(gift)
      and is_timing_for(form.when, gift.wishes.timing, (old db).gifts.row(id)?.wishes.timing, zone)
  }

  // An answer counts only for the person who gave it, however their name is spelled.
  claim if succeeds and (old db).gifts.row(id) is some(before) {
    change.over(saved_form(old db, user, id, now)) is some(form)
      and db.gifts.row(id) is some(after)
      and has_own_answer(before, after, form.first, identities.first, now)
      and if form.second is some(second) {
        has_own_answer(before, after, second, identities.second, now)
      }
  }

  claim are_others_unchanged(old db, db, id)

  saved = gift_to_change(db, user, id, seen, now)
  typed =
    change.over(saved_form(db, user, id, now)) else fail calls.invalid("Say who this piece is for.")
  timing = timing_for(typed.when, saved?.wishes.timing, zone, now)
  wishes = wishes_from(typed, identities, saved?.wishes, timing)

  if saved is some(gift) { remove_messages(edit db, id, gift.wishes) }
  db.gifts.put(id, saved?.with_wishes(wishes, now) else Gift { wishes })
  put_message(edit db, id, typed.first)
  if typed.second is some(second) { put_message(edit db, id, second) }
  tell_if_taken_back(db, edit tx, id, saved)
  saved_form(db, user, id, now)
}

// Forgets the recipients, their messages and their answers. It takes the wishes that the maker saw,
// since a new message leaves the standing as it was.
export mutation clear(
  user: User,
  edit db: State,
  edit tx: Tx,
  now: Now,
  id: Text,
  seen: Seen<Standing>,
  seen_wishes: Seen<WishesForm?>,
) {
  claim succeeds
    == (may_change(old db, user, id, seen, now)
      and seen_wishes.value == saved_form(old db, user, id, now))
  claim if succeeds { db.gifts.row(id) is none }
  claim are_others_unchanged(old db, db, id)

  saved = gift_to_change(db, user, id, seen, now)
  seen_wishes.check_unchanged(saved_form(db, user, id, now))
  gift = saved else return
  remove_messages(edit db, id, gift.wishes)
  db.gifts.remove(id)
  tell_if_taken_back(db, edit tx, id, gift)
}

// Otherwise someone could travel to the art room for nothing.
fn tell_if_taken_back(db: State, edit tx: Tx, id: Str, before: Gift?) {
  if before?.acceptance is not none and db.gifts.get(id)?.acceptance is none {
    recipient = before?.next_in_line() else panic("it was their turn when they accepted")
    notices.queue(edit tx, :taken_back, id, recipient)
  }
}

fn gift_to_change(db: State, user: User, id: Str, seen: Seen<Standing>, now: Moment) -> Gift? {
  saved = access.own_gift(db, user, id)
  if saved?.is_handed_over() == true {
    fail calls.invalid("This piece has been handed over, so your wishes can't be changed now.")
  }

  seen.check_unchanged(standing_of(saved, now))
  saved
}

// ## From the saved rows to the page

fn shown(db: State, user: User, id: Str, piece: Piece, now: Moment) -> OwnPiece {
  standing = standing_of(access.own_gift(db, user, id), now)
  OwnPiece { id, details: piece.details, picture: piece.picture(id), standing }
}

fn saved_form(db: State, user: User, id: Str, now: Moment) -> WishesForm? {
  wishes = try access.own_gift(db, user, id)?.wishes
  WishesForm {
    first: saved_choice(db, user, id, wishes.first, now),
    second: wishes.second.map(second => saved_choice(db, user, id, second, now)),
    when: match wishes.timing {
      :not_yet => :not_yet
      :straight_away => :straight_away
      :later(opening) => :later(opening.date)
    },
  }
}

fn saved_choice(db: State, user: User, id: Str, recipient: Recipient, now: Moment) -> Choice {
  Choice {
    name: recipient.name,
    email: Email.read(recipient.handle.text) else panic("it was an Email when it was saved"),
    phone: recipient.phone,
    postal_address: recipient.postal_address,
    message: access.message(db, user, id, recipient.handle, now) else "",
  }
}

// ## From the page to the saved rows

spec fn may_change(db: State, user: User, id: Str, seen: Seen<Standing>, now: Moment) -> Bool {
  db.pieces.row(id)?.maker_id == user.id
    and db.gifts.row(id)?.acceptance?.handed_over_at is none
    and seen.value == standing_of(db.gifts.row(id), now)
}

// The two choices differ, and a new date isn't in the past.
spec fn is_sensible(form: WishesForm, previous: Timing?, today: time.Date) -> Bool {
  not (form.second is some(second) and handle_of(second) == handle_of(form.first))
    and if form.when is :later(date) and date < today {
      previous is some(:later(kept)) and kept.date == date
    }
}

spec fn handle_of(choice: Choice) -> Handle {
  text = "{choice.email.local_part}@{choice.email.domain}".lower_ascii()
  Handle { is_email: true, text }
}

// Either of the saved choices has this address, under a name that differs by more than its capitals
// and the spaces at its ends.
spec fn has_new_name(saved: Gift?, choice: Choice) -> Bool {
  any was in [saved?.wishes.first, saved?.wishes.second] {
    was is some(recipient)
      and recipient.handle == handle_of(choice)
      and unicode.name_key(recipient.name) != unicode.name_key(choice.name)
  }
}

spec fn are_new_names_explained(saved: Gift?, form: WishesForm, identities: Identities) -> Bool {
  not (has_new_name(saved, form.first) and identities.first is none)
    and not (form.second is some(second)
      and has_new_name(saved, second)
      and identities.second is none)
}

// Someone else starts with no answer and no email. Anyone else keeps their decline, and also their
// acceptance, booking and email if the piece is still theirs to answer.
spec fn has_own_answer(
  before: Gift,
  after: Gift,
  choice: Choice,
  identity: Identity?,
  now: Moment,
) -> Bool {
  handle = handle_of(choice)
  is_their_turn = after.offered_to(now)?.handle == handle
  if has_new_name(before, choice) and identity == :someone_else {
    not after.declined_by.has(handle)
      and after.acceptance?.by != handle
      and if is_their_turn { after.notice is :unsent }
  } else {
    after.declined_by.has(handle) == before.declined_by.has(handle)
      and if is_their_turn and before.offered_to(now)?.handle == handle {
        after.acceptance == before.acceptance and after.notice == before.notice
      }
  }
}

spec fn are_choices_saved(db: State, id: Str, form: WishesForm) -> Bool {
  wishes = db.gifts.row(id)?.wishes else return false
  is_saved_choice(db, id, form.first, wishes.first) and match form.second {
    some(choice) => wishes.second is some(second) and is_saved_choice(db, id, choice, second)
    none => wishes.second is none
  }
}

// A date that the maker leaves alone keeps its moment, so a piece that has opened stays open.
spec fn is_timing_for(when: When, timing: Timing, previous: Timing?, zone: ServerZone) -> Bool {
  match (when, timing) {
    (:not_yet, :not_yet) | (:straight_away, :straight_away) => true
    (:later(date), :later(opening)) => if previous is some(:later(kept)) and kept.date == date {
      opening == kept
    } else {
      opening.date == date and gift.begins_on_its_date(opening, zone)
    }
    else => false
  }
}

// The rules would let a maker's save reach their other pieces.
spec fn are_others_unchanged(before: State, after: State, id: Str) -> Bool {
  every other: Text, reader: Handle {
    if other != id {
      after.gifts.row(other) == before.gifts.row(other)
        and after.messages.row((other, reader)) == before.messages.row((other, reader))
    }
  }
}

spec fn is_given(detail: Str?) -> Bool { detail is some(text) and not text.is_blank() }

spec fn is_saved_choice(db: State, id: Str, choice: Choice, recipient: Recipient) -> Bool {
  recipient.name == choice.name
    and recipient.handle == handle_of(choice)
    and recipient.phone == (if is_given(choice.phone) { choice.phone } else { none })
    and recipient.postal_address
      == (if is_given(choice.postal_address) { choice.postal_address } else { none })
    and access.is_saved_for(db, id, recipient.handle, choice.message)
}

fn wishes_from(
  typed: WishesForm,
  identities: Identities,
  saved: Wishes?,
  timing: Timing,
) -> Wishes {
  if typed.second.map(handle_in) == handle_in(typed.first) {
    fail calls.invalid("Your second choice needs an address of their own.", field: "second.email")
  }

  free_place = max(saved?.first.place else 0, saved?.second?.place else 0) + 1
  first = recipient_for(typed.first, identities.first, saved, free_place)
    else fail calls.invalid(who_is_this, field: "first.name")
  choice = typed.second else return Wishes { first, second: none, timing }
  second = recipient_for(choice, identities.second, saved, free_place + 1)
    else fail calls.invalid(who_is_this, field: "second.name")
  Wishes { first, second, timing }
}

const who_is_this =
  "This address had another name. Say whether it's the same person or someone else."

fn handle_in(choice: Choice) -> Handle { address_of("{choice.email}").handle() }

// Returns none if the maker has yet to say who a new name is.
fn recipient_for(
  choice: Choice,
  identity: Identity?,
  saved: Wishes?,
  free_place: Int,
) -> Recipient? {
  newcomer = Recipient {
    name: choice.name,
    handle: handle_in(choice),
    place: free_place,
    phone: if choice.phone?.is_blank() == false { choice.phone } else { none },
    postal_address: if choice.postal_address?.is_blank() == false { choice.postal_address } else { none },
  }

  was = saved?.recipient_at(newcomer.handle) else return newcomer
  is_same = is_same_name(was.name, choice.name) or (try identity) is :same_person
  predecessors = if is_same { was.predecessors } else { was.predecessors + 1 }
  Recipient { ..newcomer, place: was.place, predecessors }
}

// A new date in the past is probably a slip in the year, and would offer the piece at once.
fn timing_for(when: When, saved: Timing?, zone: ServerZone, now: Moment) -> Timing {
  match when {
    :not_yet => :not_yet
    :straight_away => :straight_away
    :later(date) => {
      if saved is some(:later(opening)) and opening.date == date { return :later(opening) }
      if date < zone.to_local(now).date {
        fail calls.invalid("That date has passed. Please check the year.", field: "when.later")
      }

      :later(Opening(date, zone))
    }
  }
}

fn put_message(edit db: State, id: Str, choice: Choice) {
  handle = handle_in(choice)
  db.messages.put((id, handle), Private(handle.text, choice.message))
}

fn remove_messages(edit db: State, id: Str, wishes: Wishes) {
  db.messages.remove((id, wishes.first.handle))
  if wishes.second is some(second) { db.messages.remove((id, second.handle)) }
}
