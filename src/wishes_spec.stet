// What the claims in wishes.stet and choices.stet say. None of this runs. It repeats some of that
// code on purpose, so that one slip can't change both.
import calls { Seen }
import time
import unicode
import server/backend { ServerZone, User }
import ../share/identity { Handle }
import ../share/standing { Standing }
import ../share/texts { Message }
import ../share/typed_wishes { Choice, Identities, When, WishesForm }
import ./access
import ./choices { earlier_recipients }
import ./gift { Acceptance, Gift, Recipient, Timing, Wishes }
import ./standings { standing_of }
import ./state { State }

// ## When a save is taken

pub spec fn may_change(db: State, user: User, id: Str, seen: Seen<Standing>, now: Moment) -> Bool {
  db.pieces.row(id)?.maker_id == user.id
    and db.gifts.row(id)?.acceptance?.handed_over_at is none
    and seen.value == standing_of(db.gifts.row(id), now)
}

// Each choice can be reached, the two can be told apart, and a new date isn't in the past.
pub spec fn is_sensible(form: WishesForm, previous: Timing?, today: time.Date) -> Bool {
  is_reachable(form.first)
    and (if form.second is some(second) {
      is_reachable(second) and are_distinct(form.first, second)
    })
    and if form.when is :later(date) and date < today {
      previous is some(:later(kept)) and kept.date == date
    }
}

spec fn is_reachable(choice: Choice) -> Bool {
  choice.email is not none or is_given(choice.phone) or is_given(choice.postal_address)
}

spec fn is_given(detail: Str?) -> Bool { detail is some(text) and not text.is_blank() }

spec fn are_distinct(one: Choice, other: Choice) -> Bool {
  if one.email is none or other.email is none {
    unicode.name_key(one.name) != unicode.name_key(other.name)
  } else {
    handle_of(one) != handle_of(other)
  }
}

// ## Who each choice is

pub spec fn handle_of(choice: Choice) -> Handle {
  email = choice.email else return Handle { is_email: false, text: unicode.name_key(choice.name) }
  Handle { is_email: true, text: "{email.local_part}@{email.domain}".lower_ascii() }
}

// Whoever has that handle, in either choice. Failing that, nobody who has another email.
pub spec fn is_match(saved: Wishes?, choice: Choice, was: Recipient?) -> Bool {
  if saved?.recipient_at(handle_of(choice)) is some(same) { return was == same }
  if was is some(earlier) {
    (was == saved?.first or was == saved?.second)
      and not (earlier.handle.is_email and choice.email is not none)
  }
}

// An email is added or removed, or the name differs by more than its capitals and the spaces at its
// ends.
spec fn has_changed(was: Recipient?, choice: Choice) -> Bool {
  was is some(earlier)
    and (earlier.handle.is_email != (choice.email is not none)
      or unicode.name_key(earlier.name) != unicode.name_key(choice.name))
}

pub spec fn are_questions_answered(
  saved: Wishes?,
  form: WishesForm,
  identities: Identities,
) -> Bool {
  (first_was, second_was) = earlier_recipients(saved, form)
  not (has_changed(first_was, form.first) and identities.first is none)
    and not (form.second is some(second)
      and has_changed(second_was, second)
      and identities.second is none)
}

// The saved person who each choice is, as the maker has said or by having changed nothing.
pub spec fn same_people(
  saved: Wishes?,
  form: WishesForm,
  identities: Identities,
) -> (Recipient?, Recipient?) {
  (first, second) = earlier_recipients(saved, form)
  is_first_replaced = has_changed(first, form.first) and identities.first == :someone_else
  is_second_replaced = form.second is some(choice)
    and has_changed(second, choice)
    and identities.second == :someone_else
  (if is_first_replaced { none } else { first }, if is_second_replaced { none } else { second })
}

// ## What a save leaves

pub spec fn are_choices_saved(db: State, id: Str, form: WishesForm) -> Bool {
  wishes = db.gifts.row(id)?.wishes else return false
  is_saved_choice(db, id, form.first, wishes.first) and match form.second {
    some(choice) => wishes.second is some(second) and is_saved_choice(db, id, choice, second)
    none => wishes.second is none
  }
}

spec fn is_saved_choice(db: State, id: Str, choice: Choice, recipient: Recipient) -> Bool {
  recipient.name == choice.name
    and recipient.handle == handle_of(choice)
    and recipient.phone == (if is_given(choice.phone) { choice.phone } else { none })
    and recipient.postal_address
      == (if is_given(choice.postal_address) { choice.postal_address } else { none })
    and access.is_saved_for(db, id, recipient.handle, choice.message)
}

// A date that the maker leaves alone keeps its moment, so a piece that has opened stays open.
pub spec fn is_timing_for(when: When, timing: Timing, previous: Timing?, zone: ServerZone) -> Bool {
  match (when, timing) {
    (:not_yet, :not_yet) | (:straight_away, :straight_away) => true
    (:later(date), :later(opening)) => if previous is some(:later(kept)) and kept.date == date {
      opening == kept
    } else {
      opening.date == date and gift.begins_on_its_date(opening, zone)
    }
    else => false
  }
}

// The same person keeps their decline, and also their acceptance and booking if the piece is still
// theirs to answer. They're told afresh only if they gain or lose an email. Anyone else starts
// untold and with no answer, unless they declined and were dropped in an earlier save.
pub spec fn answer_follows_person(
  before: Gift,
  after: Gift,
  was: Recipient?,
  choice: Choice,
  now: Moment,
) -> Bool {
  handle = handle_of(choice)
  is_their_turn = after.offered_to(now)?.handle == handle
  if was is some(earlier) {
    after.declined_by.has(handle) == before.declined_by.has(earlier.handle)
      and if is_their_turn and before.offered_to(now)?.handle == earlier.handle {
        after.acceptance == before.acceptance.map(given => Acceptance { ..given, by: handle })
          and after.notice
            == (if handle.is_email == earlier.handle.is_email { before.notice } else { :unsent })
      }
  } else {
    after.declined_by.has(handle)
        == (before.declined_by.has(handle) and not before.wishes.names(handle))
      and after.acceptance?.by != handle
      and if is_their_turn { after.notice is :unsent }
  }
}

// The same words to the same person keep their mark and tick. Any others get a new mark, unticked.
pub spec fn has_own_envelope(
  before: State,
  user: User,
  id: Str,
  same: Recipient?,
  recipient: Recipient,
  message: Message,
  now: Moment,
) -> Bool {
  saved = before.gifts.row(id)?.wishes
  if message.is_blank() { return recipient.envelope is none }
  if same is some(was)
      and was.envelope is not none
      and access.message(before, user, id, was.handle, now) == message {
    return recipient.envelope == was.envelope
  }

  recipient.envelope is some(envelope)
    and not envelope.is_sealed
    and envelope.mark != saved?.first.envelope?.mark
    and envelope.mark != saved?.second?.envelope?.mark
}

// The rules would let a maker's save reach their other pieces.
pub spec fn are_others_unchanged(before: State, after: State, id: Str) -> Bool {
  every other: Text, reader: Handle {
    if other != id {
      after.gifts.row(other) == before.gifts.row(other)
        and after.messages.row((other, reader)) == before.messages.row((other, reader))
    }
  }
}
