// Whom a piece is for, and how far it has got. These are plain functions of a gift and the time, so
// nothing has to happen at midnight for a piece to be offered, and their claims cover every case.
import codec
import sha256
import time
import zone { Zone }
import server/store
import ../share/identity { Handle, is_same_name, Known }
import ../share/texts { Paragraph, Phone, PostalAddress, UserName }
import ./state { CollectionTime }

// A message on paper. Its `mark` is for the outside, and stands for just these words to this
// person.
pub data Envelope { mark: Text, is_sealed: Bool = false }

// share/identity.stet says what `place`, `predecessors` and `given_id` are each for.
pub data Recipient {
  name: UserName,
  handle: Handle,
  place: Int = 0,
  predecessors: Int = 0,
  phone: Phone? = none,
  postal_address: PostalAddress? = none,
  envelope: Envelope? = none,
  given_id: Text? = none,
}

pub Recipient is store.Row { handle as "address" }

pub fn Recipient.known(self) -> Known { Known { name: @name, handle: @handle } }

// Stands for this person while they're named, whatever their details, and says nothing of which
// choice they are. Someone who was named before there were ids gets one from their handle.
pub fn Recipient.id(self) -> Text {
  @given_id else codec.hex(sha256.sha256("{@handle.is_email} {@handle.text}"))
}

// Whether the maker has let a therapist contact them, and take their answer.
pub fn Recipient.has_go_between(self) -> Bool { @phone is not none or @postal_address is not none }

// For wishes just before and after one change. Someone can gain an email or lose it, but two
// addresses are always two people.
pub fn Recipient.is_same_person(self, other: Recipient?) -> Bool {
  other is some(it)
    and (@place, @predecessors) == (it.place, it.predecessors)
    and (@handle == it.handle or not (@handle.is_email and it.handle.is_email))
}

// `starts` is the moment at which `date` begins in the art room. Until then it follows the zone.
pub data Opening { date: time.Date, starts: Moment }

pub fn Opening.new(date: time.Date, art_room: Zone) -> Opening {
  claim result.date == date and begins_on_its_date(result, art_room)

  Opening { date, starts: art_room.start_of_day(date) }
}

// It starts at the first moment at which the art room's calendar has got to its date. Stet's time
// zones promise nothing of their first year or their last.
pub spec fn begins_on_its_date(opening: Opening, art_room: Zone) -> Bool {
  if 0 < opening.date.year < 9999 {
    not art_room.to_local(opening.starts).date.is_before(opening.date) and every earlier: Moment {
      if earlier < opening.starts { art_room.to_local(earlier).date.is_before(opening.date) }
    }
  }
}

pub type Timing = not_yet | straight_away | later(Opening)

// What the maker has asked for. The messages are kept apart, in a private table.
pub data Wishes { first: Recipient, second: Recipient?, timing: Timing }
  where second?.handle != first.handle and second?.place != first.place

pub Wishes is store.Row {
  version = 2
  fn upgrade(take old: WishesV1) -> Wishes {
    second = old.second.map(it => Recipient { ..it, place: 1 })
    Wishes { first: Recipient { ..old.first, place: 0 }, second, timing: old.timing }
  }
}

// As they were saved before recipients had places.
data WishesV1 { first: Recipient, second: Recipient?, timing: Timing }
  where second?.handle != first.handle

pub WishesV1 is store.Row

pub fn Wishes.recipients(self) -> List<Recipient> {
  if @second is some(second) { [@first, second] } else { [@first] }
}

pub fn Wishes.names(self, handle: Handle) -> Bool {
  handle == @first.handle or handle == @second?.handle
}

pub fn Wishes.recipient_at(self, handle: Handle) -> Recipient? {
  if handle == @first.handle { return @first }
  if handle == @second?.handle { @second } else { none }
}

// That person as these wishes have them, if they're still named.
pub fn Wishes.find(self, person: Recipient?) -> Recipient? {
  if @first.is_same_person(person) { return @first }
  if @second?.is_same_person(person) == true { @second } else { none }
}

// The handle under which a decline stands, once these wishes follow the earlier ones. It goes with
// the person who gave it, and outlasts their being dropped. It ends if someone else takes their
// handle, or the place of someone with no email.
pub fn Wishes.handle_after(self, earlier: Wishes, handle: Handle) -> Handle? {
  was = earlier.recipient_at(handle)
  if @find(was) is some(same) { return same.handle }
  is_taken =
    @recipient_at(handle) is some(other) and (was is not none or earlier.find(other) is not none)
  is_replaced = was is some(it)
    and not handle.is_email
    and (it.place == @first.place or it.place == @second?.place)
  if is_taken or is_replaced { none } else { handle }
}

// How a recipient will collect a piece. `note` is for the therapist.
pub data Collection { time_id: Text? = none, note: Paragraph = "" }

// The therapist who took an answer for someone, and when.
pub data Recording { therapist_id: Text, at: Moment }

// `untold_cancellation` is a canceled time that a therapist has yet to tell them of.
pub data Acceptance {
  by: Handle,
  collection: Collection,
  handed_over_at: Moment? = none,
  recording: Recording? = none,
  untold_cancellation: CollectionTime? = none,
}

pub fn Acceptance.with_collection(self, collection: Collection) -> Acceptance {
  untold_cancellation = if collection.time_id is none { @untold_cancellation } else { none }
  Acceptance { ..self, collection, untold_cancellation }
}

// It has their name, since a decline stands even once they're no longer named.
pub data RecordedDecline { by: Handle, name: UserName, recording: Recording }

pub type Delivery = unsent | sending | sent(at: Moment) | failed

// `notice` is about the email to the person whose turn it is, or a therapist's contacting them.
pub data Gift {
  wishes: Wishes,
  declined_by: List<Handle> = [],
  acceptance: Acceptance? = none,
  notice: Delivery = :unsent,
  recorded_declines: List<RecordedDecline> = [],
}
  // A piece is only ever held for the person whose turn it is.
  where acceptance is none or acceptance?.by == whose_turn(wishes, declined_by)?.handle

fn whose_turn(wishes: Wishes, declined_by: [Handle]) -> Recipient? {
  if not declined_by.has(wishes.first.handle) { return wishes.first }
  second = try wishes.second
  if declined_by.has(second.handle) { none } else { second }
}

// Returns none once everyone has declined.
pub fn Gift.next_in_line(self) -> Recipient? { whose_turn(@wishes, @declined_by) }

// Returns none while the maker is still deciding.
pub fn Timing.opens_at(self) -> Moment? {
  match self {
    :not_yet => none
    :straight_away => Moment.epoch()
    :later(opening) => opening.starts
  }
}

pub fn Timing.has_come(self, now: Moment) -> Bool {
  claim result == is_due(self, now)

  match self {
    :not_yet => false
    :straight_away => true
    :later(opening) => opening.starts <= now
  }
}

// The claims use this, so that they don't share a slip with `has_come`.
pub spec fn is_due(timing: Timing, now: Moment) -> Bool {
  timing is :straight_away or (timing is :later(opening) and not (now < opening.starts))
}

// The one person who may have the piece now, if there is one.
pub fn Gift.offered_to(self, now: Moment) -> Recipient? {
  spec is_open = is_due(@wishes.timing, now)
  spec first_declined = @declined_by.has(@wishes.first.handle)
  claim if not is_open { result is none }
  claim if is_open and not first_declined { result == @wishes.first }
  claim if is_open and first_declined and @wishes.second is some(second) {
    if @declined_by.has(second.handle) { result is none } else { result == second }
  }

  claim if first_declined and @wishes.second is none { result is none }

  // Nobody is asked again for something that they've turned down.
  claim if result is some(recipient) { not @declined_by.has(recipient.handle) }

  if @wishes.timing.has_come(now) { @next_in_line() } else { none }
}

// Whether this person may see the piece. Their own decline doesn't hide it, for the sake of their
// message, but a new first choice ahead of them does.
pub fn Gift.has_reached(self, handle: Handle, now: Moment) -> Bool {
  claim result == may_see(self, handle, now)

  // Nobody is offered a piece that they can't see.
  claim if @offered_to(now)?.handle == handle { result }

  if not @wishes.timing.has_come(now) { return false }
  handle == @wishes.first.handle
    or (handle == @wishes.second?.handle and @next_in_line()?.handle != @wishes.first.handle)
}

// The brief's rule: nothing before the date, and the second choice only after the first declines.
pub spec fn may_see(gift: Gift, handle: Handle, now: Moment) -> Bool {
  wishes = gift.wishes
  is_due(wishes.timing, now)
    and (wishes.first.handle == handle
      or (wishes.second?.handle == handle and gift.declined_by.has(wishes.first.handle)))
}

pub fn Gift.is_handed_over(self) -> Bool { @acceptance?.handed_over_at is not none }

// When the person whose turn it is should be emailed, if they still need to be.
pub fn Gift.time_to_tell(self) -> Moment? {
  // The email is due from the moment that the piece is offered to someone who has one, and no
  // sooner.
  claim every now: Moment {
    if now >= Moment.epoch() and @notice is :unsent and @acceptance is none {
      (result is some(due) and due <= now) == (@offered_to(now)?.handle.is_email == true)
    }
  }

  is_needed =
    @notice is :unsent and @acceptance is none and @next_in_line()?.handle.is_email == true
  if is_needed { @wishes.timing.opens_at() } else { none }
}

// ## Changes

// The gift after its maker has changed their wishes.
pub fn Gift.with_wishes(self, wishes: Wishes, now: Moment) -> Gift {
  claim result.wishes == wishes

  claim every named in [some(wishes.first), wishes.second] {
    if named is some(recipient) { has_own_answer(self, result, recipient, now) }
  }

  // Nobody's decline is forgotten just because they're dropped, and nobody is given one.
  claim every handle: Handle {
    if not wishes.names(handle) and wishes.find(@wishes.recipient_at(handle)) is none {
      is_replaced = not handle.is_email
        and @wishes.recipient_at(handle) is some(was)
        and (was.place == wishes.first.place or was.place == wishes.second?.place)
      result.declined_by.has(handle) == (@declined_by.has(handle) and not is_replaced)
    }
  }

  claim if result.offered_to(now) is none { result.acceptance is none }

  changed = Gift {
    wishes,
    declined_by: @declines_under(wishes),
    recorded_declines: @recorded_declines_under(wishes),
  }

  (some(from), some(to)) = (@next_in_line(), changed.offered_to(now)) else return changed
  if not to.is_same_person(from) { return changed }
  Gift {
    ..changed,
    acceptance: @acceptance.map(given => Acceptance { ..given, by: to.handle }),
    notice: if to.handle.is_email == from.handle.is_email { @notice } else { :unsent },
  }
}

// The same person keeps their decline, and also their acceptance if the piece is still offered to
// them. Anyone else has no answer, unless they declined and were dropped before.
spec fn has_own_answer(before: Gift, after: Gift, recipient: Recipient, now: Moment) -> Bool {
  handle = recipient.handle
  is_their_turn = after.offered_to(now)?.handle == handle
  if before.wishes.find(recipient) is some(was) {
    after.declined_by.has(handle) == before.declined_by.has(was.handle)
      and if is_their_turn and before.acceptance is some(given) and given.by == was.handle {
        after.acceptance == Acceptance { ..given, by: handle }
      } else {
        after.acceptance?.by != handle
      }
  } else {
    after.declined_by.has(handle)
        == (before.declined_by.has(handle) and not before.wishes.names(handle))
      and after.acceptance?.by != handle
  }
}

pub fn Gift.declines_under(self, wishes: Wishes) -> List<Handle> {
  @declined_by.filter_map(handle => wishes.handle_after(@wishes, handle))
}

pub fn Gift.recorded_declines_under(self, wishes: Wishes) -> List<RecordedDecline> {
  @recorded_declines.filter_map(decline => {
    by = try wishes.handle_after(@wishes, decline.by)

    // A dropped address may have been given to someone else, whose name a therapist mustn't see.
    was = @wishes.recipient_at(decline.by)
    renamed = if is_same_name(was?.name else "", decline.name) { wishes.find(was) } else { none }
    some(RecordedDecline { ..decline, by, name: renamed?.name else decline.name })
  })
}

// The gift once the art room's time zone is `art_room`.
pub fn Gift.in_zone(self, art_room: Zone, now: Moment) -> Gift {
  claim follows_zone(self, result, art_room, now)

  :later(opening) = @wishes.timing else return self
  if opening.starts <= now { return self }
  Gift { ..self, wishes: Wishes { ..@wishes, timing: :later(Opening(opening.date, art_room)) } }
}

// A date that's still to come begins at midnight in that zone. Nothing else changes, so a piece
// that has opened stays open.
spec fn follows_zone(before: Gift, after: Gift, art_room: Zone, now: Moment) -> Bool {
  if before.wishes.timing is :later(chosen) and not is_due(before.wishes.timing, now) {
    after.wishes.timing is :later(moved)
      and moved.date == chosen.date
      and begins_on_its_date(moved, art_room)
      and after == Gift { ..before, wishes: Wishes { ..before.wishes, timing: :later(moved) } }
  } else {
    after == before
  }
}

// The gift after its collection time is canceled. Anyone who has an email is told by that.
pub fn Gift.with_canceled(self, when: CollectionTime) -> Gift {
  given = @acceptance else return self
  if given.by.is_email { return self }
  Gift { ..self, acceptance: Acceptance { ..given, untold_cancellation: when } }
}

// The gift after a therapist has told them of that.
pub fn Gift.with_cancellation_told(self) -> Gift {
  Gift { ..self, acceptance: @acceptance.map(it => Acceptance { ..it, untold_cancellation: none }) }
}

// The gift after the person whose turn it is has accepted it.
pub fn Gift.accepted(self, by: Handle, recording: Recording?) -> Gift {
  require @next_in_line()?.handle == by

  Gift { ..self, acceptance: Acceptance { by, collection: Collection {}, recording } }
}

// The gift after the person whose turn it is has declined it.
pub fn Gift.declined(self, handle: Handle) -> Gift {
  require @next_in_line()?.handle == handle

  // The piece passes from the first choice to the second, and never back.
  claim result.wishes == @wishes and result.acceptance is none
  claim result.next_in_line() is none or result.next_in_line() == @wishes.second
  claim result.next_in_line()?.handle != handle

  Gift { ..self, declined_by: @declined_by + [handle], acceptance: none, notice: :unsent }
}

// The same, where a therapist took their answer.
pub fn Gift.declined_for(self, recipient: Recipient, recording: Recording) -> Gift {
  require @next_in_line() == recipient

  decline = RecordedDecline { by: recipient.handle, name: recipient.name, recording }
  Gift { ..@declined(recipient.handle), recorded_declines: @recorded_declines + [decline] }
}
