// Turns what a maker has typed into wishes to save, matching each choice with whoever was there.
import calls
import server/backend { ServerZone }
import ../share/identity { earlier_people, is_same_name }
import ../share/typed_wishes { Choice, Identities, Identity, When, WishesForm }
import ./gift { Opening, Recipient, Timing, Wishes }
import ./wishes_spec { handle_of, is_match, same_people }

pub fn wishes_from(
  typed: WishesForm,
  identities: Identities,
  saved: Wishes?,
  timing: Timing,
  free_ids: (Text, Text),
) -> Wishes {
  claim if succeeds {
    same_people(saved, typed, identities) is (first, second)
      and saved?.find(result.first) == first
      and saved?.find(result.second) == second
  }

  check_reachable(typed.first, "first")
  if typed.second is some(second) {
    check_reachable(second, "second")
    check_distinct(typed.first, second)
  }

  (first_was, second_was) = earlier_recipients(saved, typed)
  free_place = max(saved?.first.place else 0, saved?.second?.place else 0) + 1
  first = recipient_for(typed.first, identities.first, first_was, free_place, free_ids.0)
    else fail calls.invalid(who_is_this, field: "first.name")
  choice = typed.second else return Wishes { first, second: none, timing }
  second = recipient_for(choice, identities.second, second_was, free_place + 1, free_ids.1)
    else fail calls.invalid(who_is_this, field: "second.name")
  Wishes { first, second, timing }
}

const who_is_this = "Say whether this is the person you named before, or someone else."

fn check_reachable(choice: Choice, field: Str) {
  details = [choice.phone else "", choice.postal_address else ""]
  if choice.email is none and details.all(it => it.is_blank()) {
    fail calls.invalid("Give an email, a phone number or a postal address.", field: "{field}.email")
  }
}

fn check_distinct(first: Choice, second: Choice) {
  if (first.email is none or second.email is none) and is_same_name(first.name, second.name) {
    fail calls.invalid(
      "Someone with no email is known by their name, so your two choices need different ones.",
      field: "second.name",
    )
  }

  if first.known().handle == second.known().handle {
    fail calls.invalid("Your second choice needs an address of their own.", field: "second.email")
  }
}

// The saved person whom each choice may be.
pub fn earlier_recipients(saved: Wishes?, typed: WishesForm) -> (Recipient?, Recipient?) {
  claim if typed.second is some(second) {
    if handle_of(second) != handle_of(typed.first) {
      is_match(saved, typed.first, result.0) and is_match(saved, second, result.1)
    }
  } else {
    is_match(saved, typed.first, result.0)
  }

  wishes = saved else return (none, none)
  people = (some(copy wishes.first), copy wishes.second)
  earlier_people(people, it => it.known(), typed.first.known(), typed.second?.known())
}

// Returns none if the maker has yet to say who they are.
fn recipient_for(
  choice: Choice,
  identity: Identity?,
  earlier: Recipient?,
  free_place: Int,
  free_id: Str,
) -> Recipient? {
  newcomer = Recipient {
    name: choice.name,
    handle: choice.known().handle,
    place: free_place,
    phone: if choice.phone?.is_blank() == false { choice.phone } else { none },
    postal_address: if choice.postal_address?.is_blank() == false {
      choice.postal_address
    } else {
      none
    },
    given_id: Text(free_id),
  }

  was = earlier else return newcomer
  is_same = not choice.known().is_in_question(was.known()) or (try identity) is :same_person
  predecessors = if is_same { was.predecessors } else { was.predecessors + 1 }
  given_id = if is_same { some(was.id()) } else { newcomer.given_id }
  Recipient { ..newcomer, place: was.place, predecessors, given_id }
}

// A new date in the past is probably a slip in the year, and would offer the piece at once.
pub fn timing_for(when: When, saved: Timing?, zone: ServerZone, now: Moment) -> Timing {
  match when {
    :not_yet => :not_yet
    :straight_away => :straight_away
    :later(date) => {
      if saved is some(:later(opening)) and opening.date == date { return :later(opening) }
      if date < zone.to_local(now).date {
        fail calls.invalid("That date has passed. Please check the year.", field: "when.later")
      }

      :later(Opening(date, zone))
    }
  }
}
