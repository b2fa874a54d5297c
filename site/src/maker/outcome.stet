// Tells a maker what their wishes will do before they save them, so that a slip in an address or a
// year is noticed in time.
import locale
import ../../../share/typed_wishes { Choice, Identities, When, WishesForm }
import ../../../src/wishes { PieceWithWishes }
import ./typed_choice { match_with_saved, Typed }

pub view Outcome(typed: WishesForm, identities: Identities, shown: PieceWithWishes) {
  live people = people_in(typed, identities, shown)
  live line = @people.filter(it => not it.typed.has_declined(shown))
  live is_offered_now = has_come(typed.when, shown)

  <div class="outcome" role="status">
    <h2>"What will happen"</h2>
    if @people.first_where(it => it.typed.identity() is none) is some(unknown) {
      <p>"That depends on who {unknown.choice.name} is. Please say, above."</p>
    } else if shown.piece.standing is :accepted(by)
        and @is_offered_now
        and @line.first() is some(next)
        and next.typed.earlier?.known() == by.known()
        and next.typed.identity() == :same_person {
      <p>"{by.name} has accepted it, and it stays theirs."</p>
    } else {
      if shown.piece.standing is :accepted(by) {
        <p class="danger">
          "{by.name} has already accepted it. Saving this takes it back from them."
        </p>
      }
      <p>{describe(@line.map(it => it.choice), typed.when, shown)}</p>
    }
  </div>
}

data Named { choice: Choice, typed: Typed }

fn people_in(wishes: WishesForm, identities: Identities, shown: PieceWithWishes) -> List<Named> {
  (first, second) =
    match_with_saved(shown.wishes, wishes.first.known(), wishes.second?.known(), identities)
  var people: List<Named> = [Named { choice: wishes.first, typed: first }]
  if (wishes.second, second) is (some(choice), some(typed)) { people.push(Named { choice, typed }) }

  people
}

fn with_details(choice: Choice) -> Text {
  if choice.email is some(email) { return "{choice.name}, at {email}" }
  details = [choice.phone else "", choice.postal_address else ""]
  detail = details.first_where(it => not it.is_blank())
    else return "{choice.name}, once you've said how to reach them"
  "{choice.name}, whom an art therapist will contact at {detail}"
}

fn has_come(when: When, shown: PieceWithWishes) -> Bool {
  if when == shown.wishes?.when { return shown.is_open }
  when is :straight_away or (when is :later(date) and date <= shown.today)
}

fn describe(line: [Choice], when: When, shown: PieceWithWishes) -> Text {
  next = line.first() else return "Everyone here has declined, so it stays in the art room."
  if when is :not_yet { return "It stays in the art room, and nobody is told." }

  opening = if when is :later(date) and not has_come(when, shown) {
    "On {locale.date(date, :long)} ({locale.relative_date(date, shown.today)}), it will be"
  } else {
    "From now, it's"
  }

  fallback = match line.get(1) {
    some(second) => "it goes to {with_details(second)}"
    none => "it stays in the art room"
  }

  "{opening} offered to {with_details(next)}. If they decline, {fallback}."
}
