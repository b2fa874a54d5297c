// Tells a maker what their wishes will do before they save them, so that a slip in an address or a
// year is noticed in time.
import locale
import ../../../src/wishes { Choice, Identities, Identity, PieceWithWishes, When, WishesForm }
import ./new_name { earlier_name }

pub view Outcome(typed: WishesForm, identities: Identities, shown: PieceWithWishes) {
  live people = people_in(typed, identities, shown)
  live line = @people.filter(
    it => it.identity == :someone_else or not shown.declined_by.has(address_in(it.choice))
  )
  live is_offered_now = has_come(typed.when, shown)

  <div class="outcome" role="status">
    <h2>"What will happen"</h2>
    if @people.first_where(it => it.identity is none) is some(unknown) {
      <p>"That depends on who {unknown.choice.name} is. Please say, above."</p>
    } else if shown.piece.standing is :accepted(by)
        and @is_offered_now
        and @line.first() is some(next)
        and address_in(next.choice) == by.email
        and next.identity == :same_person {
      <p>"{by.name} has accepted it, and it stays theirs."</p>
    } else {
      if shown.piece.standing is :accepted(by) {
        <p class="danger">
          "{by.name} has already accepted it. Saving this takes it back from them."
        </p>
      }
      <p>{describe(@line.map(it => it.choice), typed.when, shown)}</p>
    }
  </div>
}

fn address_in(choice: Choice) -> Text { "{choice.email}".lower_ascii() }

// `identity` is none until the maker has said who a new name is.
data Named { choice: Choice, identity: Identity? }

fn people_in(typed: WishesForm, identities: Identities, shown: PieceWithWishes) -> List<Named> {
  var people: List<Named> = [named(typed.first, identities.first, shown)]
  if typed.second is some(second) { people.push(named(second, identities.second, shown)) }
  people
}

fn named(choice: Choice, answer: Identity?, shown: PieceWithWishes) -> Named {
  is_new_name = earlier_name(shown.wishes, address_in(choice), choice.name) is not none
  Named { choice, identity: if is_new_name { answer } else { :same_person } }
}

fn has_come(when: When, shown: PieceWithWishes) -> Bool {
  if when == shown.wishes?.when { return shown.is_open }
  when is :straight_away or (when is :later(date) and date <= shown.today)
}

fn describe(line: [Choice], when: When, shown: PieceWithWishes) -> Text {
  next = line.first() else return "Everyone here has declined, so it stays in the art room."
  if when is :not_yet { return "It stays in the art room, and nobody is told." }

  opening = if when is :later(date) and not has_come(when, shown) {
    "On {locale.date(date, :long)} ({locale.relative_date(date, shown.today)}), it will be"
  } else {
    "From now, it's"
  }

  fallback = match line.get(1) {
    some(second) => "it goes to {second.name}, at {second.email}"
    none => "it stays in the art room"
  }

  "{opening} offered to {next.name}, at {next.email}. If they decline, {fallback}."
}
