// Tells a maker what their wishes will do before they save them, so that a slip in an address or a
// year is noticed in time.
import locale
import ../../../src/wishes { Choice, PieceWithWishes, When, WishesForm }

pub view Outcome(typed: WishesForm, shown: PieceWithWishes) {
  live line = still_in_line(typed, shown.declined_by)
  live is_offered_now = has_come(typed.when, shown)

  <div class="outcome" role="status">
    <h2>"What will happen"</h2>
    if shown.piece.standing is :accepted(by)
        and @is_offered_now
        and @line.first().map(address_in) == by.email {
      <p>"{by.name} has accepted it, and it stays theirs."</p>
    } else {
      if shown.piece.standing is :accepted(by) {
        <p class="danger">
          "{by.name} has already accepted it. Saving this takes it back from them."
        </p>
      }
      <p>{describe(@line, typed.when, shown)}</p>
    }
  </div>
}

fn address_in(choice: Choice) -> Text { "{choice.email}".lower_ascii() }

fn still_in_line(typed: WishesForm, declined_by: [Text]) -> List<Choice> {
  var named: List<Choice> = [typed.first]
  if typed.second is some(second) { named.push(second) }
  named.filter(choice => not declined_by.has(address_in(choice)))
}

fn has_come(when: When, shown: PieceWithWishes) -> Bool {
  if when == shown.wishes?.when { return shown.is_open }
  when is :straight_away or (when is :later(date) and date <= shown.today)
}

fn describe(line: [Choice], when: When, shown: PieceWithWishes) -> Text {
  next = line.first() else return "Everyone here has declined, so it stays in the art room."
  if when is :not_yet { return "It stays in the art room, and nobody is told." }

  opening = if when is :later(date) and not has_come(when, shown) {
    "On {locale.date(date, :long)} ({locale.relative_date(date, shown.today)}), it will be"
  } else {
    "From now, it's"
  }

  fallback = match line.get(1) {
    some(second) => "it goes to {second.name}, at {second.email}"
    none => "it stays in the art room"
  }

  "{opening} offered to {next.name}, at {next.email}. If they decline, {fallback}."
}
