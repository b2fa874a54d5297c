// Two people may share an address or a phone, so only the maker knows what a new name means.
import ../../../share/identity { Addressee, earlier_people, is_same_name, Known }
import ../../../share/typed_wishes { Choice, Identity, WishesForm }
import ../../../src/wishes { PieceWithWishes }

// A choice as it's typed, and the saved one that it may be.
pub data Typed { known: Known, earlier: Choice? }

pub fn match_with_saved(saved: WishesForm?, first: Known, second: Known?) -> (Typed, Typed?) {
  (first_was, second_was) =
    earlier_people((copy saved?.first, copy saved?.second), it => it.known(), first, second)
  (
    Typed { known: first, earlier: first_was },
    second.map(known => Typed { known, earlier: second_was }),
  )
}

// The saved person, if the maker has to say whether this is them.
pub fn Typed.in_question(self) -> Known? {
  was = (try @earlier).known()
  if not @known.name.is_blank() and @known.is_in_question(was) { was } else { none }
}

// Returns none until the maker has answered.
pub fn Typed.identity(self, answer: Identity?) -> Identity? {
  if @in_question() is not none { return answer }
  if @earlier is none { :someone_else } else { :same_person }
}

// Whom this choice's words would be saved for.
pub fn Typed.addressee(self, answer: Identity?, shown: PieceWithWishes) -> Addressee {
  was = if @identity(answer) == :same_person { @earlier?.known() } else { none }
  unsaved = Addressee { known: @known, id: none }
  saved = shown.named.first_where(it => it.known == was or it.is_same_as(unsaved))
  Addressee { ..unsaved, id: saved?.id }
}

pub fn Typed.has_declined(self, answer: Identity?, shown: PieceWithWishes) -> Bool {
  was = @earlier?.known() else return shown.declined_by.has(@known.handle)
  identity = @identity(answer) else return false
  if identity is :same_person { return shown.declined_by.has(was.handle) }
  @known.handle != was.handle and shown.declined_by.has(@known.handle)
}

// What to call the earlier person, where the new one may have the same name.
pub fn earlier_name(earlier: Known, name: Str) -> Text {
  if is_same_name(earlier.name, name) { "the other {earlier.name}" } else { earlier.name }
}

fn whereabouts(earlier: Known, typed: Known) -> Text {
  if not earlier.has_email() { return "with no email" }
  if typed.has_email() { "at this address" } else { "at {earlier.handle.text}" }
}

// The form sends the answer under the name `group`. `identity` follows it, for the rest of the
// screen.
pub view NewNameQuestion(edit identity: Identity?, earlier: Known, typed: Known, group: HtmlName) {
  // An answer is about just these two people.
  task ask_afresh {
    restart on earlier, typed

    @identity = none
  }

  <fieldset class="new-name">
    <legend>"You had {earlier.name} {whereabouts(earlier, typed)}. Who is {typed.name}?"</legend>
    <label class="option">
      <input
        type="radio"
        name={group}
        value="same_person"
        checked={@identity == :same_person}
        on.change={@identity = :same_person}
        required
      />
      <span>
        "The same person"
        <small>"Only their details change. Any answer that they've given stands."</small>
      </span>
    </label>
    <label class="option">
      <input
        type="radio"
        name={group}
        value="someone_else"
        checked={@identity == :someone_else}
        on.change={@identity = :someone_else}
      />
      <span>
        "Someone else"
        <small>
          "They take {earlier_name(earlier, typed.name)}'s place, and answer for themselves."
        </small>
      </span>
    </label>
  </fieldset>
}
