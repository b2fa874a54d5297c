// Asks who someone is, when their name changes or they gain or lose an email. Two people may share
// an address or a phone, so only the maker knows.
import ../../../share/identity { Known }
import ../../../share/typed_wishes { Identity }
import ./typed_choice { earlier_name }

fn whereabouts(earlier: Known, typed: Known) -> Text {
  if not earlier.has_email() { return "with no email" }
  if typed.has_email() { "at this address" } else { "at {earlier.handle.text}" }
}

// The form sends the answer under the name `group`. `identity` follows it, for the rest of the
// screen.
pub view NewNameQuestion(edit identity: Identity?, earlier: Known, typed: Known, group: HtmlName) {
  // An answer is about just these two people.
  task ask_afresh {
    restart on earlier, typed

    @identity = none
  }

  <fieldset class="new-name">
    <legend>"You had {earlier.name} {whereabouts(earlier, typed)}. Who is {typed.name}?"</legend>
    <label class="option">
      <input
        type="radio"
        name={group}
        value="same_person"
        checked={@identity == :same_person}
        on.change={@identity = :same_person}
        required
      />
      <span>
        "The same person"
        <small>"Only their details change. Any answer that they've given stands."</small>
      </span>
    </label>
    <label class="option">
      <input
        type="radio"
        name={group}
        value="someone_else"
        checked={@identity == :someone_else}
        on.change={@identity = :someone_else}
      />
      <span>
        "Someone else"
        <small>
          "They take {earlier_name(earlier, typed.name)}'s place, and answer for themselves."
        </small>
      </span>
    </label>
  </fieldset>
}
