// Two people may share an address, so only the maker knows what a new name beside one means.
import ../../../share/names { is_same_name }
import ../../../src/wishes { Identity, WishesForm }

// The name that the saved wishes have for this address, if `name` is another.
pub fn earlier_name(saved: WishesForm?, address: Str, name: Str) -> Text? {
  was = try [saved?.first, saved?.second]
    .filter_map(choice => choice)
    .first_where(choice => "{choice.email}" == address)
  if name.is_blank() or is_same_name(was.name, name) { none } else { was.name }
}

// The form sends the answer under the name `group`. `identity` follows it, for the rest of the
// screen.
pub view NewNameQuestion(edit identity: Identity?, earlier: Str, name: Str, group: HtmlName) {
  // An answer is about just these two names.
  task ask_afresh {
    restart on earlier, name

    @identity = none
  }

  <fieldset class="new-name">
    <legend>"You had {earlier} at this address. Who is {name}?"</legend>
    <label class="option">
      <input
        type="radio"
        name={group}
        value="same_person"
        checked={@identity == :same_person}
        on.change={@identity = :same_person}
        required
      />
      <span>
        "The same person"
        <small>"Only the name changes. Any answer that they've given stands."</small>
      </span>
    </label>
    <label class="option">
      <input
        type="radio"
        name={group}
        value="someone_else"
        checked={@identity == :someone_else}
        on.change={@identity = :someone_else}
      />
      <span>
        "Someone else" <small>"They take {earlier}'s place, and answer for themselves."</small>
      </span>
    </label>
  </fieldset>
}
