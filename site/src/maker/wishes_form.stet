// The form on which a maker says who a piece is for, and when.
import calls { Edit }
import drafts
import editing { Draft }
import form_state
import widgets/dialog
import widgets/toasts
import ../../../share/identity { Known }
import ../../../share/typed_wishes { Identities, When, WishesForm }
import ../../../src/wishes { PieceWithWishes }
import ../layout { Field }
import ./choice_editor { ChoiceEditor }
import ./outcome { Outcome }
import ./typed_choice { match_with_saved }

pub view WishesEditor(shown: PieceWithWishes) {
  var draft = Draft.of(shown.wishes)
  var identities = Identities {}
  live decision = calls.deciding_on(shown.piece.standing)
  live clearing = calls.deciding_on(shown.wishes)
  live people = match_with_saved(
    shown.wishes,
    known_while_typing(@draft.first.name.text(), @draft.first.email.text()),
    if @draft.second.is_on() {
      known_while_typing(@draft.second.name.text(), @draft.second.email.text())
    } else {
      none
    },
    @identities,
  )

  // The edit is read before she's asked, so it's refused if the wishes change while she decides.
  fn save(identities: Identities, change: Edit<WishesForm?>) {
    if dropped_reader(shown.wishes, form_state.typed(change), identities) is some(name) {
      if not await confirm_erasing(name) { return }
    }

    await Server.wishes.save(shown.piece.id, @decision.seen, identities, change)
    toasts.show("Your wishes are saved.", kind: :success)
  }

  <form class="wishes" edits={edit @draft} key={shown.piece.id} on.submit={await save(form)}>
    <drafts.Autosave name="wishes"/>
    <fieldset class="card step first-choice">
      <legend>"Who is this for?"</legend>
      <ChoiceEditor
        choice={edit @draft.first}
        identity={edit @identities.first}
        group="identities.first"
        typed={@people.0}
        shown={shown}
      />
    </fieldset>
    <fieldset class="card step second-choice">
      <legend>"And if they can't take it?"</legend>
      <label><input type="checkbox" checked={edit @draft.second}/> "Name a second choice"</label>
      if @people.1 is some(second) {
        <p class="muted">
          "They'll see it only if your first choice declines, and won't be told that they were second."
        </p>
        <ChoiceEditor
          choice={edit @draft.second}
          identity={edit @identities.second}
          group="identities.second"
          typed={second}
          shown={shown}
        />
      }
    </fieldset>
    <fieldset class="card step">
      <legend>"When should it be offered?"</legend>
      <WhenFields when={edit @draft.when}/>
    </fieldset>
    if @draft.value() is some(typed) {
      <Outcome typed={typed} identities={@identities} shown={shown}/>
    }
    <footer>
      <button class="primary">"Save my wishes"</button>
      if shown.wishes is not none {
        <button
          type="button"
          class="ghost"
          on.click={
            if await confirm_clearing(shown.piece.details.title) {
              await Server.wishes.clear(shown.piece.id, @decision.seen, @clearing.seen)
              form.reset()  // or what was being typed would stay, on the screen and on the device
            }
          }
        >
          "Clear my wishes"
        </button>
      }
    </footer>
  </form>
}

// The fields may not yet make a valid `Choice`.
fn known_while_typing(name: Str, email: Str) -> Known {
  Known(name.trim(), if email.is_blank() { none } else { email.trim() })
}

// The second choice, if leaving them out would erase their message. It's kept if they've moved up
// to be the first, with the same words.
fn dropped_reader(saved: WishesForm?, typed: WishesForm?, answers: Identities) -> Text? {
  (second, wishes) = (try saved?.second, try typed)
  if wishes.second is not none or second.message.is_blank() { return none }
  (first, _) = match_with_saved(saved, wishes.first.known(), none, answers)
  is_kept = first.earlier == second
    and first.identity() == :same_person
    and wishes.first.message == second.message
  if is_kept { none } else { second.name }
}

fn confirm_erasing(name: Text) -> Bool {
  await dialog.confirm(
    "Erase your message to {name}?",
    detail: "You're saving with no second choice. Your saved message to {name} will be erased, and can't be brought back.",
    accept: "Erase it and save",
    decline: "Go back",
    is_destructive: true,
  )
}

fn confirm_clearing(title: Text) -> Bool {
  await dialog.confirm(
    "Clear your wishes for {title}?",
    detail: "Your messages will be erased, and the piece will be offered to nobody.",
    accept: "Clear them",
    decline: "Keep them",
    is_destructive: true,
  )
}

view WhenFields(edit when: Draft<When>) {
  <label class="option">
    <input type="radio" name="when" value="not_yet" checked={edit @when} required/>
    <span>"Not yet" <small>"Save what I've written while I think it over."</small></span>
  </label>
  <label class="option">
    <input type="radio" name="when" value="straight_away" checked={edit @when}/>
    <span>"Straight away" <small>"They're told as soon as I save."</small></span>
  </label>
  <label class="option">
    <input type="radio" name="when" value="later" checked={edit @when}/>
    <span>"On a date" <small>"A birthday, perhaps. They'll know nothing before then."</small></span>
  </label>
  if @when.later.is_on() {
    <Field label="The date" type="date" value={edit @when.later} required/>
  }
}
