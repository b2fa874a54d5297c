// The form on which a maker says who a piece is for, and when.
import calls { Edit }
import drafts
import editing { Draft }
import email { Email }
import form_state
import widgets/dialog
import widgets/toasts
import ../../../share/identity { Known }
import ../../../share/texts { Message, Phone, PostalAddress, UserName }
import ../../../share/typed_wishes { Identities, Identity, TypedFor, When, WishesForm }
import ../../../src/wishes { PieceWithWishes }
import ../layout { Field }
import ./envelope_list { UnsealedWarning }
import ./new_name { NewNameQuestion }
import ./outcome { Outcome }
import ./typed_choice { earlier_name, match_with_saved, Typed }
import ./typed_for { add_note, drop_other_notes, notes_on, TypedForCheck, unsaved_parts }

pub view WishesEditor(shown: PieceWithWishes) {
  var draft = Draft.of(shown.wishes)
  var identities = Identities {}
  live decision = calls.deciding_on(shown.piece.standing)
  live clearing = calls.deciding_on(shown.wishes)
  live people = match_with_saved(
    shown.wishes,
    known_while_typing(@draft.first.name.text(), @draft.first.email.text()),
    if @draft.second.is_on() {
      known_while_typing(@draft.second.name.text(), @draft.second.email.text())
    } else {
      none
    },
    @identities,
  )

  // The edit is read before she's asked, so it's refused if the wishes change while she decides.
  fn save(identities: Identities, change: Edit<WishesForm?>) {
    if dropped_reader(shown.wishes, form_state.typed(change), identities) is some(name) {
      if not await confirm_erasing(name) { return }
    }

    await Server.wishes.save(shown.piece.id, @decision.seen, identities, change)
    toasts.show("Your wishes are saved.", kind: :success)
  }

  <form class="wishes" edits={edit @draft} key={shown.piece.id} on.submit={await save(form)}>
    <drafts.Autosave name="wishes"/>
    <fieldset class="card step first-choice">
      <legend>"Who is this for?"</legend>
      <ChoiceFields
        name={edit @draft.first.name}
        email={edit @draft.first.email}
        phone={edit @draft.first.phone}
        postal_address={edit @draft.first.postal_address}
        message={edit @draft.first.message}
        notes={edit @draft.first.typed_for}
        identity={edit @identities.first}
        group="identities.first"
        typed={@people.0}
        shown={shown}
      />
    </fieldset>
    <fieldset class="card step second-choice">
      <legend>"And if they can't take it?"</legend>
      <label><input type="checkbox" checked={edit @draft.second}/> "Name a second choice"</label>
      if @people.1 is some(second) {
        <p class="muted">
          "They'll see it only if your first choice declines, and won't be told that they were second."
        </p>
        <ChoiceFields
          name={edit @draft.second.name}
          email={edit @draft.second.email}
          phone={edit @draft.second.phone}
          postal_address={edit @draft.second.postal_address}
          message={edit @draft.second.message}
          notes={edit @draft.second.typed_for}
          identity={edit @identities.second}
          group="identities.second"
          typed={second}
          shown={shown}
        />
      }
    </fieldset>
    <fieldset class="card step">
      <legend>"When should it be offered?"</legend>
      <WhenFields when={edit @draft.when}/>
    </fieldset>
    if @draft.value() is some(typed) {
      <Outcome typed={typed} identities={@identities} shown={shown}/>
    }
    <footer>
      <button class="primary">"Save my wishes"</button>
      if shown.wishes is not none {
        <button
          type="button"
          class="ghost"
          on.click={
            if await confirm_clearing(shown.piece.details.title) {
              await Server.wishes.clear(shown.piece.id, @decision.seen, @clearing.seen)
              form.reset()  // or what was being typed would stay, on the screen and on the device
            }
          }
        >
          "Clear my wishes"
        </button>
      }
    </footer>
  </form>
}

// The fields may not yet make a valid `Choice`.
fn known_while_typing(name: Str, email: Str) -> Known {
  Known(name.trim(), if email.is_blank() { none } else { email.trim() })
}

// The second choice, if leaving them out would erase their message. It's kept if they've moved up
// to be the first, with the same words.
fn dropped_reader(saved: WishesForm?, typed: WishesForm?, answers: Identities) -> Text? {
  (second, wishes) = (try saved?.second, try typed)
  if wishes.second is not none or second.message.is_blank() { return none }
  (first, _) = match_with_saved(saved, wishes.first.known(), none, answers)
  is_kept = first.earlier == second
    and first.identity() == :same_person
    and wishes.first.message == second.message
  if is_kept { none } else { second.name }
}

fn confirm_erasing(name: Text) -> Bool {
  await dialog.confirm(
    "Erase your message to {name}?",
    detail: "You're saving with no second choice. Your saved message to {name} will be erased, and can't be brought back.",
    accept: "Erase it and save",
    decline: "Go back",
    is_destructive: true,
  )
}

fn confirm_clearing(title: Text) -> Bool {
  await dialog.confirm(
    "Clear your wishes for {title}?",
    detail: "Your messages will be erased, and the piece will be offered to nobody.",
    accept: "Clear them",
    decline: "Keep them",
    is_destructive: true,
  )
}

view ChoiceFields(
  edit name: Draft<UserName>,
  edit email: Draft<Email?>,
  edit phone: Draft<Phone?>,
  edit postal_address: Draft<PostalAddress?>,
  edit message: Draft<Message>,
  edit notes: Draft<List<TypedFor>>,
  edit identity: Identity?,
  group: HtmlName,
  typed: Typed,
  shown: PieceWithWishes,
) {
  live person = typed.addressee(shown)
  live unsaved =
    unsaved_parts(typed.saved_here, @phone.text(), @postal_address.text(), @message.text())
  live noted = notes_on(@unsaved, @notes.value() else [])

  // MessageCheck asks about a message that was for the person who is saved in this choice.
  live saved_person = shown.named.first_where(it => it.known == typed.saved_here?.known())
  live to_check = @noted.filter(
    it => not (it.part is :message
      and it.addressee() is some(to)
      and @saved_person?.is_same_as(to) == true)
  )

  task forget_notes {
    restart on @phone, @postal_address, @message

    drop_other_notes(edit @notes, @unsaved)
  }

  // In a handler, these are the notes from before the key was pressed.
  earlier_notes = @noted

  <div class="pair">
    <Field label="Their name" value={edit @name} required autocomplete="off"/>
    <Field label="Their email" type="email" value={edit @email} autocomplete="off"/>
  </div>
  <div class="field">
    <div class="reach">
      <Field
        label="Their phone number"
        type="tel"
        value={edit @phone}
        on.input={add_note(edit @notes, earlier_notes, TypedFor(:phone, @person))}
        autocomplete="off"
      />
      <div>
        <label>
          "Their postal address"
          <textarea
            rows="2"
            value={edit @postal_address}
            on.input={add_note(edit @notes, earlier_notes, TypedFor(:postal_address, @person))}
            autocomplete="off"
          ></textarea>
        </label>
      </div>
    </div>
    <small>
      "Give at least one way to reach them. A phone number or a postal address lets an art therapist contact this person when their turn comes, and take their answer."
    </small>
  </div>
  if typed.in_question() is some(earlier) {
    <NewNameQuestion
      key={typed.known.handle.text}
      identity={edit @identity}
      earlier={earlier}
      typed={typed.known}
      group={group}
    />
  }
  if typed.has_declined(shown) {
    <p class="alert warning">
      "They've declined this piece, so it won't be offered to them again."
    </p>
  }
  <div class="field">
    <label>
      "Your message to them"
      <textarea
        class="letter"
        value={edit @message}
        on.input={add_note(edit @notes, earlier_notes, TypedFor(:message, @person))}
      ></textarea>
    </label>
    <small>"Nobody else is shown this, not even the art therapist."</small>
  </div>
  if not typed.known.name.is_blank() and typed.identity() is not none {
    <TypedForCheck notes={@to_check} person={@person}/>
  }
  if not @message.text().is_blank() {
    <MessageCheck typed={typed} words={@message.text()}/>
    if not typed.known.has_email() and not typed.is_sealed(@message.text(), shown) {
      <UnsealedWarning
        name={if typed.known.name.is_blank() { "This person" } else { typed.known.name }}
      />
    }
  }
}

// Otherwise a message, or a part of one, could go to someone else because it was left in its box.
view MessageCheck(typed: Typed, words: Str) {
  (name, address) = (typed.known.name, typed.known.handle.text)

  if typed.saved_here?.email is some(was) and typed.known.has_email() and "{was}" != address {
    <label class="alert warning">
      <input type="checkbox" required key={address}/>
      "This was addressed to {was}, and I want the new address to get it"
    </label>
  } else if typed.saved_here is some(was)
      and typed.earlier != was
      and typed.earlier?.message != words {
    <label class="alert warning">
      <input type="checkbox" required key={name}/>
      "This message is for {name}, and not for {earlier_name(was.known(), name)}"
    </label>
  } else if typed.in_question() is some(earlier) and typed.answer == :someone_else {
    <label class="alert warning">
      <input type="checkbox" required/>
      "This message is for {name}, and not for {earlier_name(earlier, name)}"
    </label>
  }
}

view WhenFields(edit when: Draft<When>) {
  <label class="option">
    <input type="radio" name="when" value="not_yet" checked={edit @when} required/>
    <span>"Not yet" <small>"Save what I've written while I think it over."</small></span>
  </label>
  <label class="option">
    <input type="radio" name="when" value="straight_away" checked={edit @when}/>
    <span>"Straight away" <small>"They're told as soon as I save."</small></span>
  </label>
  <label class="option">
    <input type="radio" name="when" value="later" checked={edit @when}/>
    <span>"On a date" <small>"A birthday, perhaps. They'll know nothing before then."</small></span>
  </label>
  if @when.later.is_on() {
    <Field label="The date" type="date" value={edit @when.later} required/>
  }
}
