// One choice on the maker's form.
import editing { Draft }
import ../../../share/typed_wishes { Choice, Identity, Part, TypedFor }
import ../../../src/wishes { PieceWithWishes }
import ../layout { Field }
import ./confirmations { Confirmations }
import ./envelope_list { UnsealedWarning }
import ./new_name { NewNameQuestion }
import ./typed_choice { Typed }
import ./typed_for { add_note, drop_other_notes, notes_on, unsaved_parts }

// Keeps the notes of whom words are typed for, and puts the questions and warnings by the fields.
pub view ChoiceEditor(
  edit choice: Draft<Choice?>,
  edit identity: Identity?,
  group: HtmlName,
  typed: Typed,
  shown: PieceWithWishes,
) {
  live unsaved = unsaved_parts(@choice, typed.saved_here)
  live message = @choice.message.text()

  task forget_notes {
    restart on @choice.phone, @choice.postal_address, @choice.message

    drop_other_notes(edit @choice.typed_for, @unsaved)
  }

  // This isn't live, so that a handler gets the notes from before the key was pressed.
  notes = notes_on(@unsaved, @choice.typed_for.value() else [])

  <ChoiceFields
    choice={edit @choice}
    on.type={add_note(edit @choice.typed_for, notes, TypedFor(value, typed.addressee(shown)))}
  >
    if typed.in_question() is some(earlier) {
      <NewNameQuestion
        key={typed.known.handle.text}
        identity={edit @identity}
        earlier={earlier}
        typed={typed.known}
        group={group}
      />
    }
    if typed.has_declined(shown) {
      <p class="alert warning">
        "They've declined this piece, so it won't be offered to them again."
      </p>
    }
  </ChoiceFields>
  <Confirmations typed={typed} notes={notes} message={@message} shown={shown}/>
  if not (@message.is_blank() or typed.known.has_email() or typed.is_sealed(@message, shown)) {
    <UnsealedWarning
      name={if typed.known.name.is_blank() { "This person" } else { typed.known.name }}
    />
  }
}

// Its children go between the person's details and their message.
view ChoiceFields(edit choice: Draft<Choice?>, on.type: Part, children: view()) {
  <div class="pair">
    <Field label="Their name" value={edit @choice.name} required autocomplete="off"/>
    <Field label="Their email" type="email" value={edit @choice.email} autocomplete="off"/>
  </div>
  <div class="field">
    <div class="reach">
      <Field
        label="Their phone number"
        type="tel"
        value={edit @choice.phone}
        on.input={on.type(:phone)}
        autocomplete="off"
      />
      <div>
        <label>
          "Their postal address"
          <textarea
            rows="2"
            value={edit @choice.postal_address}
            on.input={on.type(:postal_address)}
            autocomplete="off"
          ></textarea>
        </label>
      </div>
    </div>
    <small>
      "Give at least one way to reach them. A phone number or a postal address lets an art therapist contact this person when their turn comes, and take their answer."
    </small>
  </div>
  children()
  <div class="field">
    <label>
      "Your message to them"
      <textarea class="letter" value={edit @choice.message} on.input={on.type(:message)}></textarea>
    </label>
    <small>"Nobody else is shown this, not even the art therapist."</small>
  </div>
}
