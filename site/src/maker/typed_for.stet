// Unsaved words stay in their box while the person beside it changes, here or on another device. So
// the draft notes whom they were typed for, and the form asks before they go to anyone else.
import editing { Draft }
import ../../../share/identity { Addressee, Known }
import ../../../share/typed_wishes { Choice, Part, TypedFor }
import ./typed_choice { earlier_name }

table label_of(part: Part) -> Str {
  :phone          => "phone number"
  :postal_address => "postal address"
  :message        => "message"
}

// The parts of a choice that hold something which isn't saved there.
pub fn unsaved_parts(saved: Choice?, phone: Str, postal_address: Str, message: Str) -> List<Part> {
  Part.all.filter(part => match part {
    :phone => is_unsaved(phone, saved?.phone)
    :postal_address => is_unsaved(postal_address, saved?.postal_address)
    :message => is_unsaved(message, saved?.message)
  })
}

fn is_unsaved(typed: Str, saved: Str?) -> Bool { not typed.is_blank() and saved != typed }

// Words that have no note, as in a draft from an earlier release, could have been for anyone.
pub fn notes_on(unsaved: [Part], noted: [TypedFor]) -> List<TypedFor> {
  unnoted = unsaved.filter(part => not noted.any(note => note.part == part))
  noted.filter(note => unsaved.has(note.part)) + unnoted.map(part => TypedFor(part, none))
}

// The page can't tell mended words from new ones, so the `earlier` notes stand beside this one.
pub fn add_note(edit notes: Draft<List<TypedFor>>, earlier: [TypedFor], note: TypedFor) {
  if not earlier.has(note) { notes.set(earlier + [note]) }
}

pub fn drop_other_notes(edit notes: Draft<List<TypedFor>>, unsaved: [Part]) {
  noted = notes.value() else []
  kept = noted.filter(note => unsaved.has(note.part))
  if kept != noted { notes.set(kept) }
}

// A maker may correct the details of someone who was never saved, and isn't asked about that.
fn is_another(typed_for: Addressee?, person: Addressee) -> Bool {
  typed_for?.is_same_as(person) != true and (typed_for?.id is not none or person.id is not none)
}

// Stops the save until the maker has agreed about each other person in the notes.
pub view TypedForCheck(notes: [TypedFor], person: Addressee) {
  live others = Set.of(notes.map(note => note.addressee()).filter(to => is_another(to, person)))

  for other in @others key other {
    parts = Part.all.filter(part => notes.has(TypedFor(part, other)))
    <label class="alert warning typed-for">
      <input type="checkbox" required key={(person, copy parts)}/>
      <span>{question(parts, other?.known, person.known.name)}</span>
    </label>
  }
}

fn question(parts: [Part], typed_for: Known?, name: Str) -> Text {
  what = parts.map(label_of).join(" and ")
  whom = if typed_for is some(earlier) and not earlier.name.is_blank() {
    "for {earlier_name(earlier, name)}"
  } else {
    "earlier, perhaps for someone else"
  }

  pronoun = if parts.size == 1 { "it" } else { "them" }
  "I typed this {what} {whom}, and I want {pronoun} saved for {name}"
}

test "words with no note are asked about, even once more has been typed" {
  ann = Addressee { known: Known("Ann", "ann@example.com"), id: "1" }
  var notes = Draft.of(List<TypedFor>())
  add_note(edit notes, notes_on([:message], []), TypedFor(:message, ann))
  noted = notes_on([:message], notes.value() else [])
  expect noted.map(note => is_another(note.addressee(), ann)) == [true, false]
}
