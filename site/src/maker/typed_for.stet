// Unsaved words stay in their box while the person beside it changes, here or on another device. So
// the draft notes whom they were typed for.
import editing { Draft }
import ../../../share/identity { Addressee, Known }
import ../../../share/typed_wishes { Choice, Part, TypedFor }

// The parts of a choice that hold something which isn't saved there.
pub fn unsaved_parts(choice: Draft<Choice?>, saved: Choice?) -> List<Part> {
  Part.all.filter(part => match part {
    :phone => is_unsaved(choice.phone.text(), saved?.phone)
    :postal_address => is_unsaved(choice.postal_address.text(), saved?.postal_address)
    :message => is_unsaved(choice.message.text(), saved?.message)
  })
}

fn is_unsaved(typed: Str, saved: Str?) -> Bool { not typed.is_blank() and saved != typed }

// Words that have no note, as in a draft from an earlier release, could have been for anyone.
pub fn notes_on(unsaved: [Part], noted: [TypedFor]) -> List<TypedFor> {
  unnoted = unsaved.filter(part => not noted.any(note => note.part == part))
  noted.filter(note => unsaved.has(note.part)) + unnoted.map(part => TypedFor(part, none))
}

// The page can't tell mended words from new ones, so the `earlier` notes stand beside this one.
pub fn add_note(edit notes: Draft<List<TypedFor>>, earlier: [TypedFor], note: TypedFor) {
  if not earlier.has(note) { notes.set(earlier + [note]) }
}

pub fn drop_other_notes(edit notes: Draft<List<TypedFor>>, unsaved: [Part]) {
  noted = notes.value() else []
  kept = noted.filter(note => unsaved.has(note.part))
  if kept != noted { notes.set(kept) }
}

test "words with no note are for someone unknown, even once more has been typed" {
  ann = Addressee { known: Known("Ann", "ann@example.com"), id: "1" }
  var notes = Draft.of(List<TypedFor>())
  add_note(edit notes, notes_on([:message], []), TypedFor(:message, ann))
  noted = notes_on([:message], notes.value() else [])
  expect noted.map(note => note.addressee()) == [none, some(ann)]
}
