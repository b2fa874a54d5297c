// The boxes that a maker has to tick before words go to someone they may not be meant for.
import email { Email }
import ../../../share/identity { Addressee, Known }
import ../../../share/typed_wishes { Part, TypedFor }
import ../../../src/wishes { PieceWithWishes }
import ./typed_choice { earlier_name, Typed }

// Each part of a choice may have been typed for someone else, as its `notes` show. The message may
// also be what's left of one that was saved, of which there's no note.
pub view Confirmations(typed: Typed, notes: [TypedFor], message: Str, shown: PieceWithWishes) {
  live person = typed.addressee(shown)
  live in_doubt = notes_in_doubt(typed, notes, shown)
  name = typed.known.name

  for other in Set.of(@in_doubt.map(note => note.addressee())) key other {
    parts = Part.all.filter(part => @in_doubt.has(TypedFor(part, other)))
    <label class="alert warning typed-for">
      <input type="checkbox" required key={(@person, copy parts)}/>
      <span>{typed_for_question(parts, other?.known, name)}</span>
    </label>
  }

  // A tick is taken off when its key changes, so it never counts for the next person.
  match doubt_about_message(typed, message) {
    some(:new_address(was)) => <label class="alert warning">
      <input type="checkbox" required key={typed.known.handle.text}/>
      "This was addressed to {was}, and I want the new address to get it"
    </label>
    some(:left_behind(by)) => <label class="alert warning">
      <input type="checkbox" required key={name}/>
      "This message is for {name}, and not for {earlier_name(by, name)}"
    </label>
    some(:someone_else(than)) => <label class="alert warning">
      <input type="checkbox" required/>
      "This message is for {name}, and not for {earlier_name(than, name)}"
    </label>
    none => {}
  }
}

// ## A message in a box that was saved for someone else

type Doubt = new_address(was: Email) | left_behind(by: Known) | someone_else(than: Known)

// The page can't tell a mended message from a new one, so it asks whatever the box now says.
fn doubt_about_message(typed: Typed, words: Str) -> Doubt? {
  if words.is_blank() { return none }

  // One email has been changed to another.
  if typed.saved_here?.email is some(was)
      and typed.known.has_email()
      and "{was}" != typed.known.handle.text {
    return :new_address(was)
  }

  // The box's owner has moved out, as in a swap, and this isn't the newcomer's own saved message.
  if typed.saved_here is some(was) and typed.earlier != was and typed.earlier?.message != words {
    return :left_behind(was.known())
  }

  // The maker has said that this isn't the person whom they saved.
  if typed.answer == :someone_else { :someone_else(try typed.in_question()) } else { none }
}

// ## Unsaved words that were typed for someone else

// Nothing is asked until it's settled who this is. A message that was typed for the box's saved
// owner is left to `doubt_about_message`, so that it isn't asked about twice.
fn notes_in_doubt(typed: Typed, notes: [TypedFor], shown: PieceWithWishes) -> List<TypedFor> {
  if typed.known.name.is_blank() or typed.identity() is none { return [] }
  person = typed.addressee(shown)
  owner = shown.named.first_where(it => it.known == typed.saved_here?.known())
  notes.filter(note => {
    to = note.addressee()
    is_to_owner = to is some(it) and owner?.is_same_as(it) == true
    is_another(to, person) and not (note.part is :message and is_to_owner)
  })
}

// A maker may correct the details of someone who was never saved, and isn't asked about that.
fn is_another(typed_for: Addressee?, person: Addressee) -> Bool {
  typed_for?.is_same_as(person) != true and (typed_for?.id is not none or person.id is not none)
}

table label_of(part: Part) -> Str {
  :phone          => "phone number"
  :postal_address => "postal address"
  :message        => "message"
}

// Words may have been typed before any name was.
fn typed_for_question(parts: [Part], typed_for: Known?, name: Str) -> Text {
  what = parts.map(label_of).join(" and ")
  whom = if typed_for is some(earlier) and not earlier.name.is_blank() {
    "for {earlier_name(earlier, name)}"
  } else {
    "earlier, perhaps for someone else"
  }

  pronoun = if parts.size == 1 { "it" } else { "them" }
  "I typed this {what} {whom}, and I want {pronoun} saved for {name}"
}
