// Works out who is typed in each choice on the form, by what the maker saved before.
import ../../../share/identity { Addressee, earlier_people, is_same_name, Known }
import ../../../share/typed_wishes { Choice, Identities, Identity, WishesForm }
import ../../../src/wishes { PieceWithWishes }

// `earlier` is the saved person whom this may be, and `answer` is what the maker has said of that.
// `saved_here` is what this choice's boxes began with, which is someone else's after a swap.
pub data Typed { known: Known, earlier: Choice?, answer: Identity?, saved_here: Choice? }

pub fn match_with_saved(
  saved: WishesForm?,
  first: Known,
  second: Known?,
  answers: Identities,
) -> (Typed, Typed?) {
  here = (copy saved?.first, copy saved?.second)
  earlier = earlier_people(here, it => it.known(), first, second)
  (
    Typed { known: first, earlier: earlier.0, answer: answers.first, saved_here: here.0 },
    second.map(known => Typed {
      known,
      earlier: earlier.1,
      answer: answers.second,
      saved_here: here.1,
    }),
  )
}

// The saved person, if the maker has to say whether this is them.
pub fn Typed.in_question(self) -> Known? {
  was = try @earlier?.known()
  if not @known.name.is_blank() and @known.is_in_question(was) { was } else { none }
}

// Returns none until the maker has answered.
pub fn Typed.identity(self) -> Identity? {
  if @in_question() is not none { return @answer }
  if @earlier is none { :someone_else } else { :same_person }
}

// Whom this choice's words would be saved for.
pub fn Typed.addressee(self, shown: PieceWithWishes) -> Addressee {
  was = if @identity() == :same_person { @earlier?.known() } else { none }
  unsaved = Addressee { known: @known, id: none }
  saved = shown.named.first_where(it => it.known == was or it.is_same_as(unsaved))
  Addressee { ..unsaved, id: saved?.id }
}

pub fn Typed.has_declined(self, shown: PieceWithWishes) -> Bool {
  was = @earlier?.known() else return shown.declined_by.has(@known.handle)
  identity = @identity() else return false
  if identity is :same_person { return shown.declined_by.has(was.handle) }
  @known.handle != was.handle and shown.declined_by.has(@known.handle)
}

// Whether these words to this person are the ones in a sealed envelope.
pub fn Typed.is_sealed(self, words: Str, shown: PieceWithWishes) -> Bool {
  @earlier is some(was)
    and @identity() != :someone_else
    and was.message == words
    and shown.envelopes.any(it => it.is_sealed and it.to == was.known())
}

// What to call the earlier person, where the new one may have the same name.
pub fn earlier_name(earlier: Known, name: Str) -> Text {
  if is_same_name(earlier.name, name) { "the other {earlier.name}" } else { earlier.name }
}
