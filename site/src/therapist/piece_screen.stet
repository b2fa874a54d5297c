// One piece, as a therapist sees it.
import calls
import editing { Draft }
import router
import widgets/dialog
import widgets/toasts
import ../../../src/people { Person }
import ../../../src/pieces { Details, ListedPiece, Listing }
import ../../../src/times
import ../artwork { Artwork }
import ../layout { BackLink, Shell }
import ../standing_words { RecordedAnswers, StandingBadge }
import ./answers { AnswerCard }
import ./contact { ContactDetails }
import ./handover { HandOverButton, NoticeLine, UndoButton, what_to_do }
import ./lockout { LockoutLine }
import ./new_piece_screen { DetailsFields }
import ./photo_picker { PhotoPicker }

view PieceScreen(id: Text) at "/pieces/{id}" in Shell {
  live piece = await Server.pieces.one(id)
  live locked_out = await Server.people.locked_out()
  live schedule = await Server.times.schedule()
  live is_gone = @piece.standing is :handed_over(_, _)

  <title>{@piece.details.title}</title>
  <BackLink href="/pieces">"Pieces"</BackLink>
  <div class="piece-page">
    <aside class="stack">
      <h1>{@piece.details.title}</h1>
      <p class="muted">"No. {@piece.number}, by {@piece.maker}"</p>
      if @is_gone {
        <Artwork picture={@piece.picture}/>
      } else {
        <PhotoPicker picture={@piece.picture}/>
      }
    </aside>
    <div class="stack">
      <StandingCard piece={@piece} locked_out={@locked_out}/>
      <AnswerCard piece={@piece} times={@schedule.times}/>
      if @is_gone {
        <FinalDetails details={@piece.details}/>
      } else {
        <DetailsForm piece={@piece}/>
      }
    </div>
  </div>
}

view StandingCard(piece: ListedPiece, locked_out: [Person]) {
  <div class="card stack">
    <div class="row"><h2>"Where it stands"</h2> <StandingBadge standing={piece.standing}/></div>
    <p class="standing">{what_to_do(piece)}</p>
    <RecordedAnswers answers={piece.recorded}/>
    <LockoutLine piece={piece} locked_out={locked_out}/>
    if piece.standing.recipient() is some(to) {
      <p class="muted">
        if to.email is some(email) {
          "{to.name}'s email is {email}."
        } else {
          "{to.name} has no email."
        }
      </p>
      <ContactDetails contact={to}/>
    }
    if not piece.note.is_blank() { <p class="note">{piece.note}</p> }
    if piece.standing is :offered(_) { <NoticeLine piece={piece}/> }
    if piece.standing is :accepted(_) | :handed_over(_, _) {
      <p>
        if piece.standing is :accepted(_) {
          <HandOverButton piece={piece} class="primary"/>
        } else {
          <UndoButton piece={piece}/>
        }
      </p>
    }
  </div>
}

view FinalDetails(details: Details) {
  <div class="card stack details">
    <h2>"Details"</h2>
    <p>
      {details.medium.label}
      if not details.shelf.is_blank() { " · {details.shelf}" }
    </p>
    if not details.description.is_blank() { <p class="description">{details.description}</p> }
    <p class="muted">"It has been handed over, so its details and photo can't be changed."</p>
  </div>
}

view DetailsForm(piece: ListedPiece) {
  var draft = Draft.of(piece.details)
  live decision =
    calls.deciding_on(Listing { details: piece.details, photo_id: piece.picture.photo_id })

  action remove() {
    skip if running

    question = "Remove {piece.details.title} from the list?"
    if await dialog.confirm(question, accept: "Remove it", is_destructive: true) {
      await Server.pieces.remove(piece.id, @decision.seen)
      router.replace("/pieces")
    }
  }

  <form
    class="card"
    edits={edit @draft}
    key={piece.id}
    on.submit={
      await Server.pieces.update(piece.id, form)
      toasts.show("The details are saved.", kind: :success)
    }
  >
    <h2>"Details"</h2>
    <DetailsFields details={edit @draft}/>
    <footer>
      if piece.standing is :no_wishes {
        <button type="button" class="ghost" on.click={remove()}>"Remove"</button>
      }
      <button>"Save details"</button>
    </footer>
  </form>
}
