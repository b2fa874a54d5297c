// Where a therapist answers for someone whom they've reached by phone or post.
import calls
import editing { Draft }
import widgets/dialog
import widgets/toasts
import ../../../share/standing { Contact }
import ../../../src/go_between
import ../../../src/pieces { ListedPiece }
import ../../../src/times { ListedTime }
import ../time_words
import ./contact { with_envelope }

pub view AnswerCard(piece: ListedPiece, times: [ListedTime]) {
  live decision = calls.deciding_on(piece.standing)

  action accept(to: Contact) {
    skip if running

    is_sure = await dialog.confirm(
      "Does {to.name} accept {piece.details.title}?",
      detail: with_envelope("", to),
      accept: "Yes, they accept",
      decline: "Go back",
    )
    if is_sure { await Server.go_between.accept(piece.id, @decision.seen) }
  }

  action decline(to: Contact) {
    skip if running

    is_sure = await dialog.confirm(
      "Does {to.name} decline {piece.details.title}?",
      detail: with_envelope("This can't be undone.", to),
      accept: "Yes, they decline",
      decline: "Go back",
      is_destructive: true,
    )
    if is_sure { await Server.go_between.decline(piece.id, @decision.seen) }
  }

  (:offered(to) | :accepted(to)) = piece.standing else return

  if to.phone is none and to.postal_address is none { return }

  <div class="card stack go-between">
    <h2>"Answer for {to.name}"</h2>
    if piece.standing is :accepted(_) { <BookingForm piece={piece} times={times}/> }
    <div class="row">
      if piece.standing is :offered(_) {
        <button class="primary" on.click={accept(to)}>"Record an acceptance"</button>
      }
      <button on.click={decline(to)}>"Record a decline"</button>
    </div>
  </div>
}

view BookingForm(piece: ListedPiece, times: [ListedTime]) {
  var draft = Draft.of(piece.booking)
  live decision = calls.deciding_on(piece.standing)

  <form
    edits={edit @draft}
    key={piece.id}
    on.submit={
      await Server.go_between.book(piece.id, @decision.seen, form)
      toasts.show("Their time is saved.", kind: :success)
    }
  >
    <div class="field">
      <label>
        "When will they come?"
        <select value={edit @draft.time_id}>
          <option value="">"They haven't chosen a time"</option>
          for time in times {
            <option value={time.id}>{time_words.in_full(time.when)}</option>
          }
        </select>
      </label>
      if times.is_empty() {
        <small>"There are none to choose from. " <a href="/times">"Add a time"</a></small>
      }
    </div>
    <p><button>"Save their time"</button></p>
  </form>
}
