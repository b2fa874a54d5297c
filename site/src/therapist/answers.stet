// Where a therapist answers for someone whom they've reached by phone or post.
import calls
import widgets/dialog
import ../../../share/standing { Contact }
import ../../../src/go_between
import ../../../src/pieces { ListedPiece }

pub view AnswerCard(piece: ListedPiece) {
  live decision = calls.deciding_on(piece.standing)

  action accept(to: Contact) {
    skip if running

    question = "Does {to.name} accept {piece.details.title}?"
    if await dialog.confirm(question, accept: "Yes, they accept", decline: "Go back") {
      await Server.go_between.accept(piece.id, @decision.seen)
    }
  }

  action decline(to: Contact) {
    skip if running

    is_sure = await dialog.confirm(
      "Does {to.name} decline {piece.details.title}?",
      detail: "This can't be undone.",
      accept: "Yes, they decline",
      decline: "Go back",
      is_destructive: true,
    )
    if is_sure { await Server.go_between.decline(piece.id, @decision.seen) }
  }

  (:offered(to) | :accepted(to)) = piece.standing else return

  if to.phone is none and to.postal_address is none { return }

  <div class="card stack go-between">
    <h2>"Answer for {to.name}"</h2>
    <div class="row">
      if piece.standing is :offered(_) {
        <button class="primary" on.click={accept(to)}>"Record an acceptance"</button>
      }
      <button on.click={decline(to)}>"Record a decline"</button>
    </div>
  </div>
}
