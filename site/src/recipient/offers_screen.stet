// The pieces that are ready for someone.
import ../../../src/account
import ../../../src/offers { Answer }
import ../artwork { PieceCard }
import ../layout { Shell }

view OffersScreen() at "/for-you" in Shell {
  live offers = await Server.offers.mine()
  live me = await Server.account.me()

  <title>"For you"</title>
  <hgroup>
    <h1>"For you"</h1> <p>"Things that were made in the art room, with you in mind."</p>
  </hgroup>
  if @offers.is_empty() {
    <div class="empty">
      <p>"There's nothing here for you today."</p>
      <p>
        "We'll write to {@me.email} if that changes. If you've had an email from us at another address, sign in with that one."
      </p>
    </div>
  }
  <ul class="gallery">
    for offer in @offers {
      <PieceCard title={offer.title} picture={offer.picture} href="/for-you/{offer.id}">
        <p>"From {offer.maker}"</p>
        <AnswerBadge answer={offer.answer}/>
      </PieceCard>
    }
  </ul>
}

view AnswerBadge(answer: Answer) {
  match answer {
    :unanswered => <span class="badge primary">"Ready for you"</span>
    :accepted => <span class="badge success">"Yours to collect"</span>
    :collected(_) => <span class="badge">"With you"</span>
    :declined => <span class="badge">"You declined"</span>
  }
}
