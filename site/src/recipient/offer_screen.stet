// One piece, the message that came with it, and the recipient's answer.
import calls
import icons { Icon }
import locale
import widgets/dialog
import ../../../src/offers { Offer }
import ../../../src/visits { Arrangements }
import ../artwork { CloseUp }
import ../layout { BackLink, Shell }
import ./collection_form { CollectionForm }

view OfferScreen(id: Text) at "/for-you/{id}" in Shell {
  live opened = await Server.offers.one(id)
  live offer = @opened.offer

  <title>{@offer.title}</title>
  <BackLink href="/for-you">"For you"</BackLink>
  <div class="piece-page">
    <aside class="stack">
      <CloseUp picture={@offer.picture} title={@offer.title}/>
      <h1>{@offer.title}</h1>
      <p class="muted">"{@offer.picture.medium.label} by {@offer.maker}"</p>
      <p class="for-whom">"For {@offer.recipient}"</p>
      if not @offer.description.is_blank() { <p class="description">{@offer.description}</p> }
    </aside>
    <div class="stack roomy">
      if not @opened.message.is_blank() { <Letter maker={@offer.maker} text={@opened.message}/> }
      <AnswerCard offer={@offer} arrangements={@opened.arrangements}/>
    </div>
  </div>
}

view Letter(maker: Str, text: Str) {
  <div class="stack">
    <div class="row">
      <h2>"A message from {maker}"</h2>
      <button class="ghost end screen-only" on.click={Window.print()}>
        <Icon name={icons.printer}/>"Print"
      </button>
    </div>
    <blockquote class="letter">{text}</blockquote>
  </div>
}

view AnswerCard(offer: Offer, arrangements: Arrangements?) {
  live decision = calls.deciding_on(offer.answer)
  live answering_as = calls.deciding_on(offer.recipient)

  action decline() {
    skip if running

    is_sure = await dialog.confirm(
      "Decline {offer.title}?",
      detail: "You won't be able to change your mind, but you can still come back to this page.",
      accept: "Yes, decline it",
      decline: "Go back",
    )
    if is_sure {
      await Server.offers.decline(offer.id, @answering_as.seen, @decision.seen)
    }
  }

  <div class="card stack answer screen-only">
    match offer.answer {
      :unanswered => {
        <h2>"Would you like to have it?"</h2>
        <p>"Take as long as you need. We'll keep it safe, and it's all right to say no."</p>
        <div class="row">
          <button
            class="primary"
            on.click={await Server.offers.accept(offer.id, @answering_as.seen)}
          >
            "Accept"
          </button>
          <button on.click={decline()}>"Decline"</button>
        </div>
      }
      :accepted => {
        <h2>"It's yours to collect"</h2>
        if arrangements is some(current) {
          <CollectionForm id={offer.id} recipient={offer.recipient} arrangements={current}/>
        }
        <p><button class="link" on.click={decline()}>"I can't take it after all"</button></p>
      }
      :collected(at) => {
        <h2>"It's with you now"</h2>
        <p>"It was collected on {locale.moment_date(at, :long)}. This page stays here for you."</p>
      }
      :declined => {
        <h2>"You've declined this piece"</h2>
        <p>"Thank you for letting us know. There's nothing more that you need to do."</p>
      }
    }
  </div>
}
