// One of a maker's pieces, and their wishes for it.
import ../../../share/identity { Known }
import ../../../share/typed_wishes { WishesForm }
import ../../../src/wishes
import ../artwork { CloseUp }
import ../layout { BackLink, Shell }
import ../standing_words { for_maker, RecordedAnswers, StandingBadge }
import ./envelope_list { EnvelopeList, UnsealedWarning }
import ./wishes_form { WishesEditor }

view WishesScreen(id: Text) at "/my-pieces/{id}" in Shell {
  live shown = await Server.wishes.one(id)
  live piece = @shown.piece

  <title>{@piece.details.title}</title>
  <BackLink href="/my-pieces">"My pieces"</BackLink>
  <div class="piece-page">
    <aside class="stack">
      <CloseUp picture={@piece.picture} title={@piece.details.title}/>
      <h1>{@piece.details.title}</h1>
      <p><StandingBadge standing={@piece.standing}/></p>
      <p class="standing">{for_maker(@piece.standing)}</p>
      <div class="screen-only"><RecordedAnswers answers={@shown.recorded}/></div>
    </aside>
    <div class="stack roomy">
      if @piece.standing is :handed_over(to, _) and @shown.wishes is some(wishes) {
        <SentMessage wishes={wishes} to={to.known()} is_unsealed={not @piece.unsealed.is_empty()}/>
      } else {
        <div class="screen-only"><WishesEditor shown={@shown}/></div>
      }
      <EnvelopeList
        id={id}
        saved={@shown.envelopes}
        is_final={@piece.standing is :handed_over(_, _)}
      />
    </div>
  </div>
}

view SentMessage(wishes: WishesForm, to: Known, is_unsealed: Bool) {
  live choice = if wishes.second is some(second) and second.known() == to {
    second
  } else {
    wishes.first
  }

  <div class="stack">
    <h2>"It's with {@choice.name} now"</h2>
    if not @choice.message.is_blank() {
      <blockquote class="letter">{@choice.message}</blockquote>
      if is_unsealed {
        <div class="screen-only"><UnsealedWarning name={to.name}/></div>
      }
    }
  </div>
}
