// One message, to print. A browser may print its address too, so that has only the mark.
import icons { Icon }
import ../../../src/envelopes
import ../layout { BackLink, Shell }

view SheetScreen(id: Text, mark: Text) at "/my-pieces/{id}/envelopes/{mark}" in Shell {
  live sheet = await Server.envelopes.sheet(id, mark)

  <title>{@sheet.title}</title>
  <BackLink href="/my-pieces/{id}">"Back to {@sheet.title}"</BackLink>
  <div class="row screen-only">
    <button class="primary" on.click={Window.print()}><Icon name={icons.printer}/>"Print"</button>
    <p>
      "Seal it, write " <strong class="mark">{@sheet.mark}</strong>
      " on the outside, and then go back and tick it."
    </p>
  </div>
  <article class="stack measure sheet">
    <hgroup>
      <h1>"For {@sheet.recipient}"</h1> <p>"From {@sheet.maker}, with {@sheet.title}"</p>
    </hgroup>
    <blockquote class="letter">{@sheet.message}</blockquote>
    <small class="muted">"Envelope {@sheet.mark}"</small>
  </article>
}
