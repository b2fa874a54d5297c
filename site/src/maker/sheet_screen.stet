// One message, to print. A browser may print its address too, so that has only the mark, or else an
// id.
import icons { Icon }
import ../../../src/envelopes
import ../layout { BackLink, Shell }

view SheetScreen(id: Text, mark_or_id: Text) at "/my-pieces/{id}/envelopes/{mark_or_id}" in Shell {
  live sheet = await Server.envelopes.sheet(id, mark_or_id)

  <title>{@sheet.title}</title>
  <BackLink href="/my-pieces/{id}">"Back to {@sheet.title}"</BackLink>
  <div class="row screen-only">
    <button class="primary" on.click={Window.print()}><Icon name={icons.printer}/>"Print"</button>
    if @sheet.mark is some(it) {
      <p>
        "Seal it, and write " <strong class="mark">{it}</strong> " on the outside."
        if @sheet.may_tick { " Then go back and tick it." }
      </p>
    }
  </div>
  <article class="stack measure sheet">
    <hgroup>
      <h1>"For {@sheet.recipient}"</h1> <p>"From {@sheet.maker}, with {@sheet.title}"</p>
    </hgroup>
    <blockquote class="letter">{@sheet.message}</blockquote>
    if @sheet.mark is some(it) { <small class="muted">"Envelope {it}"</small> }
  </article>
}
