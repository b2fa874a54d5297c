// Where a maker prints their saved messages, and ticks each one that they've sealed.
import calls
import icons { Icon }
import router
import ../../../src/envelopes
import ../../../src/wishes { OwnEnvelope }

pub view UnsealedWarning(name: Str) {
  <p class="alert warning unsealed">
    "{name} has no email, so your message will never be read unless you print it and seal it in an envelope."
  </p>
}

// The marks and ticks are final once the piece is handed over.
pub view EnvelopeList(id: Str, saved: [OwnEnvelope], is_final: Bool) {
  if saved.is_empty() { return }

  <div class="card stack envelopes screen-only">
    <h2>"Your saved messages, on paper"</h2>
    <p class="muted">
      "Print a message, seal it in an envelope, and leave that with your art therapist. Write only its mark on the outside."
    </p>
    <ul class="list">
      for i, envelope in saved key i {
        <EnvelopeRow id={id} envelope={envelope} is_final={is_final}/>
      }
    </ul>
  </div>
}

view EnvelopeRow(id: Str, envelope: OwnEnvelope, is_final: Bool) {
  live decision = calls.deciding_on(Text(envelope.mark else ""))
  live name = envelope.to.name
  live verb = if is_final { "Read or print" } else { "Print" }

  action open_sheet() {
    skip if running

    var mark_or_id = copy envelope.mark
    if mark_or_id is none and is_final { mark_or_id = copy envelope.recipient_id }
    if mark_or_id is none {
      to = copy envelope.to
      await Server.envelopes.add_marks(id)
      shown = await Server.wishes.one(id)
      mark_or_id = shown.envelopes.first_where(it => it.to == to)?.mark
    }

    if mark_or_id is some(it) { router.push("/my-pieces/{id}/envelopes/{it}") }
  }

  <li>
    <div>
      <span>"For {@name}"</span>
      if envelope.mark is some(mark) {
        <label>
          <input
            type="checkbox"
            checked={envelope.is_sealed}
            disabled={is_final}
            on.change={await Server.envelopes.set_sealed(id, @decision.seen, checked)}
          />
          <span>"It's sealed, and marked " <strong class="mark">{mark}</strong></span>
        </label>
      }
    </div>
    <button aria-label="{@verb} the message for {@name}" on.click={open_sheet()}>
      <Icon name={icons.printer}/>{@verb}
    </button>
  </li>
}
