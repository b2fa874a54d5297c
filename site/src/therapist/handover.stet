// What a therapist is told to do with a piece, and the buttons that record it.
import calls
import locale
import widgets/dialog
import widgets/toasts
import ../../../src/notices
import ../../../src/pieces { ListedPiece }
import ../../../src/visits { Visit }
import ../time_words
import ../../../src/handovers
import ./contact { with_envelope }

pub fn what_to_do(piece: ListedPiece) -> Text {
  match piece.standing {
    :no_wishes => "{piece.maker} hasn't said who it's for."
    :undecided => "{piece.maker} is still deciding."
    :waiting(date) => "Keep it until {locale.date(date, :long)}."
    :offered(to) => "It's offered to {to.name}, who hasn't answered yet."
    :accepted(by) => describe_visit(by.name, piece.visit)
    :handed_over(to, at) => "It was handed over to {to.name} on {locale.moment_date(at, :long)}."
    :declined => "Everyone whom {piece.maker} named has declined."
  }
}

fn describe_visit(name: Str, visit: Visit) -> Text {
  match visit {
    :unbooked => "{name} has accepted, and hasn't chosen a time."
    :booked(when) => "{name} is coming on {time_words.in_full(when)}."
    :missed(when) => "{name} was due on {time_words.day(when.date)}, and needs a new time."
    :canceled => "{name}'s time was canceled, so they need a new one."
  }
}

pub view HandOverButton(piece: ListedPiece, ...button) {
  live decision = calls.deciding_on(piece.standing)

  action hand_over() {
    skip if running

    to = piece.standing.recipient() else return
    checks = "Check that its tag says No. {piece.number}, and that they're collecting for {to.email else to.name}."
    is_sure = await dialog.confirm(
      "Hand {piece.details.title} over to {to.name}?",
      detail: with_envelope(checks, to),
      accept: "It's handed over",
    )
    if is_sure { await Server.handovers.record(piece.id, @decision.seen) }
  }

  <button aria-label="Hand over {piece.details.title}" on.click={hand_over()} ...>
    "Hand over"
  </button>
}

pub view UndoButton(piece: ListedPiece) {
  live decision = calls.deciding_on(piece.standing)

  action undo() {
    skip if running

    question = "Is {piece.details.title} still in the art room?"
    if await dialog.confirm(question, accept: "Yes, it's still here") {
      await Server.handovers.undo(piece.id, @decision.seen)
    }
  }

  <button class="link" on.click={undo()}>"That was recorded by mistake"</button>
}

// Whether the person to whom a piece is offered has been told.
pub view NoticeLine(piece: ListedPiece) {
  has_email = piece.standing.recipient()?.email is not none

  <p class="notice">
    match piece.notice {
      :sent(at) if not has_email => <span class="muted">
        "Contacted on {locale.moment_date(at, :long)}."
      </span>
      _ if not has_email => <span class="muted">"They haven't been contacted yet."</span>
      :unsent | :sending => <span class="muted">"Their email hasn't gone yet."</span>
      :sent(at) => <span class="muted">"Emailed on {locale.moment_date(at, :long)}."</span>
      :failed => <span class="danger">"Their email couldn't be sent."</span>
    }
    if has_email and piece.notice is :sent(_) | :failed {
      " "
      <button
        class="link screen-only"
        aria-label="Email again about {piece.details.title}"
        on.click={
          await Server.notices.remind(piece.id)
          toasts.show("Another email is on its way.", kind: :success)
        }
      >
        "Email again"
      </button>
    }
  </p>
}
