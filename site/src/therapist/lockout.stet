// Tells a therapist that a piece is waiting for someone who can't get in.
import widgets/toasts
import ../../../src/people { Person }
import ../../../src/pieces { ListedPiece }

fn why(person: Person) -> Str {
  match (person.is_invited, person.is_disabled) {
    (true, false) => "hasn't taken up their invitation."
    (true, true) =>
      "hasn't taken up their invitation, and can't sign in, since their account is disabled."
    (false, _) => "can't sign in, since their account is disabled."
  }
}

pub view LockoutLine(piece: ListedPiece, locked_out: [Person]) {
  (:offered(to) | :accepted(to)) = piece.standing else return
  email = to.email else return
  person = locked_out.first_where(it => it.email.equals_no_case_ascii(email)) else return

  <p class="lockout">
    <span class="danger">"{to.name} {why(person)}"</span>
    if person.is_invited and not person.is_disabled and person.may_change {
      " "
      <button
        class="link screen-only"
        aria-label="Send a fresh invitation to {to.name}"
        on.click={
          await Server.people.invite_again(person.id)
          toasts.show("A new invitation is on its way.", kind: :success)
        }
      >
        "Send a fresh invitation"
      </button>
    }
  </p>
}
