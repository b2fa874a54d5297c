// Recording that a piece has left the art room. Each call takes the standing that the therapist
// saw, so a screen that's behind can't record it against someone else.
import calls { Seen }
import server/backend { Now, Staff }
import ../share/standing { Standing }
import ./access
import ./gift { Acceptance, Gift }
import ./standings { standing_of }
import ./state { State }

export mutation record(staff: Staff, edit db: State, now: Now, id: Text, seen: Seen<Standing>) {
  claim succeeds
    == ((old db).pieces.row(id) is not none
      and seen.value == standing_of((old db).gifts.row(id), now)
      and seen.value is :accepted(_))
  claim if succeeds { db.gifts.row(id)?.acceptance?.handed_over_at == now }

  current = checked_standing(db, staff, id, seen, now)
  if current is not :accepted(_) {
    fail calls.invalid("A piece can only be handed over once, to someone who has accepted it.")
  }

  set_handed_over(edit db, staff, id, now)
}

// For a press on the wrong row.
export mutation undo(staff: Staff, edit db: State, now: Now, id: Text, seen: Seen<Standing>) {
  current = checked_standing(db, staff, id, seen, now)
  if current is not :handed_over(_, _) { fail calls.invalid("This piece hasn't been handed over.") }
  set_handed_over(edit db, staff, id, none)
}

fn checked_standing(
  db: State,
  staff: Staff,
  id: Str,
  seen: Seen<Standing>,
  now: Moment,
) -> Standing {
  current = standing_of(access.any_gift(db, staff, id), now)
  seen.check_unchanged(current)
  current
}

fn set_handed_over(edit db: State, staff: Staff, id: Str, handed_over_at: Moment?) {
  gift = access.any_gift(db, staff, id) else panic("its standing came from a gift")
  acceptance = gift.acceptance else panic("its standing came from an acceptance")
  db.gifts.put(id, Gift { ..gift, acceptance: Acceptance { ..acceptance, handed_over_at } })
}
