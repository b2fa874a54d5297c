// Tells someone that a piece which they'd accepted has been taken back. Otherwise they could travel
// to the art room for nothing.
import server/backend { Tx }
import ./gift { Gift, Recipient, Wishes }
import ./ids
import ./notices
import ./state { State, TakeBack }

// Call this once the maker has changed or cleared the wishes that `before` had.
pub fn follow_change(edit db: State, edit tx: Tx, id: Str, before: Gift) {
  // Nobody who has no email loses an acceptance without being listed.
  spec holder =
    (old db).gifts.row(id)?.wishes.find(before.next_in_line()) else before.next_in_line()
  spec has_lost_it = before.acceptance is not none and (old db).gifts.row(id)?.acceptance is none
  claim if succeeds and has_lost_it and holder?.handle.is_email == false {
    any key: (Text, Text) { key.0 == id and db.take_backs.row(key)?.recipient == holder }
  }

  after = db.gifts.get(id)
  if after?.wishes is some(wishes) { follow_names(edit db, id, before.wishes, wishes) }
  if before.acceptance is none or after?.acceptance is not none { return }

  was = before.next_in_line() else panic("it was their turn when they accepted")
  recipient = after?.wishes.find(was) else was
  if recipient.handle.is_email {
    notices.queue(edit tx, :taken_back, id, recipient)
  } else {
    take_back = TakeBack { recipient, handle: recipient.handle, name: recipient.name }
    db.take_backs.insert((id, ids.random()), take_back)
  }
}

// Erases this person's take-backs of the piece, for `turns.record`.
pub fn forget(edit db: State, id: Str, recipient: Recipient) {
  claim every key: (Text, Text) {
    db.take_backs.row(key) is none or db.take_backs.row(key) == (old db).take_backs.row(key)
  }

  for (key, take_back) in db.take_backs.all().under(id).to_list() {
    if take_back.is_for(recipient) { db.take_backs.remove(key) }
  }
}

fn follow_names(edit db: State, id: Str, earlier: Wishes, wishes: Wishes) {
  claim every key: (Text, Text) {
    db.take_backs.row(key)?.recipient == (old db).take_backs.row(key)?.recipient
      and if key.0 != id { db.take_backs.row(key) == (old db).take_backs.row(key) }
  }

  for (key, take_back) in db.take_backs.all().under(id).to_list() {
    was = earlier.recipient_at(take_back.handle) else continue
    if take_back.is_for(was) and wishes.find(was) is some(same) {
      db.take_backs.put(key, TakeBack { ..take_back, handle: same.handle, name: same.name })
    }
  }
}
