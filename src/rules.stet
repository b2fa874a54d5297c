// The tests that `State.rules` makes of a change. Each compares the saved data before and after it.
import server/saved_state { Tx }
import ./state { State }

fn is_by_maker(before: State, tx: Tx, piece_id: Str) -> Bool {
  before.pieces.get(piece_id)?.maker_id == tx.user_id
}

pub fn addresses_stay(before: State, after: State) -> Bool {
  after.people.all_changes(before.people, (_, was, is_now) => {
    was is none or is_now is none or was?.address == is_now?.address
  })
}

pub fn makers_stay(before: State, after: State) -> Bool {
  after.pieces.all_changes(before.pieces, (_, was, is_now) => {
    was is none or is_now is none or was?.maker_id == is_now?.maker_id
  })
}

pub fn pieces_with_wishes_stay(before: State, after: State) -> Bool {
  after.pieces.all_changes(before.pieces, (id, _, piece) => {
    piece is not none or not before.gifts.has(id)
  })
}

pub fn only_maker_changes_wishes(before: State, after: State, tx: Tx) -> Bool {
  after.gifts.all_changes(before.gifts, (id, was, is_now) => {
    was?.wishes == is_now?.wishes or is_by_maker(before, tx, id)
  })
}

pub fn only_maker_changes_messages(before: State, after: State, tx: Tx) -> Bool {
  after.messages.all_changes(before.messages, (key, _, _) => is_by_maker(before, tx, key.0))
}
