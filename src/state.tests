// These tests break each rule in `State.rules` on purpose. The mutations never do, so nothing else
// would notice if a rule were weakened or removed.

fn bowl_by(maker_id: Str) -> Piece {
  details = Details { title: "Bowl", medium: :pottery, description: "", shelf: "" }
  Piece { number: 1, maker_id, details }
}

// May has made a bowl.
fn sample_state() -> State {
  var sample = State {}
  sample.pieces.insert("bowl", bowl_by("may"))
  sample
}

// Returns whether the rules let this person make the edit. Tess is the therapist.
fn is_allowed(user_id: Str, make_edit: fn(edit State)) -> Bool {
  role: Role = if user_id == "tess" { :therapist } else { :maker }
  before = sample_state()
  var after = copy before, tx = saved_state.fake_tx(user_id, Moment.epoch(), role.rank())
  make_edit(edit after)
  saved_state.run_rules(before, after, edit tx)
  tx.broken_rule is none
}

test "only a therapist can set someone else's name" {
  expect is_allowed(each("ann", "tess"), db => db.names.put("ann", "Ann"))
  expect not is_allowed("may", db => db.names.put("ann", "Ann"))
}

test "only a therapist lists or edits a piece" {
  expect is_allowed("tess", db => db.pieces.put("jug", bowl_by("may")))
  expect not is_allowed("may", db => db.pieces.put("jug", bowl_by("may")))
  expect not is_allowed("may", db => db.pieces.remove("bowl"))
}

test "a piece's maker never changes" {
  expect not is_allowed("tess", db => db.pieces.put("bowl", bowl_by("tess")))
}
