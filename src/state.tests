// These tests break each of State's rules and invariants on purpose. The mutations never do, so
// nothing else would notice if one were weakened or removed.
import ../share/identity { address_of, Handle, handle_for_name }
import ../share/texts { Phone, PostalAddress }
import ./account { person }
import ./gift { Acceptance, Collection, Opening, Recipient, Recording, Timing, Wishes }

fn bowl_by(maker_id: Str) -> Piece {
  details = Details { title: "Bowl", medium: :pottery, description: "", shelf: "" }
  Piece { number: 1, maker_id, details }
}

fn handle_of(name: Str) -> Handle { address_of(name).handle() }

fn recipient(name: UserName) -> Recipient {
  Recipient { name, handle: handle_of(name), place: name[0] }
}

fn gift_for(first: UserName, second: UserName, timing: Timing = :straight_away) -> Gift {
  Gift { wishes: Wishes { first: recipient(first), second: recipient(second), timing } }
}

fn write_to(edit db: State, name: Str, message: Message) {
  db.messages.put(("bowl", handle_of(name)), Private(name, message))
}

fn erase(edit db: State, name: Str) { db.messages.remove(("bowl", handle_of(name))) }

// May has made a bowl, which is for Ann or else Bo. Each person's address is just their name.
fn sample_state() -> State {
  var sample = State {}
  sample.pieces.insert("bowl", bowl_by("may"))
  sample.gifts.insert("bowl", gift_for("ann", "bo"))
  for id in ["ann", "bo", "may", "tess"] { sample.people.insert(id, person("Someone", id)) }
  sample
}

fn with_message_to(name: Str) -> State {
  var sample = sample_state()
  write_to(edit sample, name, "With love")
  sample
}

// Returns whether the rules let this person make the edit. Tess is the therapist.
fn is_allowed(user_id: Str, make_edit: fn(edit State)) -> Bool {
  is_allowed_from(sample_state(), user_id, make_edit)
}

// The same, where the edit is to change the bowl's gift from one thing to another.
fn may_change(user_id: Str, from: Gift, to: Gift) -> Bool {
  var before = sample_state()
  before.gifts.put("bowl", from)
  is_allowed_from(before, user_id, db => db.gifts.put("bowl", to))
}

fn is_allowed_from(before: State, user_id: Str, make_edit: fn(edit State)) -> Bool {
  role: Role = if user_id == "tess" { :therapist } else { :maker }
  var after = copy before, tx = saved_state.fake_tx(user_id, Moment.epoch(), role.rank())
  make_edit(edit after)
  saved_state.run_rules(before, after, edit tx)
  tx.broken_rule is none
}

test "only a therapist adds or removes someone else" {
  expect is_allowed("tess", db => db.people.remove("bo"))
  expect not is_allowed("may", db => db.people.remove("bo"))
}

test "nobody changes someone else's name" {
  expect is_allowed("ann", db => db.people.put("ann", person("Ann", "ann")))
  expect not is_allowed(each("may", "tess"), db => db.people.put("ann", person("Ann", "ann")))
}

test "only a therapist lists or edits a piece" {
  expect is_allowed("tess", db => db.pieces.put("jug", bowl_by("may")))
  expect not is_allowed("may", db => db.pieces.put("jug", bowl_by("may")))
  expect not is_allowed("may", db => db.pieces.put("bowl", Piece { ..bowl_by("may"), number: 2 }))
}

test "a piece's maker never changes" {
  expect not is_allowed("tess", db => db.pieces.put("bowl", bowl_by("tess")))
}

test "a person's address is their account's, and never changes" {
  expect not is_allowed(each("cy", "tess"), db => db.people.put("cy", person("Cy", "ann")))
  expect not is_allowed(each("bo", "tess"), db => db.people.put("bo", person("Bo", "ann")))
}

// Without an account, as above, a new person is refused whatever their address.
test "someone who has an account is first saved under its address, and no other" {
  email = each("cy@example.com", "ann@example.com")
  var tx = saved_state.fake_tx("tess", Moment.epoch(), Role.therapist.rank())
  member = members.add_account(edit tx, "cy@example.com", members.no_password(), database)
  before = sample_state()
  var after = copy before
  after.people.insert(member.id, person("Cy", email))
  saved_state.run_rules(before, after, edit tx)
  expect (tx.broken_rule is none) == (email == "cy@example.com")
}

test "a piece isn't removed while its maker has wishes for it" {
  expect not is_allowed("tess", db => db.pieces.remove("bowl"))
}

test "only its maker changes a piece's recipients, date or messages" {
  user_id = each("may", "tess", "ann", "")
  gift = each(gift_for("cy", "bo"), gift_for("ann", "cy"), gift_for("ann", "bo", :not_yet))
  is_maker = user_id == "may"
  expect is_allowed(user_id, db => db.gifts.put("bowl", gift)) == is_maker
  expect is_allowed(user_id, db => db.gifts.remove("bowl")) == is_maker

  written = with_message_to("ann")
  expect is_allowed_from(written, user_id, db => write_to(edit db, "ann", "Changed")) == is_maker
  expect is_allowed_from(written, user_id, db => write_to(edit db, "bo", "New")) == is_maker
  expect is_allowed_from(written, user_id, db => erase(edit db, "ann")) == is_maker
}

fn kept_until(day: Int, starts: Duration) -> Timing {
  :later(Opening { date: time.Date { year: 1970, month: 1, day }, starts: Moment.epoch() + starts })
}

test "the server may move the moment of a date that's still to come, and nothing else" {
  (waiting, moved) = (kept_until(2, 24h), kept_until(2, 32h))
  user_id = each("", "tess", "ann")
  expect may_change(user_id, gift_for("ann", "bo", waiting), gift_for("ann", "bo", moved))
    == (user_id == "")

  other = each(
    gift_for("cy", "bo", moved),
    gift_for("ann", "cy", moved),
    gift_for("ann", "bo", kept_until(3, 48h)),
    gift_for("ann", "bo", :straight_away),
  )

  expect not may_change("", gift_for("ann", "bo", waiting), other)
  (opened, shut_again) = (kept_until(1, 0h), kept_until(1, 8h))
  expect not may_change("", gift_for("ann", "bo", opened), gift_for("ann", "bo", shut_again))
}

test "a message belongs to the person it's saved under, whom the maker has named" {
  (ann, for_ann) = (handle_of("ann"), Private<Message>("ann", "Dear Ann"))
  expect is_allowed("may", db => db.messages.put(("bowl", ann), for_ann))
  expect not is_allowed("may", db => db.messages.put(("bowl", handle_of("bo")), for_ann))
  expect not is_allowed("may", db => write_to(edit db, "cy", "Dear Cy"))

  var no_wishes = sample_state()
  no_wishes.gifts.remove("bowl")
  expect not is_allowed_from(no_wishes, "may", db => db.messages.put(("bowl", ann), for_ann))
}

test "a message is erased when its recipient is no longer named" {
  (name, is_erased) = (each("ann", "bo"), each(true, false))
  gift: Gift? = each(some(gift_for("cy", "di")), none)
  is_saved = is_allowed_from(with_message_to(name), "may", db => {
    if gift is some(changed) { db.gifts.put("bowl", changed) } else { db.gifts.remove("bowl") }
    if is_erased { erase(edit db, name) }
  })

  expect is_saved == is_erased
  expect is_allowed_from(
    with_message_to(name),
    "may",
    db => db.gifts.put("bowl", gift_for("bo", "ann")),
  )
}

fn accepted_by(name: Str, gift: Gift, collection: Collection = Collection {}) -> Gift {
  Gift { ..gift, acceptance: Acceptance { by: handle_of(name), collection } }
}

test "only the person a piece is offered to declines it, and that stands" {
  user_id = each("ann", "bo", "may", "tess")
  (offered, not_yet) = (gift_for("ann", "bo"), gift_for("ann", "bo", :not_yet))
  declined = offered.declined(handle_of("ann"))
  expect may_change(user_id, offered, declined) == (user_id == "ann")
  expect not may_change(user_id, not_yet, not_yet.declined(handle_of("ann")))
  expect not may_change(user_id, offered, declined.declined(handle_of("bo")))
  expect not may_change(user_id, declined, offered)
}

test "only the person a piece is offered to accepts it" {
  user_id = each("ann", "bo", "may", "tess")
  (offered, not_yet) = (gift_for("ann", "bo"), gift_for("ann", "bo", :not_yet))
  accepted = accepted_by("ann", offered)
  with_note = accepted_by("ann", offered, Collection { note: "Cy will come for it" })
  expect may_change(user_id, offered, accepted) == (user_id == "ann")
  expect may_change(user_id, accepted, with_note) == (user_id == "ann")
  expect may_change(user_id, accepted, accepted.declined(handle_of("ann"))) == (user_id == "ann")
  expect not may_change(user_id, not_yet, accepted_by("ann", not_yet))
}

test "nobody ends an acceptance while the piece is still offered to that person" {
  user_id = each("ann", "bo", "may", "tess", "")
  accepted = accepted_by("ann", gift_for("ann", "bo"))
  expect not may_change(user_id, accepted, gift_for("ann", each("bo", "cy")))
  expect may_change(user_id, accepted, accepted_by("ann", gift_for("ann", "cy")))
    == (user_id == "may")
}

test "an acceptance ends when the maker chooses someone else, or puts the piece off" {
  (accepted, not_yet) = (accepted_by("ann", gift_for("ann", "bo")), gift_for("ann", "bo", :not_yet))
  expect may_change("may", accepted, each(not_yet, gift_for("bo", "ann")))
  expect not may_change("may", accepted, accepted_by("ann", not_yet))
}

// Someone else is first, at Ann's address.
fn in_anns_place(name: UserName, gift: Gift) -> Gift {
  first = Recipient { ..recipient("ann"), name, predecessors: 1 }
  Gift { ..gift, wishes: Wishes { ..gift.wishes, first } }
}

test "someone else at the same address starts with no answer and no email" {
  offered = gift_for("ann", "bo")
  answered = each(accepted_by("ann", offered), offered.declined(handle_of("ann")), emailed(offered))
  expect may_change("may", answered, in_anns_place("cy", offered))
  expect not may_change("may", answered, in_anns_place("cy", answered))
  expect not may_change("may", answered, in_anns_place("ann", offered))
  expect not may_change(each("ann", "tess", ""), answered, in_anns_place("cy", offered))
}

test "putting someone else at one address leaves the other choice's decline" {
  both = gift_for("ann", "bo").declined(handle_of("ann")).declined(handle_of("bo"))
  for_cy = in_anns_place("cy", gift_for("ann", "bo"))
  expect may_change("may", both, Gift { ..for_cy, declined_by: [handle_of("bo")] })
  expect not may_change("may", both, for_cy)
}

// Ann is first, with no email.
fn by_phone(gift: Gift) -> Wishes {
  first = Recipient { ..recipient("ann"), handle: handle_for_name("ann"), phone: "555 0101" }
  Wishes { ..gift.wishes, first }
}

test "someone who loses their email keeps their answer, and needs telling afresh" {
  offered = gift_for("ann", "bo")
  answered = each(accepted_by("ann", offered), offered.declined(handle_of("ann")))
  expect may_change("may", answered, answered.with_wishes(by_phone(offered), Moment.epoch()))
  expect not may_change("may", answered, Gift { wishes: by_phone(offered) })
  expect not may_change("may", answered, Gift {
    wishes: by_phone(offered),
    declined_by: [handle_of("ann")],
  })

  expect not may_change("may", emailed(offered), emailed(Gift { wishes: by_phone(offered) }))
}

test "a therapist answers only for someone with a phone or a postal address, and on record" {
  (user_id, recorded_as) = (each("tess", "may", "bo"), each("tess", "may"))
  (phone, postal_address): (Phone?, PostalAddress?) = each((none, none), ("1", none), (none, "1"))
  timing: Timing = each(:straight_away, :not_yet)
  first = Recipient { ..recipient("ann"), phone, postal_address }
  second = Recipient { ..recipient("cy"), phone: "1" }
  offered = Gift { wishes: Wishes { first, second, timing } }
  recording = Recording { therapist_id: recorded_as, at: Moment.epoch() }
  accepted = Gift {
    ..offered,
    acceptance: Acceptance { by: first.handle, collection: Collection {}, recording },
  }

  declined = offered.declined_for(first, recording)
  may_answer =
    user_id == "tess" and timing is :straight_away and (phone, postal_address) != (none, none)
  for answered in [accepted, declined] {
    expect may_change(user_id, offered, answered) == (may_answer and recorded_as == "tess")
  }

  for wrong in [
    accepted_by("ann", offered),
    offered.declined(first.handle),
    declined.declined_for(second, recording),
  ] {
    expect not may_change(user_id, offered, wrong)
  }

  expect not may_change(user_id, accepted, accepted_by("ann", offered))
  expect not may_change(user_id, declined, offered.declined(first.handle))
  booked = accepted_by("ann", offered, Collection { time_id: "noon" })
  expect may_change(user_id, accepted_by("ann", offered), booked) == may_answer
}

test "a maker can't move an acceptance from one address to another" {
  accepted = accepted_by("ann", gift_for("ann", "bo"))
  first = Recipient { ..recipient("cy"), place: recipient("ann").place }
  for_cy = Gift { wishes: Wishes { ..accepted.wishes, first } }
  expect may_change("may", accepted, for_cy)
    and not may_change("may", accepted, accepted_by("cy", for_cy))
}

fn emailed(gift: Gift) -> Gift { Gift { ..gift, notice: :sent(Moment.epoch()) } }

test "when a piece is passed on or put off, its recipient has to be told afresh" {
  told = emailed(gift_for("ann", "bo"))
  (user_id, changed) = each(
    ("ann", told.declined(handle_of("ann"))),
    ("may", gift_for("cy", "bo")),
    ("may", gift_for("ann", "bo", :not_yet)),
  )

  expect may_change(user_id, told, changed) and not may_change(user_id, told, emailed(changed))
  expect may_change("may", told, emailed(gift_for("ann", "cy")))
}

test "only its maker adds or changes the details of someone whose piece is taken back" {
  user_id = each("may", "tess", "ann", "")
  take_back = TakeBack { recipient: recipient("ann"), handle: handle_of("ann"), name: "ann" }
  expect is_allowed(user_id, db => db.take_backs.put(("bowl", "1"), take_back))
    == (user_id == "may")
}

test "only a therapist says when and where to collect" {
  user_id = each("tess", "may")
  noon = time.TimeOfDay { hour: 12, minute: 0, second: 0, ms: 0 }
  when = CollectionTime { date: time.date(Moment.epoch()), from: noon, until: noon.plus(1h) }
  expect is_allowed(user_id, db => db.times.put("noon", when)) == (user_id == "tess")
  expect is_allowed(user_id, db => { db.place.phone = "555 0100" }) == (user_id == "tess")
}

fn handed_over_to(name: Str, gift: Gift) -> Gift {
  acceptance = Acceptance { by: handle_of(name), collection: Collection {} }
  Gift { ..gift, acceptance: Acceptance { ..acceptance, handed_over_at: Moment.epoch() } }
}

test "only a therapist hands a piece over, to the person who has accepted it" {
  user_id = each("tess", "ann", "may")
  (offered, not_yet) = (gift_for("ann", "bo"), gift_for("ann", "bo", :not_yet))
  (accepted, gone) = (accepted_by("ann", offered), handed_over_to("ann", offered))
  expect may_change(user_id, accepted, gone) == (user_id == "tess")
  expect may_change(user_id, gone, accepted) == (user_id == "tess")
  expect not may_change(user_id, offered, gone)
  expect not may_change(user_id, accepted_by("ann", not_yet), handed_over_to("ann", not_yet))
}

test "wishes and messages are final once a piece is handed over" {
  gone = handed_over_to("ann", gift_for("ann", "bo"))
  expect not may_change("may", gone, handed_over_to("ann", gift_for("ann", "cy")))
  var before = with_message_to("ann")
  before.gifts.put("bowl", gone)
  expect not is_allowed_from(before, "may", db => write_to(edit db, "ann", "Changed"))
}

test "a piece's details and photo are final once it's handed over" {
  is_gone = each(false, true)
  var before = sample_state(), retitled = bowl_by("may")
  gift = gift_for("ann", "bo")
  before.gifts.put(
    "bowl",
    if is_gone { handed_over_to("ann", gift) } else { accepted_by("ann", gift) },
  )
  retitled.details.title = "Jug"
  expect is_allowed_from(before, "tess", db => db.pieces.put("bowl", retitled)) != is_gone
  expect is_allowed_from(before, "tess", db => db.pieces.put("jug", retitled))
}
