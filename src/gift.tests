import ../share/identity { address_of, handle_for_name }

const ann = Recipient { name: "Ann", handle: address_of("ann@example.com").handle(), place: 0 }
const bo = Recipient { name: "Bo", handle: address_of("bo@example.com").handle(), place: 1 }
const cy = Recipient { name: "Cy", handle: address_of("cy@example.com").handle(), place: 2 }

const birthday = time.Date { year: 2027, month: 6, day: 12 }
const midnight = birthday.start_of_day()

fn for_ann_then_bo(timing: Timing) -> Gift {
  Gift { wishes: Wishes { first: ann, second: bo, timing } }
}

fn for_the_birthday() -> Gift {
  for_ann_then_bo(:later(Opening { date: birthday, starts: midnight }))
}

test "a piece is offered from the first moment of its date, and no sooner" {
  gift = for_the_birthday()
  expect gift.offered_to(midnight - 1ms) is none
    and not gift.has_reached(ann.handle, midnight - 1ms)
  expect gift.offered_to(midnight) == ann and gift.has_reached(ann.handle, midnight)
}

test "a piece whose maker is still deciding is never offered" {
  expect for_ann_then_bo(:not_yet).offered_to(midnight + 876_000h) is none
}

test "a piece passes to the second choice, and then to nobody" {
  gift = for_ann_then_bo(:straight_away)
  expect not gift.has_reached(bo.handle, midnight)
  passed_on = gift.declined(ann.handle)
  expect passed_on.offered_to(midnight) == bo
  expect [ann, bo, cy].map(it => passed_on.has_reached(it.handle, midnight)) == [true, true, false]
  expect passed_on.declined(bo.handle).offered_to(midnight) is none
}

test "a new first choice goes ahead of a second choice who had been offered the piece" {
  passed_on = for_ann_then_bo(:straight_away).declined(ann.handle)
  changed = passed_on.with_wishes(Wishes { ..passed_on.wishes, first: cy }, midnight)
  expect changed.offered_to(midnight) == cy and not changed.has_reached(bo.handle, midnight)
}

test "an acceptance outlasts a new second choice, but not a swap or a later date" {
  acceptance = Acceptance { by: ann.handle, collection: Collection {} }
  gift = Gift { ..for_ann_then_bo(:straight_away), acceptance }
  now = midnight - 24h
  expect gift.with_wishes(Wishes { ..gift.wishes, second: cy }, now).acceptance == acceptance
  expect gift.with_wishes(Wishes { ..gift.wishes, first: bo, second: ann }, now).acceptance is none
  expect gift.with_wishes(for_the_birthday().wishes, now).acceptance is none
}

test "capitals don't make another address, but a look-alike letter does" {
  expect address_of("Kate@Example.com") == address_of("kate@example.com")
  expect address_of("\u{212A}ate@example.com") != address_of("kate@example.com")
}

test "wishes that were saved before there were places give each choice their own" {
  (first, second) = (Recipient { ..ann, place: 0 }, Recipient { ..bo, place: 0 })
  upgraded = Wishes.upgrade(WishesV1 { first, second, timing: :straight_away })
  expect upgraded == for_ann_then_bo(:straight_away).wishes
}

fn with_no_email(name: UserName, was: Recipient) -> Recipient {
  Recipient { ..was, name, handle: handle_for_name(name) }
}

fn with_first(gift: Gift, first: Recipient) -> Gift {
  gift.with_wishes(Wishes { ..gift.wishes, first }, midnight)
}

test "someone who loses their email keeps their answer, and is told afresh if they have none" {
  told = Gift { ..for_ann_then_bo(:straight_away), notice: :sent(midnight) }
  by_phone = with_no_email("Ann", ann)
  expect with_first(told, by_phone).notice is :unsent
    and with_first(told, by_phone).time_to_tell() is none
  expect with_first(told.declined(ann.handle), by_phone).declined_by == [by_phone.handle]

  acceptance = Acceptance { by: ann.handle, collection: Collection { time_id: "noon" } }
  expect with_first(Gift { ..told, acceptance }, by_phone).acceptance
    == Acceptance { ..acceptance, by: by_phone.handle }
}

test "a decline by name outlasts being dropped, but not someone else taking that place" {
  al = with_no_email("Al", ann)
  declined = with_first(for_ann_then_bo(:straight_away), al).declined(al.handle)
  named_again = Recipient { ..with_no_email(" AL", al), place: 9 }
  expect with_first(with_first(declined, cy), named_again).offered_to(midnight) == bo

  replaced = with_first(declined, Recipient { ..with_no_email("Cy", al), predecessors: 1 })
  expect replaced.declined_by.is_empty()
}

test "an old decline at an address doesn't fall on someone named who is then given it" {
  al = with_no_email("Al", cy)
  for_al = with_first(for_ann_then_bo(:straight_away).declined(ann.handle), al)
  expect for_al.declined_by == [ann.handle]
  expect with_first(for_al, Recipient { ..al, handle: ann.handle }).offered_to(midnight)?.name
    == "Al"
}
