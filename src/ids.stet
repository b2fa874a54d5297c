import codec

// An id from `tx.new_id` has a counter in it, which would tell a recipient how much had been saved
// that they can't see.
pub fn random() -> Text { codec.hex(Random.bytes(16)) }

// It has no vowels, so that no mark spells a name, and nothing that looks like a 0 or a 1.
const mark_letters = "23456789BCDFGHJKMNPQRSTVWXZ"

// A mark for an envelope, such as K7M-4QX, which has nothing to do with what's inside.
pub fn new_mark(unlike: [Text]) -> Text {
  claim not unlike.has(result)

  loop {
    mark = "{three_letters()}-{three_letters()}"
    if not unlike.has(mark) { return mark }
  }
}

fn three_letters() -> Text {
  var letters = ""
  for _ in 0..3 { letters.push(mark_letters[Random.below(mark_letters.size)]) }
  letters
}
