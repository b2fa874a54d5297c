import codec

// An id from `tx.new_id` has a counter in it, which would tell a recipient how much had been saved
// that they can't see.
pub fn random() -> Text { codec.hex(Random.bytes(16)) }
