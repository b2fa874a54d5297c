const al = Contact {
  name: "Al",
  email: none,
  phone: "555 0101",
  postal_address: "4 Quay Lane",
  envelope: "K7M-4QX",
}

const alice = Contact { name: "Alice Ward", email: "alice@example.com", phone: "(020) 7946-0101" }
const zoe = Contact { name: "Zoë Οδυσσέας", email: none, phone: "٥٥٥ ٠١٧٧" }

fn found(typed: Str) -> List<Text> {
  search = Search.of(typed) else panic("it's long enough")
  [al, alice, zoe].filter(person => search.matches(person)).map(person => copy person.name)
}

test "a name or an email matches any part, whatever the capitals and the spaces at the ends" {
  expect found(each("al", " AL ", "\u{a0}aL\t")) == [al.name, alice.name]
  expect found(each("ALICE@", "ce wa", "example.com")) == [alice.name]
  expect found(each("ZOË", "zoe\u{308}", "ΟΔΥΣ", "ΈΑΣ")) == [zoe.name]
  expect found(each("a l", "ward alice", "zoe", "a.", "%%")).is_empty()
}

test "a number matches four or more digits in a row, with no letters" {
  expect found(each("5550101", "555-0101", "+5 5 5 0 1 0", "５５５０１０１")) == [al.name]
  expect found(each("7946 0101", "0207")) == [alice.name]
  expect found("0101") == [al.name, alice.name]
  expect found("555 0177") == [zoe.name]
  expect found(each("101", "1-0-1", "tel 0101", "тел 0101", "555 101", "05550101", "--")).is_empty()
}

test "a mark matches only whole, with or without its hyphen" {
  expect found(each("K7M-4QX", "k7m-4qx", "k7m4qx", " K7M4QX ")) == [al.name]
  expect found(each("K7M", "7M-4QX", "K7M-4QX2", "K7-M4QX", "K7M 4QX")).is_empty()
}

expect found("Quay").is_empty()

test "a search has from 2 to 300 characters, apart from the spaces at its ends" {
  letter = each("a", "é", "\u{1f337}")
  expect Search.of(" {letter.repeat(each(0, 1, 301))}  ") is none
  expect Search.of(" {letter.repeat(each(2, 300))}  ") is not none
}
