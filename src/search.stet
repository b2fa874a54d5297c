// Whether what a therapist types matches a person.
import unicode
import ../share/standing { Contact }

// `words` has no capitals, and no spaces at its ends. `digits` is none unless what was typed could
// be part of a phone number.
pub type Search { words: Text, digits: Text? }

// Returns none if too little or too much was typed.
pub fn Search.of(typed: Str) -> Search? {
  if not (2 <= unicode.trim(typed).char_count() <= 300) { return none }
  digits = digits_in(typed)
  is_number = digits.size >= 4 and not typed.chars.any(unicode.is_letter)
  Search { words: unicode.name_key(typed), digits: if is_number { digits } else { none } }
}

// A Contact has no message, and no mark unless its envelope is sealed.
pub fn Search.matches(self, person: Contact) -> Bool {
  @is_within(person.name)
    or (person.email is some(email) and @is_within(email))
    or (person.phone is some(phone) and @is_in_number(phone))
    or (person.envelope is some(mark) and @is_mark(mark))
}

fn Search.is_within(self, text: Str) -> Bool { unicode.name_key(text).contains(@words) }

fn Search.is_in_number(self, phone: Str) -> Bool {
  @digits is some(digits) and digits_in(phone).contains(digits)
}

fn Search.is_mark(self, mark: Str) -> Bool {
  key = unicode.name_key(mark)
  @words == key or @words == key.replace("-", "")
}

fn digits_in(text: Str) -> Text {
  var digits = ""
  for character in text.chars {
    if unicode.digit_value(character) is some(digit) { digits.add("{digit}") }
  }

  digits
}
