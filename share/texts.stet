// The kinds of text that people type, with their limits. A form shows the message that follows each
// `where`.

pub type UserName = Text
  where not it.is_blank() and it.char_count() <= 100, "Enter a name of up to 100 characters."

pub type Title = Text
  where not it.is_blank() and it.char_count() <= 100, "Enter a title of up to 100 characters."

pub type Line = Text where it.char_count() <= 100, "Keep this to 100 characters."
pub type Paragraph = Text where it.char_count() <= 500, "Keep this to 500 characters."

pub type Phone = Text where it.char_count() <= 40, "Keep the number to 40 characters."
pub type PostalAddress = Text where it.char_count() <= 300, "Keep the address to 300 characters."

pub type Message = Text where it.char_count() <= 10_000, "Keep the message to 10,000 characters."
