// Where things are on the maker's form, whose two choices have the same labels.
import test_tabs { BrowserTab, css }

pub table Step | selector: Str {
  first        | ".first-choice"
  second       | ".second-choice"
}

pub table Field  | selector: Str {
  name           | ".pair > :first-child input"
  email          | "[type=email]"
  phone          | "[type=tel]"
  postal_address | ".reach textarea"
  message        | ".letter"
  same_person    | "[value=same_person]"
  someone_else   | "[value=someone_else]"
  confirmation   | ".alert [type=checkbox]"
}

pub fn Step.field(self, field: Field) -> Text { css("{@selector} {field.selector}") }

pub fn in_first(field: Field) -> Text { Step.first.field(field) }

pub fn in_second(field: Field) -> Text { Step.second.field(field) }

pub const not_yet = css("[value=not_yet]")
pub const straight_away = css("[value=straight_away]")
pub const on_a_date = css("[value=later]")

// Types what `choice(name)` has.
pub fn fill_in(tab: BrowserTab, step: Step, name: Str) {
  tab.type(step.field(:name), name)
  tab.type(step.field(:email), "{name.lower_ascii()}@example.com")
  tab.type(step.field(:message), "Dear {name}, with love.")
}

// Each question about who someone is.
pub fn who_is_asked(tab: BrowserTab) -> List<Text> { tab.texts(css(".new-name legend")) }

// The words beside each box that has to be ticked before a save.
pub fn confirmations(tab: BrowserTab) -> List<Text> { tab.texts(css("form label.alert")) }

// What the form says will happen.
pub fn outcome(tab: BrowserTab) -> List<Text> { tab.texts(css(".outcome p")) }
