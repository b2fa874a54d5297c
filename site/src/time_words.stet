// A collection time, in words.
import locale
import time
import ../../src/times { CollectionTime }

pub fn day(date: time.Date) -> Text { locale.date(date, :full) }

pub fn hours(when: CollectionTime) -> Text {
  "{locale.time(when.from)} to {locale.time(when.until)}"
}

pub fn in_full(when: CollectionTime) -> Text { "{day(when.date)}, {hours(when)}" }
