// What the therapists have to tell people who have no email.
import calls { Seen }
import server/backend { Now, Staff }
import ../share/identity { is_same_name }
import ../share/standing { Contact }
import ./access
import ./gift { Gift }
import ./labels { Label, label_for }
import ./standings { contact_for, standing_of }
import ./state { CollectionTime, State, TakeBack }
import ./turns

pub type News = taken_back | time_canceled(CollectionTime) | offer | offer_after_take_back

// A piece may have one entry for the person it's offered to, and one for each take-back. Only those
// have a `take_back_id`. `piece` is none if it was removed after it was taken back.
pub data Entry { piece_id: Text, take_back_id: Text?, piece: Label?, contact: Contact, news: News }

// Those who might come for nothing are first.
export query list(staff: Staff, db: State, now: Now) -> List<Entry> {
  // Apart from those who had accepted, it has only people whose turn it is.
  claim if succeeds {
    every entry in result {
      entry.news is :taken_back
        or entry.contact == standing_of(db.gifts.row(entry.piece_id), now).recipient()
    }
  }

  // Nobody who has news is left out.
  claim if succeeds {
    every id: Text {
      if news_due(db, id, now) is some(news) {
        any entry in result { entry.piece_id == id and entry.news == news }
      }
    }
  }

  // Nobody is to be told not to come for a piece that they're being asked about.
  claim if succeeds {
    every entry in result {
      if entry.news is :taken_back
          and db.gifts.row(entry.piece_id) is some(gift)
          and gift.acceptance is none
          and gift.offered_to(now) is some(to)
          and not to.handle.is_email {
        take_back_of(db, entry) is some(take_back)
          and not (take_back.handle == to.handle and is_same_name(take_back.name, to.name))
      }
    }
  }

  // One way or the other, everyone whose piece was taken back is still to hear of it.
  claim if succeeds {
    every key: (Text, Text) {
      if db.take_backs.row(key) is not none {
        any entry in result {
          entry.piece_id == key.0
            and (entry.news is :offer_after_take_back
              or (entry.news is :taken_back and entry.take_back_id == key.1))
        }
      }
    }
  }

  entries = taken_back_entries(db, staff, now) + current_entries(db, staff, now)
  entries.sorted_by(entry => (entry.news is :offer, entry.piece?.number else 0))
}

// allow(mass-assignment): what was seen is only compared.
export mutation tick(staff: Staff, edit db: State, now: Now, seen: Seen<Entry>) {
  id = seen.value.piece_id
  entry = find_entry(db, staff, id, seen.value.take_back_id, now)
    else fail calls.invalid("That has been ticked already, or is no longer true.")
  seen.check_unchanged(entry)
  match entry.news {
    :taken_back => db.take_backs.remove((id, entry.take_back_id else panic("it's for a take-back")))
    :time_canceled(_) => db.gifts.put(id, gift_of(db, staff, id).with_cancellation_told())
    :offer | :offer_after_take_back =>
      turns.record(edit db, id, gift_of(db, staff, id), :told_of_offer(now))
  }
}

fn find_entry(db: State, staff: Staff, id: Text, take_back_id: Text?, now: Moment) -> Entry? {
  key = (id, take_back_id else return current_entry(db, staff, id, now))
  taken_back_entry(db, key, try db.take_backs.get(key), now)
}

fn gift_of(db: State, staff: Staff, id: Str) -> Gift {
  access.any_gift(db, staff, id) else panic("its entry came from a gift")
}

// ## The person to whom a piece is offered

fn current_entries(db: State, staff: Staff, now: Moment) -> List<Entry> {
  claim if succeeds {
    every entry in result {
      entry.news is not :taken_back
        and entry.contact == standing_of(db.gifts.row(entry.piece_id), now).recipient()
    }
  }

  claim if succeeds {
    every id: Text {
      if news_due(db, id, now) is some(news) {
        any entry in result { entry.piece_id == id and entry.news == news }
      }
    }
  }

  with_news(db, staff, now).filter_map(id => current_entry(db, staff, id, now))
}

fn with_news(db: State, staff: Staff, now: Moment) -> List<Text> {
  claim every id: Text { result.has(id) == (news_due(db, id, now) is not none) }

  access.all_gift_ids(db, staff).filter(id => current_news(db, id, now) is not none)
}

fn current_entry(db: State, staff: Staff, id: Str, now: Moment) -> Entry? {
  claim if succeeds { result?.news == news_due(db, id, now) }
  claim if succeeds and result is some(entry) { entry.piece_id == id }

  gift = try access.any_gift(db, staff, id)
  contact = contact_for(try gift.offered_to(now))
  news = try current_news(db, id, now)
  Entry { piece_id: id, take_back_id: none, piece: label_for(db, id), contact, news }
}

fn current_news(db: State, id: Str, now: Moment) -> News? {
  spec saved = db.gifts.row(id)
  claim result == news_due(db, id, now)
  claim if result is not none {
    saved?.offered_to(now) is not none and saved?.is_handed_over() == false
  }

  // With `Gift.time_to_tell`, this leaves no offer that nobody is to tell them of.
  claim if saved?.offered_to(now)?.handle.is_email == false
      and saved?.acceptance is none
      and saved?.notice == :unsent {
    result is some(:offer | :offer_after_take_back)
  }

  gift = try db.gifts.get(id)
  recipient = try gift.offered_to(now)
  if gift.acceptance is some(given) {
    return if gift.is_handed_over() { none } else { :time_canceled(try given.untold_cancellation) }
  }

  if recipient.handle.is_email { return none }
  if follows_take_back(db, id, gift, now) { return :offer_after_take_back }
  if gift.notice is :unsent { :offer } else { none }
}

fn follows_take_back(db: State, id: Str, gift: Gift, now: Moment) -> Bool {
  claim result == any key: (Text, Text) {
    key.0 == id and db.take_backs.row(key) is some(it) and is_offered_again(it, gift, now)
  }

  db.take_backs.all().under(id).values().any(it => is_offered_again(it, gift, now))
}

spec fn news_due(db: State, id: Str, now: Moment) -> News? {
  is_again = any key: (Text, Text) {
    key.0 == id
      and db.take_backs.row(key) is some(it)
      and is_offered_again(it, db.gifts.row(id), now)
  }

  if is_again { return :offer_after_take_back }
  gift = try db.gifts.row(id)
  has_email = (try gift.offered_to(now)).handle.is_email
  match gift.acceptance {
    none if not has_email and gift.notice is :unsent => :offer
    some(given) if given.handed_over_at is none => :time_canceled(try given.untold_cancellation)
    else => none
  }
}

// ## Those from whom a piece was taken back

fn taken_back_entries(db: State, staff: Staff, now: Moment) -> List<Entry> {
  claim every entry in result {
    entry.news is :taken_back
      and take_back_of(db, entry) is some(it)
      and not is_offered_again(it, db.gifts.row(entry.piece_id), now)
  }

  claim every key: (Text, Text) {
    if db.take_backs.row(key) is some(it) and not is_offered_again(it, db.gifts.row(key.0), now) {
      any entry in result { entry.piece_id == key.0 and entry.take_back_id == key.1 }
    }
  }

  access.take_backs(db, staff).filter_map(((key, it)) => taken_back_entry(db, key, it, now))
}

// Returns none while the piece is offered to them again, since the offer's entry says both.
fn taken_back_entry(db: State, key: (Text, Text), take_back: TakeBack, now: Moment) -> Entry? {
  (piece_id, take_back_id) = key
  if is_offered_again(take_back, db.gifts.get(piece_id), now) { return none }
  contact = Contact { ..contact_for(take_back.recipient), envelope: none }
  Entry { piece_id, take_back_id, piece: label_for(db, piece_id), contact, news: :taken_back }
}

// Whether that person has to answer afresh, and only a therapist can ask them.
fn is_offered_again(take_back: TakeBack, saved: Gift?, now: Moment) -> Bool {
  saved?.acceptance is none
    and saved?.offered_to(now) is some(recipient)
    and not recipient.handle.is_email
    and take_back.is_for(recipient)
}

spec fn take_back_of(db: State, entry: Entry) -> TakeBack? {
  db.take_backs.row((entry.piece_id, try entry.take_back_id))
}
