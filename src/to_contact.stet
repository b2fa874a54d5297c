// What the therapists have to tell people who have no email.
import calls { Seen }
import server/backend { Now, Staff }
import ../share/identity { is_same_name }
import ../share/standing { Contact }
import ./access
import ./account
import ./gift
import ./standings { contact_for, standing_of }
import ./state { State, TakeBack }
import ./take_backs
import ./turns

pub type News = gift.News

pub data Label { number: Int, title: Text, maker: Text }

// `piece` is none if it was removed after it was taken back.
pub data Entry { key id: Text, piece_id: Text, piece: Label?, contact: Contact, news: News }

// Those who might come for nothing are first.
export query list(staff: Staff, db: State, now: Now) -> List<Entry> {
  // Apart from those who had accepted, it has only people whose turn it is.
  claim if succeeds {
    every entry in result {
      entry.news is :taken_back
        or entry.contact == standing_of(db.gifts.row(entry.piece_id), now).recipient()
    }
  }

  // Nobody who has news is left out.
  claim if succeeds {
    every id: Text {
      if db.gifts.row(id)?.news(now) is some(news) {
        any entry in result {
          entry.piece_id == id
            and (entry.news == news or (news is :offer and entry.news is :offer_after_take_back))
        }
      }
    }
  }

  // Nobody is to be told not to come for a piece that they're being asked about.
  claim if succeeds {
    every entry in result {
      if entry.news is :taken_back
          and db.gifts.row(entry.piece_id) is some(gift)
          and gift.acceptance is none
          and gift.offered_to(now) is some(to)
          and not to.handle.is_email {
        db.take_backs.row((entry.piece_id, entry.id)) is some(take_back)
          and not (take_back.handle == to.handle and is_same_name(take_back.name, to.name))
      }
    }
  }

  // One way or the other, everyone whose piece was taken back is still to hear of it.
  claim if succeeds {
    every key: (Text, Text) {
      if db.take_backs.row(key) is not none {
        any entry in result {
          entry.piece_id == key.0
            and (entry.news is :offer_after_take_back
              or (entry.news is :taken_back and entry.id == key.1))
        }
      }
    }
  }

  entries = taken_back_entries(db, staff, now) + current_entries(db, staff, now)
  entries.sorted_by(entry => (entry.news is :offer, entry.piece?.number else 0))
}

fn taken_back_entries(db: State, staff: Staff, now: Moment) -> List<Entry> {
  claim every entry in result {
    entry.news is :taken_back
      and db.take_backs.row((entry.piece_id, entry.id)) is some(it)
      and not take_backs.is_offered_again(it, db.gifts.row(entry.piece_id), now)
  }

  claim every key: (Text, Text) {
    if db.take_backs.row(key) is some(it)
        and not take_backs.is_offered_again(it, db.gifts.row(key.0), now) {
      any entry in result { (entry.piece_id, entry.id) == key }
    }
  }

  access.take_backs(db, staff).filter_map(((key, it)) => taken_back_entry(db, key, it, now))
}

fn current_entries(db: State, staff: Staff, now: Moment) -> List<Entry> {
  claim if succeeds {
    every entry in result {
      entry.news is not :taken_back
        and entry.contact == standing_of(db.gifts.row(entry.piece_id), now).recipient()
    }
  }

  claim if succeeds {
    every id: Text {
      if take_backs.news_due(db, id, now) is some(news) {
        any entry in result { entry.piece_id == id and entry.news == news }
      }
    }
  }

  access.with_news(db, staff, now).filter_map(id => current_entry(db, staff, id, now))
}

fn current_entry(db: State, staff: Staff, id: Str, now: Moment) -> Entry? {
  claim if succeeds { result?.news == take_backs.news_due(db, id, now) }
  claim if succeeds and result is some(entry) { entry.piece_id == id }

  gift = try access.any_gift(db, staff, id)
  contact = contact_for(try gift.offered_to(now))
  Entry {
    id,
    piece_id: id,
    piece: label_for(db, id),
    contact,
    news: try take_backs.news(db, id, now),
  }
}

// Returns none while the piece is offered to them again, since the offer's entry says both.
fn taken_back_entry(db: State, key: (Text, Text), take_back: TakeBack, now: Moment) -> Entry? {
  (piece_id, id) = key
  if take_backs.is_offered_again(take_back, db.gifts.get(piece_id), now) { return none }
  contact = Contact { ..contact_for(take_back.recipient), envelope: none }
  Entry { id, piece_id, piece: label_for(db, piece_id), contact, news: :taken_back }
}

pub fn label_for(db: State, id: Str) -> Label? {
  piece = try db.pieces.get(id)
  Label {
    number: piece.number,
    title: piece.details.title,
    maker: account.name_of(db, piece.maker_id),
  }
}

// allow(mass-assignment): what was seen is only compared.
export mutation tick(staff: Staff, edit db: State, now: Now, seen: Seen<Entry>) {
  id = seen.value.piece_id
  if seen.value.news is :taken_back {
    key = (id, seen.value.id)
    take_back = db.take_backs.get(key) else fail calls.invalid(no_longer_needed)
    seen.check_unchanged(
      taken_back_entry(db, key, take_back, now) else fail calls.invalid(no_longer_needed)
    )
    db.take_backs.remove(key)
    return
  }

  entry = current_entry(db, staff, id, now) else fail calls.invalid(no_longer_needed)
  seen.check_unchanged(entry)
  var gift = access.any_gift(db, staff, id) else panic("its entry came from a gift")
  if edit gift.acceptance is some(given) {
    given.untold_cancellation = none
    db.gifts.put(id, gift)
  } else {
    turns.record(edit db, id, gift, :told_of_offer(now))
  }
}

const no_longer_needed = "That has been ticked already, or is no longer true."
