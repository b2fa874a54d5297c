// Finds the pieces that concern someone who rings, or an envelope that turns up.
import unicode
import extra/text_order
import server/backend { Now, Staff }
import ../share/standing { Contact }
import ./access
import ./gift { Gift, may_see, Recipient }
import ./labels { Label, label_for }
import ./offers { Answer, answer_in }
import ./search { Search }
import ./standings { contact_for }
import ./state { State }

const max_lines = 50

pub data Line { piece_id: Text, piece: Label, contact: Contact, answer: Answer }

// `more` counts the lines that didn't fit.
pub data Found { lines: List<Line>, more: Int }

// The line has this person's own details and answer, and no mark unless their envelope is sealed.
spec fn is_about(line: Line, gift: Gift, person: Recipient) -> Bool {
  (handle, envelope) = (person.handle, person.envelope)
  line.contact.name == person.name
    and line.contact.email == (if handle.is_email { some(handle.text) } else { none })
    and (line.contact.phone, line.contact.postal_address) == (person.phone, person.postal_address)
    and line.contact.envelope == (if envelope?.is_sealed == true { envelope?.mark } else { none })
    and match line.answer {
      :declined => gift.declined_by.has(handle)
      :unanswered => not gift.declined_by.has(handle) and gift.acceptance is none
      :accepted => gift.acceptance?.by == handle and gift.acceptance?.handed_over_at is none
      :collected(at) => gift.acceptance?.by == handle and gift.acceptance?.handed_over_at == at
    }
}

// The line is for someone whose turn has come: they're offered the piece, or have declined it.
spec fn is_fair(db: State, line: Line, now: Moment) -> Bool {
  db.pieces.row(line.piece_id) is some(piece)
    and (line.piece.number, line.piece.title) == (piece.number, Text(piece.details.title))
    and db.gifts.row(line.piece_id) is some(gift)
    and any person in gift.wishes.recipients() {
      is_about(line, gift, person)
        and may_see(gift, person.handle, now)
        and (gift.offered_to(now) == person or gift.declined_by.has(person.handle))
    }
}

// There's a line for each person who matches, and whom that piece has reached.
spec fn covers(lines: [Line], db: State, id: Str, search: Search, now: Moment) -> Bool {
  if db.pieces.row(id) is not none and db.gifts.row(id) is some(gift) {
    every person in gift.wishes.recipients() {
      if may_see(gift, person.handle, now) and search.matches(contact_for(person)) {
        any line in lines { line.piece_id == id and line.contact == contact_for(person) }
      }
    }
  }
}

// Returns none if too little or too much was typed. It only reads `db`, and `uses nothing` keeps it
// from saving, sending or logging anything.
export query find(staff: Staff, db: State, now: Now, typed: Text) -> Found? uses nothing {
  claim succeeds and (result is not none) == (2 <= unicode.trim(typed).char_count() <= 300)
  claim if succeeds and result is some(found) and Search.of(typed) is some(wanted) {
    every line in found.lines { is_fair(db, line, now) and wanted.matches(line.contact) }
  }

  // Nobody is left out without the therapist's being told that there are more.
  claim if succeeds and result is some(found) and Search.of(typed) is some(wanted) {
    if found.more == 0 {
      found.lines.size <= 50 and every id: Text { covers(found.lines, db, id, wanted, now) }
    } else {
      found.lines.size == 50
    }
  }

  claim if succeeds and result is some(found) {
    every i in 1..found.lines.size {
      found.lines[i - 1].piece.number >= found.lines[i].piece.number
    }
  }

  // main.stet claims that nothing else can look inside a message.
  claim access.message never called

  all = all_lines(db, staff, try Search.of(typed), now)
  lines = all.first_items(max_lines)
  Found { lines, more: all.size - lines.size }
}

fn all_lines(db: State, staff: Staff, search: Search, now: Moment) -> List<Line> {
  claim succeeds
    and every line in result { is_fair(db, line, now) and search.matches(line.contact) }
  claim succeeds and every id: Text { covers(result, db, id, search, now) }

  ids = access.all_piece_ids(db, staff)
  var lines = List<Line>()
  for done, id in ids {
    invariant every line in lines { is_fair(db, line, now) and search.matches(line.contact) }
    invariant every earlier in ids[..done] { covers(lines, db, earlier, search, now) }

    lines.append(lines_for(db, staff, id, search, now))
  }

  lines.sorted_by(line => -line.piece.number)
}

fn lines_for(db: State, staff: Staff, id: Str, search: Search, now: Moment) -> List<Line> {
  claim succeeds == (db.pieces.row(id) is not none)
  claim if succeeds {
    every line in result { is_fair(db, line, now) and search.matches(line.contact) }
  }

  claim if succeeds { covers(result, db, id, search, now) }

  gift = access.any_gift(db, staff, id) else return []
  access.findable(gift, staff, now)
    .filter(person => search.matches(contact_for(person)))
    .sorted_by(person => text_order.sort_key(unicode.trim(person.name)))
    .map(person => Line {
      piece_id: id,
      piece: label_for(db, id) else panic("its gift was found"),
      contact: contact_for(person),
      answer: answer_in(gift, person.handle),
    })
}
