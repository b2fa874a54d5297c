// Finds the pieces that concern someone who rings, or an envelope that turns up.
import unicode
import extra/text_order
import server/backend { Now, Staff }
import ../share/standing { Contact }
import ./access
import ./offers { Answer, answer_in }
import ./search { Search }
import ./standings { contact_for }
import ./state { State }
import ./to_contact { Label, label_for }

const max_lines = 50

pub data Line { piece_id: Text, piece: Label, contact: Contact, answer: Answer }

// `more` counts the lines that didn't fit.
pub data Found { lines: List<Line>, more: Int }

// Returns none if too little or too much was typed.
export query find(staff: Staff, db: State, now: Now, typed: Text) -> Found? {
  search = try Search.of(typed)
  all = access.all_piece_ids(db, staff)
    .flat_map(id => lines_for(db, staff, id, search, now))
    .sorted_by(line => -line.piece.number)
  lines = all.first_items(max_lines)
  Found { lines, more: all.size - lines.size }
}

fn lines_for(db: State, staff: Staff, id: Str, search: Search, now: Moment) -> List<Line> {
  gift = access.any_gift(db, staff, id) else return []
  access.findable(gift, staff, now)
    .filter(person => search.matches(contact_for(person)))
    .sorted_by(person => text_order.sort_key(unicode.trim(person.name)))
    .map(person => Line {
      piece_id: id,
      piece: label_for(db, id) else panic("its gift was found"),
      contact: contact_for(person),
      answer: answer_in(gift, person.handle),
    })
}
