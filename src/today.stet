// Sorts the pieces that are still in the art room into what to hand over and what to keep.
import time
import server/backend { Now, ServerZone, Staff }
import ../share/standing { Standing }
import ./pieces { ListedPiece }
import ./state { State }
import ./visits { Visit }

pub type Task =
  | hand_over_today
  | hand_over_later
  | arrange_a_time
  | await_an_answer
  | keep_for_a_date
  | await_wishes

// The soonest pieces come first.
pub data Group { key task: Task, pieces: List<ListedPiece> }

// There's a group for each task that has any pieces.
pub data Agenda { date: time.Date, groups: List<Group> }

export query agenda(staff: Staff, db: State, now: Now, zone: ServerZone) -> Agenda {
  date = zone.to_local(now).date
  in_order = pieces.all_listed(db, staff, zone, now).sorted_by(piece => (due(piece), piece.number))
  groups = Task.all.map(task => Group {
    task,
    pieces: in_order.filter(piece => task_for(piece.standing, piece.visit, date) == task),
  })

  Agenda { date, groups: groups.filter(group => not group.pieces.is_empty()) }
}

fn task_for(standing: Standing, visit: Visit, today: time.Date) -> Task? {
  // No piece drops off the list while it's in the art room, and only accepted ones are to go.
  claim (result is none) == (standing is :handed_over(_, _))
  claim (result is some(:hand_over_today | :hand_over_later | :arrange_a_time))
    == (standing is :accepted(_))

  match (standing, visit) {
    (:accepted(_), :booked(when)) => if when.date == today {
      :hand_over_today
    } else {
      :hand_over_later
    }
    (:accepted(_), _) => :arrange_a_time
    (:offered(_), _) => :await_an_answer
    (:waiting(_), _) => :keep_for_a_date
    (:no_wishes | :undecided | :declined, _) => :await_wishes
    (:handed_over(_, _), _) => none
  }
}

// Only the order of these matters, so the time zone doesn't.
fn due(piece: ListedPiece) -> Moment {
  if piece.standing is :waiting(date) { return date.start_of_day() }
  if piece.visit is :booked(when) { when.date.at(when.from) } else { Moment.epoch() }
}
