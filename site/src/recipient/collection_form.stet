// Where a recipient says when they'll come for a piece.
import calls
import editing { Draft }
import icons { Icon }
import widgets/toasts
import ../../../src/times { Place }
import ../../../src/visits { Arrangements, Visit }
import ../time_words

pub view CollectionForm(id: Str, recipient: Text, arrangements: Arrangements) {
  var draft = Draft.of(arrangements.plan)
  live booking_as = calls.deciding_on(recipient)

  <VisitNotice visit={arrangements.visit} has_options={not arrangements.options.is_empty()}/>
  <Directions place={arrangements.place}/>
  <form
    edits={edit @draft}
    key={id}
    on.submit={
      await Server.visits.arrange(id, @booking_as.seen, form)
      toasts.show("Thank you. The art room can see your plans.", kind: :success)
    }
  >
    <div>
      <label>
        "When will you come?"
        <select value={edit @draft.time_id}>
          <option value="">"I haven't chosen a time"</option>
          for option in arrangements.options {
            <option value={option.id}>{time_words.in_full(option.when)}</option>
          }
        </select>
      </label>
    </div>
    <div class="field">
      <label>"A note for the art room" <textarea value={edit @draft.note}></textarea></label>
      <small>
        "Say if someone will collect it for you, or if no time suits. Please leave out anything about health."
      </small>
    </div>
    <p><button class="primary">"Save my plans"</button></p>
  </form>
}

view VisitNotice(visit: Visit, has_options: Bool) {
  match visit {
    :booked(when) => <p class="visit alert success">
      "We'll expect you on {time_words.in_full(when)}."
    </p>
    :missed(when) => {
      <p class="visit alert warning">
        "Your time on {time_words.day(when.date)} has passed. The piece is still here for you, so please choose another."
      </p>
    }
    :canceled => {
      <p class="visit alert warning">
        "We're sorry, but we had to cancel your time. Please choose another."
      </p>
    }
    :unbooked => {
      <p class="visit">
        if has_options {
          "Choose a time to come whenever you're ready."
        } else {
          "There are no collection times just now. Leave a note, and the art room will be in touch."
        }
      </p>
    }
  }
}

view Directions(place: Place) {
  if not place.directions.is_blank() {
    <p class="with-icon">
      <Icon name={icons.map_pin}/> <span class="description">{place.directions}</span>
    </p>
  }
  if not place.phone.is_blank() {
    <p class="with-icon"><Icon name={icons.phone}/> <span>{place.phone}</span></p>
  }
}
