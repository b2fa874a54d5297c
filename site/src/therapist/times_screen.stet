// Where a therapist says when and where pieces can be collected.
import calls
import editing { Draft }
import widgets/dialog
import widgets/toasts
import ../../../src/times { ListedTime, Place }
import ../layout { Field, Shell }
import ../time_words

view TimesScreen() at "/times" in Shell {
  live schedule = await Server.times.schedule()

  <title>"Collection times"</title>
  <hgroup>
    <h1>"Collection times"</h1>
    <p>"Recipients choose from these. The art room's time zone is {@schedule.zone}."</p>
  </hgroup>
  <div class="two-columns">
    <div class="card stack">
      <h2>"Coming up"</h2>
      if @schedule.times.is_empty() {
        <p class="empty">"There are no times to choose from. Add some, so that people can come."</p>
      }
      <ul class="list times">
        for listed in @schedule.times { <TimeRow listed={listed}/> }
      </ul>
    </div>
    <div class="stack"><NewTimeForm/> <PlaceForm place={@schedule.place}/></div>
  </div>
}

view TimeRow(listed: ListedTime) {
  live decision = calls.deciding_on(listed)
  live booked = listed.bookings.with_noun("piece", "pieces")

  action cancel() {
    skip if running

    is_sure = listed.bookings == 0
      or await dialog.confirm(
        "Cancel {time_words.in_full(listed.when)}?",
        detail: "It's booked for {@booked}. Whoever was coming will be asked to choose again.",
        accept: "Cancel this time",
        decline: "Keep it",
        is_destructive: true,
      )
    if is_sure { await Server.times.cancel(@decision.seen) }
  }

  <li>
    <div>{time_words.day(listed.when.date)} <small>{time_words.hours(listed.when)}</small></div>
    if listed.bookings > 0 { <span class="badge success">"{@booked} booked"</span> }
    <button class="ghost" aria-label="Cancel {time_words.in_full(listed.when)}" on.click={cancel()}>
      "Cancel"
    </button>
  </li>
}

view NewTimeForm() {
  <form
    class="card"
    on.submit={
      await Server.times.add(form)
      form.reset()
    }
  >
    <h2>"Add a time"</h2>
    <div class="pair">
      <Field label="Day" name="date" type="date" required/>
      <Field label="For how many weeks" name="weeks" inputmode="numeric" value="1" required/>
      <Field label="From" name="from" type="time" required/>
      <Field label="Until" name="until" type="time" required/>
    </div>
    <footer><button class="primary">"Add"</button></footer>
  </form>
}

view PlaceForm(place: Place) {
  var draft = Draft.of(place)

  <form
    class="card"
    edits={edit @draft}
    key={1}
    on.submit={
      await Server.times.set_place(form)
      toasts.show("The directions are saved.", kind: :success)
    }
  >
    <h2>"Where to come"</h2>
    <div>
      <label>"Address and directions" <textarea value={edit @draft.directions}></textarea></label>
    </div>
    <Field label="Phone" type="tel" value={edit @draft.phone}/>
    <footer><button>"Save directions"</button></footer>
  </form>
}
