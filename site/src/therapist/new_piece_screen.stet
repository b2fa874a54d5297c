// Where a therapist lists a piece.
import editing { Draft }
import router
import text_search
import widgets/combobox
import ../../../share/picture { Medium }
import ../../../src/pieces { Details, Maker }
import ../layout { Field, Shell }

view NewPieceScreen() at "/pieces/new" in Shell {
  live makers = await Server.pieces.makers()
  var draft = Draft<Details>.blank()

  <title>"List a piece"</title>
  <h1>"List a piece"</h1>
  if @makers.is_empty() {
    <p class="empty">
      <span>
        "A piece needs a maker. " <a href="/people">"Invite one"</a> ", and then come back."
      </span>
    </p>
  } else {
    <form
      class="card measure"
      edits={edit @draft}
      key={1}
      on.submit={
        id = await Server.pieces.add(form)
        form.reset()
        router.push("/pieces/{id}")
      }
    >
      <MakerField makers={@makers}/>
      <DetailsFields details={edit @draft}/>
      <footer>
        <button class="primary">"Add to the list"</button>
        <button type="button" on.click={router.push("/pieces")}>"Cancel"</button>
      </footer>
    </form>
  }
}

// Each maker's address is shown too, since two may have the same name.
view MakerField(makers: [Maker]) {
  var search = ""
  live options = makers
    .map(maker => combobox.Option { value: maker.id, label: "{maker.name} ({maker.email})" })
    .filter(option => text_search.contains(option.label, @search))

  <div class="field">
    <label for="maker">"Maker"</label>
    <combobox.SearchableSelect
      id="maker"
      name="maker_id"
      placeholder="Start typing their name"
      required
      options={@options}
      on.search={@search = value}
    />
    <small>"Only this person can say who the piece is for, so it can't be changed later."</small>
  </div>
}

pub view DetailsFields(edit details: Draft<Details>) {
  <Field label="Title" value={edit @details.title} required/>
  <div class="pair">
    <div>
      <label>
        "Kind of work"
        <select value={edit @details.medium} required>
          <option value="">"Choose…"</option>
          for medium in Medium.all { <option value={medium.name}>{medium.label}</option> }
        </select>
      </label>
    </div>
    <Field label="Where it's kept" value={edit @details.shelf} placeholder="Shelf B"/>
  </div>
  <div class="field">
    <label>"Description" <textarea value={edit @details.description}></textarea></label>
    <small>
      "The recipient reads this. Describe the piece, and say nothing of anyone's health."
    </small>
  </div>
}
