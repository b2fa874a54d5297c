// The form on which a maker says who a piece is for, and when.
import calls
import drafts
import editing { Draft }
import email { Email }
import widgets/dialog
import widgets/toasts
import ../../../src/wishes {
  Choice, Identities, Identity, Message, Phone, PieceWithWishes, PostalAddress, UserName, When,
}
import ../layout { Field }
import ./new_name { earlier_name, NewNameQuestion }
import ./outcome { Outcome }

pub view WishesEditor(shown: PieceWithWishes) {
  var draft = Draft.of(shown.wishes)
  var identities = Identities {}
  live decision = calls.deciding_on(shown.piece.standing)
  live clearing = calls.deciding_on(shown.wishes)

  <form
    class="wishes"
    edits={edit @draft}
    key={shown.piece.id}
    on.submit={
      await Server.wishes.save(shown.piece.id, @decision.seen, form)
      toasts.show("Your wishes are saved.", kind: :success)
    }
  >
    <drafts.Autosave name="wishes"/>
    <fieldset class="card step first-choice">
      <legend>"Who is this for?"</legend>
      <ChoiceFields
        name={edit @draft.first.name}
        email={edit @draft.first.email}
        phone={edit @draft.first.phone}
        postal_address={edit @draft.first.postal_address}
        message={edit @draft.first.message}
        identity={edit @identities.first}
        group="identities.first"
        saved={shown.wishes?.first}
        shown={shown}
      />
    </fieldset>
    <fieldset class="card step second-choice">
      <legend>"And if they can't take it?"</legend>
      <label><input type="checkbox" checked={edit @draft.second}/> "Name a second choice"</label>
      if @draft.second.is_on() {
        <p class="muted">
          "They'll see it only if your first choice declines, and won't be told that they were second."
        </p>
        <ChoiceFields
          name={edit @draft.second.name}
          email={edit @draft.second.email}
          phone={edit @draft.second.phone}
          postal_address={edit @draft.second.postal_address}
          message={edit @draft.second.message}
          identity={edit @identities.second}
          group="identities.second"
          saved={shown.wishes?.second}
          shown={shown}
        />
      }
    </fieldset>
    <fieldset class="card step">
      <legend>"When should it be offered?"</legend>
      <WhenFields when={edit @draft.when}/>
    </fieldset>
    if @draft.value() is some(typed) {
      <Outcome typed={typed} identities={@identities} shown={shown}/>
    }
    <footer>
      <button class="primary">"Save my wishes"</button>
      if shown.wishes is not none {
        <button
          type="button"
          class="ghost"
          on.click={
            if await confirm_clearing(shown.piece.details.title) {
              await Server.wishes.clear(shown.piece.id, @decision.seen, @clearing.seen)
              form.reset()  // or what was being typed would stay, on the screen and on the device
            }
          }
        >
          "Clear my wishes"
        </button>
      }
    </footer>
  </form>
}

fn confirm_clearing(title: Text) -> Bool {
  await dialog.confirm(
    "Clear your wishes for {title}?",
    detail: "Your messages will be erased, and the piece will be offered to nobody.",
    accept: "Clear them",
    decline: "Keep them",
    is_destructive: true,
  )
}

view ChoiceFields(
  edit name: Draft<UserName>,
  edit email: Draft<Email>,
  edit phone: Draft<Phone?>,
  edit postal_address: Draft<PostalAddress?>,
  edit message: Draft<Message>,
  edit identity: Identity?,
  group: HtmlName,
  saved: Choice?,
  shown: PieceWithWishes,
) {
  live address = @email.text().trim().lower_ascii()
  live new_name = @name.text().trim()
  live earlier = earlier_name(shown.wishes, @address, @new_name)

  <div class="pair">
    <Field label="Their name" value={edit @name} required autocomplete="off"/>
    <Field label="Their email" type="email" value={edit @email} required autocomplete="off"/>
  </div>
  <div class="field">
    <div class="reach">
      <Field label="Their phone number" type="tel" value={edit @phone} autocomplete="off"/>
      <div>
        <label>
          "Their postal address"
          <textarea rows="2" value={edit @postal_address} autocomplete="off"></textarea>
        </label>
      </div>
    </div>
    <small>
      "Giving a phone number or a postal address lets an art therapist contact this person when their turn comes, and take their answer."
    </small>
  </div>
  if @earlier is some(earlier) {
    <NewNameQuestion
      key={@address}
      identity={edit @identity}
      earlier={earlier}
      name={@new_name}
      group={group}
    />
  }
  if shown.declined_by.has(@address) and (@earlier is none or @identity == :same_person) {
    <p class="alert warning">
      "They've declined this piece, so it won't be offered to them again."
    </p>
  }
  <div class="field">
    <label>"Your message to them" <textarea class="letter" value={edit @message}></textarea></label>
    <small>"Nobody else is shown this, not even the art therapist."</small>
  </div>

  // Otherwise a message, or a part of one, could go to someone else because it was left in its box.
  if saved is some(was) and "{was.email}" != @address and not @message.text().is_blank() {
    <label class="alert warning">
      <input type="checkbox" required key={@address}/>
      "This was addressed to {was.email}, and I want the new address to get it"
    </label>
  } else if @earlier is some(earlier)
      and @identity == :someone_else
      and not @message.text().is_blank() {
    <label class="alert warning">
      <input type="checkbox" required/>
      "This message is for {@new_name}, and not for {earlier}"
    </label>
  }
}

view WhenFields(edit when: Draft<When>) {
  <label class="option">
    <input type="radio" name="when" value="not_yet" checked={edit @when} required/>
    <span>"Not yet" <small>"Save what I've written while I think it over."</small></span>
  </label>
  <label class="option">
    <input type="radio" name="when" value="straight_away" checked={edit @when}/>
    <span>"Straight away" <small>"They're told as soon as I save."</small></span>
  </label>
  <label class="option">
    <input type="radio" name="when" value="later" checked={edit @when}/>
    <span>"On a date" <small>"A birthday, perhaps. They'll know nothing before then."</small></span>
  </label>
  if @when.later.is_on() {
    <Field label="The date" type="date" value={edit @when.later} required/>
  }
}
