// The people who have no email, and what to tell them.
import calls
import icons { Icon }
import ../../../src/to_contact { Entry }
import ../time_words
import ./contact { ContactDetails }

fn what_to_tell(entry: Entry) -> Text {
  name = entry.contact.name
  match entry.news {
    :offer => "Tell {name} that it's offered to them, and ask whether they'd like it."
    :offer_after_take_back => "Tell {name} that their earlier acceptance and any booking have ended. It's offered to them again, so ask afresh whether they'd like it."
    :time_canceled(when) =>
      "Tell {name} that their time on {time_words.day(when.date)} is canceled, and book another."
    :taken_back => "Tell {name} not to come for it, since it can't be collected at present."
  }
}

pub view ToContact(entries: [Entry]) {
  if entries.is_empty() { return }

  <div class="card stack to-contact">
    <h2>"To contact"</h2>
    <ul class="list">
      for entry in entries key (entry.piece_id, entry.take_back_id) { <EntryRow entry={entry}/> }
    </ul>
  </div>
}

view EntryRow(entry: Entry) {
  live decision = calls.deciding_on(entry)
  live name = entry.contact.name

  <li>
    <div>
      <span class="piece-title">{@name}</span>
      <small>
        if entry.piece is some(piece) {
          <a href="/pieces/{entry.piece_id}">{piece.title}</a>
          " · No. {piece.number} · {piece.maker}"
        } else {
          "A piece that's no longer listed"
        }
      </small>
      <p class="news">{what_to_tell(entry)}</p>
      if entry.contact.email is some(email) {
        <p class="muted">"They now have an email, {email}."</p>
      }
      <ContactDetails contact={entry.contact}/>
    </div>
    <button
      class="screen-only"
      aria-label="I've told {@name} about {entry.piece?.title else "it"}"
      on.click={await Server.to_contact.tick(@decision.seen)}
    >
      <Icon name={icons.check}/>"I've told {@name}"
    </button>
  </li>
}
