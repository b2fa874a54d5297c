// The emails that recipients get. None has a title or a message in it, since a mailbox may be
// shared or the address mistyped.
import calls
import error
import json { Json }
import logging
import smtp
import server/backend { Now, Router, Staff, Tx }
import server/jobs
import server/mail
import server/private_rows { Private }
import ../share/identity { Address, Handle }
import ../share/texts { Message }
import ./access
import ./account
import ./account_mail
import ./gift { Delivery, Gift, may_see, Recipient }
import ./mail_settings { Mailer }
import ./state { database, Details, Piece, State }

pub type Kind = ready | time_canceled | taken_back | acceptance_recorded | decline_recorded

// A job holds no text, since the maker may change their wishes before it's sent.
data Notice { kind: Kind, piece_id: Text, address: Text, predecessors: Int = 0 }
Notice is Json { is_saved = true }
Kind is Json

fn Notice.handle(self) -> Handle { Address(@address).handle() }

// False if someone else has since taken their place at that address.
fn Notice.is_for(self, recipient: Recipient?) -> Bool {
  recipient is some(to) and to.handle == @handle() and to.predecessors <= @predecessors
}

data Notices {}

Notices is jobs.Queue {
  name = "notices"
  Value = Notice
}

// Does nothing for someone with no email.
pub fn queue(edit tx: Tx, kind: Kind, piece_id: Str, to: Recipient) {
  address = Text(to.handle.address() else return)
  Notices {}.add(edit tx, address, Notice {
    kind,
    piece_id,
    address,
    predecessors: to.predecessors,
  })
}

pub fn add_jobs(edit router: Router) {
  router.background(() => jobs.when_due(database, db => db.gifts.times(it => it.to_tell), announce))
  router.background(() => send_queued())
}

// Runs when a piece is first offered to someone, and again for a reminder.
fn announce(edit db: State, edit tx: Tx, id: Str) {
  gift = db.gifts.get(id) else panic("a row that's due is there")
  recipient = gift.offered_to(tx.now) else fail error.other("the clock has gone back")
  queue(edit tx, :ready, id, recipient)
  db.gifts.put(id, Gift { ..gift, notice: :sending })
}

// Has the person to whom a piece is offered emailed again.
export mutation remind(staff: Staff, edit db: State, now: Now, id: Text) {
  saved = access.any_gift(db, staff, id)
  gift = saved else fail calls.invalid("Nobody needs to answer for this piece.")
  if gift.offered_to(now) is none or gift.acceptance is not none {
    fail calls.invalid("Nobody needs to answer for this piece.")
  }

  if gift.next_in_line()?.handle.is_email == false { fail calls.invalid("They have no email.") }
  match gift.notice {
    :unsent | :sending => fail calls.invalid("An email is already on its way.")
    :sent(at) if now - at < 24h => fail calls.invalid("They were emailed less than a day ago.")
    :sent(_) | :failed => db.gifts.put(id, Gift { ..gift, notice: :unsent })
  }
}

// ## Sending

fn send_queued() {
  (mailer, site_url) = account_mail.read_settings() catch e {
    logging.warn("recipients won't be told of their pieces, since mail can't be sent: {e}")
    return
  }

  Notices {}.run(database, :one_peer, job => send(mailer, site_url, job), record)
}

fn send(mailer: Mailer, site_url: Href, job: jobs.Job<Notice>) -> Delivery {
  // The relay is handed just what `compose` wrote, for just the person it's about.
  claim never uses network except [mail.try_send_smtp_if]
  claim before mail.try_send_smtp_if(_, _, outgoing) {
    last compose(notice: job.value) returned some(written)
      and written == (outgoing.subject, outgoing.text)
      and outgoing.to.size == 1
      and outgoing.to[0].address == smtp.Address.parse(job.value.address)
      and outgoing.cc.is_empty()
      and outgoing.bcc.is_empty()
      and outgoing.html is none
      and outgoing.attachments.is_empty()
  }

  (subject, text) = compose(database.state(), job.value, site_url, Clock.now()) else return :unsent
  address = smtp.Address.parse(job.value.address) else return :failed
  message = smtp.Mail {
    sender: smtp.Mailbox { name: "The art room", address: mailer.sender },
    to: [smtp.Mailbox { name: "", address }],
    subject,
    text,
  }

  // The maker may change their wishes while the relay is answering. The mail is then dropped, and
  // the next try starts afresh.
  verdict = mail.try_send_smtp_if(mailer.relay, "", message, () => {
    compose(database.state(), job.value, site_url, Clock.now()) == (subject, text)
  })

  if verdict is :give_up(_, _) or (job.is_last_try and verdict is not :done(_)) { return :failed }
  jobs.require_sent(verdict)
  :sent(Clock.now())
}

// A therapist is shown whether the email that offers a piece has gone.
fn record(edit db: State, edit _tx: Tx, notice: Notice, delivery: Delivery) {
  gift = db.gifts.get(notice.piece_id) else return
  if notice.kind is :ready and notice.is_for(gift.next_in_line()) and gift.notice is :sending {
    db.gifts.put(notice.piece_id, Gift { ..gift, notice: delivery })
  }
}

// Returns the subject and the text, or none if the notice is no longer true.
fn compose(db: State, notice: Notice, site_url: Href, now: Moment) -> (Text, Text)? {
  // An email that speaks of a piece goes only to someone who may see it now.
  claim if result is not none and notice.kind is not :taken_back {
    db.gifts.row(notice.piece_id) is some(saved) and may_see(saved, notice.handle(), now)
  }

  // An offer's email isn't dropped while it still needs an answer.
  claim if notice.kind is :ready and db.pieces.row(notice.piece_id) is not none {
    (result is not none)
      == (db.gifts.row(notice.piece_id) is some(saved)
        and saved.offered_to(now) is some(to)
        and to.handle == notice.handle()
        and not (to.predecessors > notice.predecessors)
        and saved.acceptance is none)
  }

  gift = db.gifts.get(notice.piece_id)
  recipient = gift?.offered_to(now)
  is_theirs = notice.is_for(recipient)
  has_accepted = is_theirs and gift?.acceptance is not none
  link: Href = "{site_url}/for-you"

  match notice.kind {
    :ready if is_theirs and not has_accepted => {
      maker = account.name_of(db, try db.pieces.get(notice.piece_id)?.maker_id)
      ("Something has been made for you", ready_text(try recipient?.name, maker, link))
    }
    :time_canceled if has_accepted and needs_a_time(db, try gift) =>
      ("Please choose another time to collect", canceled_text(link))
    :taken_back if not has_accepted => ("A change to your collection", taken_back_text(link))
    :acceptance_recorded if has_accepted and gift?.acceptance?.recording is not none =>
      ("We've recorded that you accept", recorded_text("you accept", link))
    :decline_recorded if has_declined(try gift, notice, now) =>
      ("We've recorded that you decline", recorded_text("you decline", link))
    else => none
  }
}

// It's false while the piece is hidden from them, since the email would show that it's there.
fn has_declined(gift: Gift, notice: Notice, now: Moment) -> Bool {
  handle = notice.handle()
  notice.is_for(gift.wishes.recipient_at(handle))
    and gift.declined_by.has(handle)
    and gift.has_reached(handle, now)
}

// While an email was held up, they may have booked again or come for the piece.
fn needs_a_time(db: State, gift: Gift) -> Bool {
  is_booked = gift.acceptance?.collection.time_id is some(id) and db.times.has(id)
  not is_booked and not gift.is_handed_over()
}

// Every kind of email is the same whatever a piece is called, and whatever its messages say.
// Nothing calls this, but `stet prove` proves it.
pub fn titles_and_messages_change_no_email(
  edit db: State,
  kind: Kind,
  piece_id: Text,
  address: Text,
  predecessors: Int,
  site_url: Href,
  now: Moment,
  id: Text,
  other_details: Details,
  reader: Handle,
  other_words: Message,
) -> Bool fails nothing {
  claim result

  notice = Notice { kind, piece_id, address, predecessors }
  before = compose(db, notice, site_url, now)
  if db.pieces.get(id) is some(piece) {
    db.pieces.put(id, Piece { ..piece, details: other_details })
  }

  db.messages.put((id, reader), Private(reader.text, other_words))
  before == compose(db, notice, site_url, now)
}

fn ready_text(recipient: Str, maker: Str, link: Href) -> Text {
  """
    Dear {recipient},

    {maker} made something in our art room, and asked that it be offered to you.
    There's no need to look today. It will be kept safe until you're ready.

    {link}

    Sign in with this email address, or create an account with it if you're new.

    """
}

fn canceled_text(link: Href) -> Text {
  """
    We're sorry, but we've had to cancel the time that you chose to come to the art room.
    Your piece is safe with us. Please choose another time here:

    {link}

    """
}

fn taken_back_text(link: Href) -> Text {
  """
    We're sorry, but a piece that you had accepted can't be collected at present, so please
    don't come for it. Anything else that's ready for you is here:

    {link}

    """
}

fn recorded_text(answer: Str, link: Href) -> Text {
  """
    An art therapist has recorded that {answer} a piece that was made for you in our art room.
    If that isn't what you said, please let us know. You can see it here:

    {link}

    Sign in with this email address, or create an account with it if you're new.

    """
}
