// What the server saves, and the rules that it follows. Rows are held in memory, and each change is
// synced to a log on disk before the reply is sent.
import json { Json }
import time
import server/backend_uploads { SavedFile }
import server/members
import server/private_rows { Private }
import server/saved_state
import server/store
import ../share/identity { Address, Handle, Known }
import ../share/picture { Medium, Picture }
import ../share/texts { Line, Message, Paragraph, Title, UserName }
import ./gift { Gift, Recipient }
import ./roles { Role }
import ./rules

// `address` is the one that they sign in with, which they've shown is theirs.
pub data Person { name: UserName, address: Address }

// What a therapist writes about a piece. `shelf` is where in the art room it's kept.
pub data Details { title: Title, medium: Medium, description: Paragraph, shelf: Line }

pub data Photo { id: Text, file: SavedFile }

// `number` is for the tag on the piece itself.
pub data Piece { number: Int, maker_id: Text, details: Details, photo: Photo? = none }

pub fn Piece.picture(self, id: Str) -> Picture {
  Picture { piece_id: id, medium: @details.medium, photo_id: @photo?.id }
}

pub data PieceIndexes { maker: store.Index<Text> }

pub PieceIndexes is store.Indexes<Text, Piece> {
  fn add_keys(edit self, _id: Text, piece: Piece) { @maker.add(piece.maker_id) }
}

// `booking` has the collection time of each piece that's still to be collected.
pub data GiftIndexes {
  recipient: store.Index<Handle>,
  booking: store.Index<Text>,
  to_tell: store.Due,
}

pub GiftIndexes is store.Indexes<Text, Gift> {
  fn add_keys(edit self, _id: Text, gift: Gift) {
    @to_tell.add(gift.time_to_tell())
    @recipient.add(gift.wishes.first.handle)
    if gift.wishes.second is some(second) { @recipient.add(second.handle) }
    if gift.acceptance?.collection.time_id is some(id) and not gift.is_handed_over() {
      @booking.add(id)
    }
  }
}

// Someone with no email who has yet to be told not to come. `recipient` is as they were when the
// piece was taken back. `handle` and `name` follow them, for as long as they're named.
pub data TakeBack { recipient: Recipient, handle: Handle, name: UserName }

pub fn TakeBack.is_for(self, recipient: Recipient) -> Bool {
  Known { name: @name, handle: @handle }.is_alike(recipient.known())
}

// Some hours in which pieces can be collected, by the art room's clock.
pub data CollectionTime { date: time.Date, from: time.TimeOfDay, until: time.TimeOfDay }
  where from < until

pub data Place { directions: Paragraph = "", phone: Line = "" }

// Both are shown whole, to anyone who has a piece to collect.
pub CollectionTime is Json
pub Place is Json

pub type State {
  pub people: store.Table<Text, Person> = store.Table(),  // by account id
  pub pieces: store.Table<Text, Piece, store.InMemory, PieceIndexes> = store.Table(),  // by id
  pub gifts: store.Table<Text, Gift, store.InMemory, GiftIndexes> = store.Table(),  // by piece id

  // By piece id and recipient. Each is owned by the recipient that it was written for.
  pub messages: store.Table<(Text, Handle), Private<Message>> = store.Table(),

  // By piece id and their own. They outlast the wishes, and the piece too.
  pub take_backs: store.Table<(Text, Text), TakeBack> = store.Table(),
  pub times: store.Table<Text, CollectionTime> = store.Table(),  // by id
  pub place: Place = Place {},
  pub last_piece_number: Int = 0,
}

pub State is store.Tables { messages as store.key_version(2, by: keyed_by_handle) }

// Every recipient used to have an email.
fn keyed_by_handle(old: (Text, Address)) -> (Text, Handle)? { (old.0, old.1.handle()) }

pub const database = saved_state.Database<State>.new()

// Users sign in with an email address that they've shown is theirs. Their session is in a cookie.
pub const store_options: saved_state.Options = saved_state.Options {
  members: members.Options {
    token_transport: :cookie,
    names: :confirmed_emails,
    top_role: Role.admin.rank(),  // so that an admin who leaves can be removed by another
  },
}

pub State is saved_state.Stored {
  keeps_members = true
  keeps_jobs = true
  keeps_files = true
  staff_role = Role.therapist.rank()  // The lowest rank for an export that takes `Staff`.

  // This runs after every change, whichever mutation, job or sign-up made it. If a rule is broken,
  // nothing is saved.
  fn rules(before: State, after: State, edit tx: saved_state.Tx) {
    State {
      people,
      pieces,
      gifts: _,
      messages: _,
      take_backs: _,
      times,
      place,
      last_piece_number: _,
    } = after

    is_therapist = tx.role >= Role.therapist.rank()

    only_own_row = people.all_changes(before.people, (id, _, _) => id == tx.user_id)
    kept_people =
      tx.keeps_rule("only a therapist adds or removes someone else", only_own_row or is_therapist)
    proved require kept_people

    // Otherwise an account, with its pieces, could be passed off as another person's.
    kept_names =
      tx.keeps_rule("nobody changes someone else's name", rules.names_are_own(before, after, tx))
    proved require kept_names

    // A recipient is known by their address, so whoever could choose theirs could take a piece.
    tx.guard_rule(
      "a person's address is their account's, and never changes",
      rules.addresses_are_own(before, after, tx),
    )

    kept_listing = tx.keeps_rule(
      "only a therapist lists or edits a piece",
      pieces.all_changes(before.pieces, (_, _, _) => is_therapist),
    )
    proved require kept_listing

    same_schedule = times.all_changes(before.times, (_, _, _) => false) and place == before.place
    kept_schedule = tx.keeps_rule(
      "only a therapist says when and where to collect",
      same_schedule or is_therapist,
    )
    proved require kept_schedule

    kept_makers = tx.keeps_rule("a piece's maker never changes", rules.makers_stay(before, after))
    proved require kept_makers

    kept_pieces = tx.keeps_rule(
      "a piece isn't removed while its maker has wishes for it",
      rules.pieces_with_wishes_stay(before, after),
    )
    proved require kept_pieces

    kept_wishes = tx.keeps_rule(
      "only its maker changes a piece's recipients or date",
      rules.only_maker_changes_wishes(before, after, tx),
    )
    proved require kept_wishes

    kept_messages = tx.keeps_rule(
      "only its maker changes a piece's messages",
      rules.only_maker_changes_messages(before, after, tx),
    )
    proved require kept_messages

    kept_details = tx.keeps_rule(
      "only its maker adds or changes the details of someone whose piece is taken back",
      rules.only_maker_writes_take_backs(before, after, tx),
    )
    proved require kept_details

    kept_declines = tx.keeps_rule(
      "only the person a piece is offered to, or their go-between, declines it, and that stands",
      rules.only_recipient_declines(before, after, tx),
    )
    proved require kept_declines

    kept_acceptances = tx.keeps_rule(
      "only the person a piece is offered to, or their go-between, accepts it",
      rules.only_recipient_accepts(before, after, tx),
    )
    proved require kept_acceptances

    kept_answers = tx.keeps_rule(
      "someone else at the same address starts with no answer",
      rules.answers_are_not_inherited(before, after),
    )
    proved require kept_answers

    kept_promises = tx.keeps_rule(
      "an acceptance ends when the piece is no longer offered to that person, and only then",
      rules.acceptances_follow_offers(before, after, tx),
    )
    proved require kept_promises

    kept_notices = tx.keeps_rule(
      "when a piece is passed on or put off, its recipient has to be told afresh",
      rules.each_offer_is_told_afresh(before, after, tx),
    )
    proved require kept_notices

    kept_handovers = tx.keeps_rule(
      "only a therapist hands a piece over, to the person who has accepted it",
      rules.handovers_are_proper(before, after, tx, is_therapist),
    )
    proved require kept_handovers

    kept_final = tx.keeps_rule(
      "wishes and messages are final once a piece is handed over",
      rules.handed_over_is_final(before, after, tx),
    )
    proved require kept_final

    kept_as_given = tx.keeps_rule(
      "a piece's details and photo are final once it's handed over",
      rules.handed_over_pieces_stay(before, after),
    )
    proved require kept_as_given
  }

  // This also runs on every row when the server starts on data that another release saved.
  fn invariants(before: State, after: State, edit checks: saved_state.Checks) {
    kept_readers = checks.keeps_rule(
      "a message belongs to the person it's saved under, whom the maker has named",
      rules.messages_are_for_the_named(before, after),
    )
    proved require kept_readers

    kept_erasing = checks.keeps_rule(
      "a message is erased when its recipient is no longer named",
      rules.no_message_is_left_behind(before, after),
    )
    proved require kept_erasing

    // At a start every message is new, so the first rule has tested them all.
    prove if checks.have_passed() {
      every id: Text, reader: Handle {
        if before.messages.row((id, reader)) is none
            and after.messages.row((id, reader)) is some(message) {
          message.owner == reader.text and after.gifts.row(id)?.wishes.names(reader) == true
        }
      }
    }

    proved require if before.is_valid() and checks.have_passed() { after.is_valid() }
  }
}

// Every saved message belongs to the person it's saved under, who is its piece's first or second
// choice.
pub spec fn State.is_valid(self) -> Bool {
  every id: Text, reader: Handle {
    if @messages.row((id, reader)) is some(message) {
      message.owner == reader.text
        and @gifts.row(id) is some(gift)
        and (gift.wishes.first.handle == reader or gift.wishes.second?.handle == reader)
    }
  }
}

pub proof fn new_state_is_valid() { claim State {}.is_valid() }
