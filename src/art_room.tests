// What most scenes start from: Tess, the therapist, has listed a bowl that May made.
import calls { Edit, ExportCall, Seen }
import email { Email }
import test_tabs { BrowserTab }
import time
import server/scenarios { TestClient, wait }
import ../share/standing { Standing }
import ../share/typed_wishes { Choice, Identities, When, WishesForm }
import ./envelopes
import ./go_between
import ./handovers
import ./offers
import ./people { invited }
import ./pieces { details_of, Listing }
import ./times
import ./visits { Booking, Plan }
import ./wishes { PieceWithWishes }

pub data ArtRoom { tess: TestClient, may: TestClient, may_id: Text, bowl: Text }

pub fn open_art_room() -> ArtRoom {
  ((tess, _), (may, may_id)) = (invited("Tess", :therapist), invited("May", :maker))
  bowl = tess.send(Server.pieces.add(details_of("Blue bowl"), may_id))
  ArtRoom { tess, may, may_id, bowl }
}

// Lists another of May's pieces, and returns its id.
pub fn ArtRoom.add_piece(self, title: Str) -> Text {
  @tess.send(Server.pieces.add(details_of(title), @may_id))
}

pub fn ArtRoom.standing(self, id: Str) -> Standing {
  @may.send(Server.wishes.one(id)).piece.standing
}

// May's screen for the bowl, which has her form.
pub fn ArtRoom.open_bowl(self) -> BrowserTab { @may.open_tab("/my-pieces/{@bowl}") }

// What the server sends for that screen.
pub fn ArtRoom.shown_to_may(self) -> PieceWithWishes { @may.send(Server.wishes.one(@bowl)) }

pub fn ArtRoom.saved_wishes(self) -> WishesForm? { @shown_to_may().wishes }

pub fn ArtRoom.wish(self, id: Str, wishes: WishesForm, identities: Identities = Identities {}) {
  _ = @may.send(saving(@may, id, wishes, identities))
}

// The call that the maker's page would make, if it were up to date.
pub fn saving(
  maker: TestClient,
  id: Str,
  wishes: WishesForm,
  identities: Identities = Identities {},
) -> ExportCall<WishesForm?> {
  shown = maker.send(Server.wishes.one(id))
  change = Edit.of(shown.wishes, some(copy wishes))
  Server.wishes.save(id, Seen.of(shown.piece.standing), identities, change)
}

pub fn clearing(maker: TestClient, id: Str) -> ExportCall<()> {
  shown = maker.send(Server.wishes.one(id))
  Server.wishes.clear(id, Seen.of(shown.piece.standing), Seen.of(shown.wishes))
}

pub fn remove_piece(therapist: TestClient, id: Str) {
  shown = therapist.send(Server.pieces.one(id))
  listing = Listing { details: shown.details, photo_id: shown.picture.photo_id }
  therapist.send(Server.pieces.remove(id, Seen.of(listing)))
}

pub fn choice(name: Str) -> Choice {
  email = Email.read("{name.lower_ascii()}@example.com") else panic("that isn't an address")
  Choice { name, email, message: "Dear {name}, with love." }
}

pub fn with_phone(name: Str) -> Choice { Choice { ..choice(name), phone: "555 0101" } }

pub const al = Choice { name: "Al", email: none, phone: "555 0101", message: "Dear Al" }
pub const al_online = Choice { ..al, email: choice("Al").email }
pub const alan = Choice { ..al, name: "Alan" }
pub const alan_online = Choice { ..alan, email: choice("Alan").email }
pub const di = Choice { name: "Di", email: none, postal_address: "4 Quay Lane", message: "Dear Di" }

pub fn for_both(first: Choice, second: Choice, when: When = :straight_away) -> WishesForm {
  WishesForm { first, second, when }
}

pub fn only_for(first: Choice) -> WishesForm {
  WishesForm { first, second: none, when: :straight_away }
}

pub fn for_ann_then_bo(when: When = :straight_away) -> WishesForm {
  WishesForm { first: choice("Ann"), second: choice("Bo"), when }
}

// A scene starts on March 1, 2027, just after 09:00 UTC.
pub fn march(day: Int) -> time.Date { time.Date.of(2027, 3, day) else panic("that isn't in March") }

pub fn accept(recipient: TestClient, id: Str) {
  offer = recipient.send(Server.offers.one(id)).offer
  recipient.send(Server.offers.accept(id, Seen.of(offer.recipient)))
}

pub fn decline(recipient: TestClient, id: Str) {
  offer = recipient.send(Server.offers.one(id)).offer
  recipient.send(Server.offers.decline(id, Seen.of(offer.recipient), Seen.of(offer.answer)))
}

pub fn oclock(hour: Int) -> time.TimeOfDay {
  time.TimeOfDay.of(hour, 0, 0) else panic("no such hour")
}

// Adds a collection time from 14:00 to 16:00 on that day in March, and returns its id.
pub fn ArtRoom.add_time(self, day: Int) -> Text {
  @tess.send(Server.times.add(march(day), oclock(14), oclock(16), 1))
  listed = @tess.send(Server.times.schedule()).times
  copy (listed.first_where(it => it.when.date == march(day)) else panic("not listed")).id
}

pub fn ArtRoom.cancel_first_time(self) {
  @tess.send(Server.times.cancel(Seen.of(@tess.send(Server.times.schedule()).times[0])))
}

// Accepts a piece, and says when they'll come for it.
pub fn book(recipient: TestClient, id: Str, time_id: Text?, note: Str = "") {
  accept(recipient, id)
  opened = recipient.send(Server.offers.one(id))
  change = Edit.of(opened.arrangements?.plan else panic("it was accepted"), Plan { time_id, note })
  _ = recipient.send(Server.visits.arrange(id, Seen.of(opened.offer.recipient), change))
}

pub fn ArtRoom.hand_over(self, id: Str) {
  @tess.send(Server.handovers.record(id, Seen.of(@standing(id))))
}

pub fn ArtRoom.record_acceptance(self, id: Str) {
  @tess.send(Server.go_between.accept(id, Seen.of(@standing(id))))
}

pub fn ArtRoom.record_decline(self, id: Str) {
  @tess.send(Server.go_between.decline(id, Seen.of(@standing(id))))
}

// The call that a therapist's page would make, if it were up to date.
pub fn booking_for(therapist: TestClient, id: Str, time_id: Text?) -> ExportCall<Booking> {
  shown = therapist.send(Server.pieces.one(id))
  Server.go_between.book(id, Seen.of(shown.standing), Edit.of(shown.booking, Booking { time_id }))
}

pub fn ArtRoom.book_for(self, id: Str, time_id: Text?) {
  _ = @tess.send(booking_for(@tess, id, time_id))
}

// The mark on the envelope for each saved message, in the order of the choices.
pub fn marks_for(maker: TestClient, id: Str) -> List<Text> {
  maker.send(Server.wishes.one(id)).envelopes.filter_map(envelope => envelope.mark)
}

pub fn seal_all(maker: TestClient, id: Str) {
  for mark in marks_for(maker, id) {
    maker.send(Server.envelopes.set_sealed(id, Seen.of(mark), true))
  }
}

// Holds the press up on its way, so that the record changes before it arrives.
pub fn press_late(tab: BrowserTab, button: Str, meanwhile: fn()) {
  tab.set_network(:late_request(5s))
  tab.click(button)
  meanwhile()
  wait(20s)
}

// The same if `is_late`. Otherwise the press comes once the screen has had time to show the change.
pub fn press_across(tab: BrowserTab, button: Str, is_late: Bool, change: fn()) {
  if is_late { return press_late(tab, button, change) }
  change()
  wait(20s)
  tab.click(button)
}
