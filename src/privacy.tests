// Each of these plays a scene twice, changing only a secret. It fails if any route then sends an
// outsider something different, even by a count, an order or the wording of a refusal.
import calls { Edit, Seen }
import server/scenarios { anonymous, move_clock, TestClient, wait }
import server/two_worlds
import ../share/standing { Contact, Standing }
import ../share/typed_wishes { Choice, Identities, WishesForm }
import ./account { joined, signed_in }
import ./art_room {
  al, ArtRoom, book, choice, decline, di, for_ann_then_bo, for_both, march, oclock, only_for,
  open_art_room, remove_piece, saving, seal_all, with_phone,
}
import ./envelopes
import ./go_between
import ./handovers
import ./lookup
import ./main { play }
import ./notices
import ./offers
import ./people { id_of, invited }
import ./photos { photo_of }
import ./times { CollectionTime, ListedTime }
import ./to_contact { Entry, tick_first }
import ./visits { Booking }
import ./pieces { details_of, Listing }
import ./wishes

with scenarios

// two_worlds can't make up these calls, so each outsider sends them in the scene. Call this before
// anyone accepts, or the decline would go through and rightly pass the piece on.
fn try_hard_calls(outsiders: [TestClient], id: Str) {
  when = CollectionTime { date: march(4), from: oclock(14), until: oclock(16) }
  listing = Listing { details: details_of("Blue bowl"), photo_id: none }
  for outsider in outsiders {
    change = Edit<WishesForm?>.of(none, for_ann_then_bo())
    _ = outsider.post_call(Server.wishes.save(id, Seen.of(:no_wishes), Identities {}, change))
    _ = outsider.post_call(
      Server.offers.decline(id, Seen.of(Text(outsider.name)), Seen.of(:accepted))
    )
    _ = outsider.post_call(Server.wishes.clear(id, Seen.of(:no_wishes), Seen.of(none)))
    _ = outsider.post_call(Server.pieces.remove(id, Seen.of(listing)))
    _ = outsider.post_call(Server.photos.remove(id, Seen.of(none)))
    _ = outsider.post_call(Server.photos.set(id, photo_of("bowl")))
    _ = outsider.post_call(Server.times.add(when.date, when.from, when.until, 1))
    _ = outsider.post_call(Server.times.cancel(Seen.of(ListedTime { id, when, bookings: 0 })))

    // A guess at who is named mustn't be told apart from a wrong one.
    contact = Contact { name: "Di", email: none, postal_address: di.postal_address }
    guess = Seen.of(Standing.offered(contact))
    _ = outsider.post_call(Server.go_between.accept(id, guess))
    _ = outsider.post_call(Server.go_between.decline(id, guess))
    unbooked = Booking { time_id: none }
    _ = outsider.post_call(Server.go_between.book(id, guess, Edit.of(unbooked, unbooked)))
    entry = Entry { piece_id: id, take_back_id: none, piece: none, contact, news: :offer }
    _ = outsider.post_call(Server.to_contact.tick(Seen.of(entry)))
    for typed in ["Di", "Bo", "ann@", "0101", "Sorry", "with love"] {
      _ = outsider.post_call(Server.lookup.find(typed))
    }
  }
}

// Takes the bowl through a reminder, a booking and a handover, which is then undone.
fn go_through_collection(room: ArtRoom, recipient: TestClient) {
  remove_piece(room.tess, room.add_piece("Mistake"))  // so that two_worlds can make up others
  wait(10s)
  move_clock(25h)
  room.tess.send(Server.notices.remind(room.bowl))
  book(recipient, room.bowl, room.add_time(4))
  room.hand_over(room.bowl)
  shown = room.tess.send(Server.pieces.one(room.bowl))
  room.tess.send(Server.handovers.undo(room.bowl, Seen.of(shown.standing)))
  go_between_for_flo(room)
  wait(10s)
}

// Calls that work show two_worlds how to make up others.
fn go_between_for_flo(room: ArtRoom) {
  vase = room.add_piece("Vase")
  room.wish(vase, only_for(Choice { ..al, name: "Flo", phone: "555 0177" }))
  tick_first(room)
  room.record_acceptance(vase)
  room.book_for(vase, room.add_time(5))
  room.record_decline(vase)
}

// The outsiders can't tell whether May has saved the first wishes or the second.
fn keep_secret(
  edit worlds: two_worlds.Worlds,
  room: ArtRoom,
  outsiders: [TestClient],
  first: WishesForm,
  second: WishesForm,
) {
  _ = worlds.secretly_either(
    owner: room.may,
    outsiders: outsiders,
    () => room.may.post_call(saving(room.may, room.bowl, first)),
    () => room.may.post_call(saving(room.may, room.bowl, second)),
  )
}

fn for_strangers() -> WishesForm {
  WishesForm { first: choice("Cy"), second: choice("Di"), when: :straight_away }
}

test "before its date, neither choice can tell that a piece is for them" {
  set_time_limit(5m)
  two_worlds.run(play, worlds => {
    (room, outsiders) = (open_art_room(), [joined("Ann"), joined("Bo")])
    room.tess.send(Server.photos.set(room.bowl, photo_of("bowl")))
    keep_secret(edit worlds, room, outsiders, for_ann_then_bo(:later(march(9))), for_strangers())
    try_hard_calls(outsiders, room.bowl)
  })
}

// Above, the piece is there in both worlds, so a refusal that gave its title away would pass.
test "before its date, neither choice can tell that a piece exists" {
  set_time_limit(5m)
  two_worlds.run(play, worlds => {
    (room, outsiders) = (open_art_room(), [joined("Ann"), joined("Bo")])
    listed = worlds.secretly(owner: room.may, outsiders: outsiders, () => {
      reply = room.tess.post_call(Server.pieces.add(details_of("Quilt"), room.may_id))
      room.tess.send(Server.photos.set(reply.text_at(""), photo_of("quilt")))
      room.wish(reply.text_at(""), for_ann_then_bo(:later(march(9))))
      reply
    })

    try_hard_calls(outsiders, listed.text_at(""))
  })
}

test "until the first choice declines, neither the second nor a therapist can tell who is second" {
  set_time_limit(5m)
  two_worlds.run(play, worlds => {
    room = open_art_room()
    outsiders = [joined("Ann"), joined("Bo"), copy room.tess]
    only_ann = WishesForm { ..for_ann_then_bo(), second: none }
    keep_secret(edit worlds, room, outsiders, for_ann_then_bo(), only_ann)
    try_hard_calls(outsiders, room.bowl)

    // A decline that works shows two_worlds how to make up others.
    jug = room.add_piece("Jug")
    room.wish(jug, only_ann)
    decline(outsiders[0], jug)
    go_through_collection(room, outsiders[0])
  })
}

test "a therapist can't tell that a piece is for someone who is locked out, until their turn" {
  set_time_limit(5m)
  (hidden, other) = each(
    (for_ann_then_bo(:later(march(9))), WishesForm { ..for_strangers(), when: :later(march(9)) }),
    (WishesForm { ..for_strangers(), second: choice("Bo") }, for_strangers()),
  )

  two_worlds.run(play, worlds => {
    (room, _) = (open_art_room(), joined("Bo"))
    room.tess.send(Server.people.invite("Ann", "ann@example.com", :recipient))
    room.tess.send(Server.people.set_disabled(id_of(room.tess, "Bo"), true))
    keep_secret(edit worlds, room, [copy room.tess], hidden, other)
    try_hard_calls([copy room.tess], room.bowl)

    // Calls that work show two_worlds how to make up others.
    jug = room.add_piece("Jug")
    room.wish(jug, WishesForm { ..for_strangers(), first: choice("Ed") })
    go_through_collection(ArtRoom { ..room, bowl: jug }, joined("Ed"))
    room.tess.send(Server.people.invite("Flo", "flo@example.com", :maker))
    room.tess.send(Server.people.withdraw(id_of(room.tess, "Flo")))
  })
}

test "a therapist can't tell how to reach someone whose turn hasn't come, or what's sealed" {
  set_time_limit(5m)
  (hidden, other) = each(
    (
      for_both(al, di, :later(march(9))),
      WishesForm { ..only_for(choice("Bo")), when: :later(march(9)) },
    ),
    (for_both(with_phone("Ann"), di), only_for(with_phone("Ann"))),
  )

  two_worlds.run(play, worlds => {
    room = open_art_room()
    outsiders = [joined("Al"), copy room.tess]
    _ = worlds.secretly_either(
      owner: room.may,
      outsiders: outsiders,
      () => {
        reply = room.may.post_call(saving(room.may, room.bowl, hidden))
        for envelope in room.shown_to_may().envelopes {
          if envelope.mark is some(mark) and not envelope.to.has_email() {
            room.may.send(Server.envelopes.set_sealed(room.bowl, Seen.of(mark), true))
          }
        }

        reply
      },
      () => room.may.post_call(saving(room.may, room.bowl, other)),
    )
    try_hard_calls(outsiders, room.bowl)

    // Calls that work show two_worlds how to make up others.
    jug = room.add_piece("Jug")
    room.wish(jug, WishesForm { ..for_strangers(), first: choice("Ed") })
    seal_all(room.may, jug)
    go_through_collection(ArtRoom { ..room, bowl: jug }, joined("Ed"))
  })
}

test "nobody can tell what a message to someone with no email says, even by taking their name" {
  set_time_limit(5m)
  two_worlds.run(play, worlds => {
    room = open_art_room()
    outsiders = [joined("Al"), joined("Bo"), copy room.tess]
    sorry = Choice { ..al, message: "Sorry." }
    keep_secret(
      edit worlds,
      room,
      outsiders,
      for_both(al, choice("Bo")),
      for_both(sorry, choice("Bo")),
    )
    seal_all(room.may, room.bowl)
    room.record_acceptance(room.bowl)
    room.record_decline(room.bowl)
    try_hard_calls(outsiders, room.bowl)
    jug = room.add_piece("Jug")
    room.wish(jug, only_for(choice("Bo")))
    decline(outsiders[1], jug)
    go_through_collection(room, outsiders[1])
  })
}

test "nobody else can tell what a message says, even once the piece is theirs" {
  set_time_limit(5m)
  two_worlds.run(play, worlds => {
    (room, ann) = (open_art_room(), joined("Ann"))
    outsiders = [joined("Bo"), copy room.tess, signed_in("admin"), anonymous()]
    other_words = WishesForm {
      ..for_ann_then_bo(),
      first: Choice { ..choice("Ann"), message: "Sorry." },
    }

    keep_secret(edit worlds, room, outsiders, for_ann_then_bo(), other_words)
    decline(ann, room.bowl)
    try_hard_calls(outsiders, room.bowl)
    go_through_collection(room, outsiders[0])
  })
}

test "only a therapist can tell what someone's email address is" {
  set_time_limit(5m)
  two_worlds.run(play, worlds => {
    (admin, (bo, _)) = (signed_in("admin"), invited("bo"))
    _ = worlds.secretly_either(
      owner: admin,
      outsiders: [bo, anonymous()],
      () => admin.post_call(Server.people.invite("Ann", "ann@example.com", :maker)),
      () => admin.post_call(Server.people.invite("Ann", "amy@example.com", :maker)),
    )
    try_hard_calls([bo, anonymous()], "no-such-piece")
  })
}
