import calls { Edit, Seen }
import server/access_test { Customer }
import server/request_search
import server/scenarios { TestClient, checkpoint }
import ../share/standing { Standing }
import ../share/typed_wishes { Identities, WishesForm }
import ./account { joined, mailed_code, signed_in }
import ./art_room {
  accept, al, book, booking_for, choice, clearing, decline, di, for_both, march, oclock, marks_for,
  remove_piece, saving, seal_all,
}
import ./envelopes
import ./go_between
import ./handovers
import ./main { play }
import ./people { id_of, invited }
import ./photos { photo_of }
import ./pieces { details_of }
import ./reset
import ./times
import ./to_contact

// This fails if a user can see or change what's another's, or use what's only for staff. It finds
// each export by itself.
test "each route keeps families apart" with scenarios {
  set_time_limit(5m)
  access_test.run(play, set_up_family, [
    :shared("/_calls/account/join"),
    :shared("/_calls/reset/*"),
  ])
}

// This sends generated requests, moves the clock and restarts the server. It fails on a 500, which
// would mean that a mutation had left a refusal to `State.rules`, with no words for the person.
test "no request breaks a rule" (seed: request_search.Seed) with scenarios {
  set_time_limit(5m)
  request_search.run(play, seed, set_up_with_invitations)
}

// A therapist may use these only for their own pieces, and this one has none.
const not_for_therapists = """
  /_calls/wishes/* /_calls/offers/* /_calls/visits/* /_calls/envelopes/*
  except /_calls/wishes/mine /_calls/offers/mine
  """

// This is called for each of two families, on one server. If the test can't make an export work, it
// prints a line to add here.
fn set_up_family(name: Str) -> Customer {
  (admin, signed_out) = (signed_in("admin"), joined("old-{name}"))
  expect signed_out.post("/_calls/sign_out", "").status() == 204
  (therapist, _) = invited("therapist-{name}", :therapist)
  (leaver, leaver_id) = invited("left-{name}", :therapist)

  // Two relatives make pieces for each other, so that each is both a maker and a recipient.
  (maker, maker_id) = invited(name, :maker)
  (relative, relative_id) = invited("kin-{name}", :maker)
  _ = make_piece(therapist, maker, maker_id, "kin-{name}")
  list_by_mistake(therapist, maker_id)
  therapist.send(Server.times.add(march(4), oclock(14), oclock(16), 2))
  time_id = copy therapist.send(Server.times.schedule()).times[0].id
  go_between_for(therapist, maker, maker_id, time_id)
  booked = make_piece(therapist, relative, relative_id, name)
  accept(maker, booked)
  therapist.send(Server.handovers.record(booked, seen_by(therapist, booked)))
  therapist.send(Server.handovers.undo(booked, seen_by(therapist, booked)))
  decline(maker, make_piece(therapist, relative, relative_id, name))
  book(maker, booked, time_id, "A note from {name}")

  Customer {
    people: [maker, relative],
    staff: [copy admin, copy therapist],
    staff_only: [
      "/_calls/people/*", "/_calls/pieces/*", "/_calls/times/*", "/_calls/handovers/*",
      "/_calls/today/*", "/_calls/notices/*", "/_calls/photos/*", "/_calls/go_between/*",
      "/_calls/to_contact/*", "/_calls/lookup/*",
    ],
    refused: [(signed_out, "/_calls/account/me"), (therapist, not_for_therapists)],
    leavers: [(leaver, admin.new_call(Server.people.set_disabled(leaver_id, true)))],
  }
}

// One invitation is withdrawn and one is accepted, as examples for the search. The rest are left
// open, since each works only once.
fn set_up_with_invitations(name: Str) -> Customer {
  family = set_up_family(name)
  (maker, therapist) = (family.people[0], family.staff[1])
  for fate in ["withdrawn", "accepted", "open", "spare"] {
    (invitee, since) = ("{fate}-{name}", checkpoint())
    therapist.send(Server.people.invite(invitee, "{invitee}@example.com", :maker))
    (id, code) = (id_of(therapist, invitee), mailed_code(invitee, since))
    echo(therapist, id)
    echo(maker, code)
    if fate == "spare" { therapist.send(Server.people.invite_again(id)) }
    if fate == "withdrawn" { therapist.send(Server.people.withdraw(id)) }
    if fate == "accepted" { maker.send(Server.reset.set_password(code, "a-password")) }
  }

  family
}

// The search doesn't read mail, or pick an id out of the list of people. It does reuse what a
// mutation has returned, and a rename returns whatever it's given.
fn echo(client: TestClient, value: Str) {
  _ = client.send(Server.account.rename(Edit.of(client.send(Server.account.me()).name, value)))
}

fn make_piece(therapist: TestClient, maker: TestClient, maker_id: Str, recipient: Str) -> Text {
  id = therapist.send(Server.pieces.add(details_of("Bowl for {recipient}"), maker_id))
  therapist.send(Server.photos.set(id, photo_of(recipient)))
  wishes = WishesForm { first: choice(recipient), second: none, when: :straight_away }
  maker.send(clearing(maker, id))
  _ = maker.send(saving(maker, id, wishes, Identities {
    first: :same_person,
    second: :same_person,
  }))

  id
}

fn go_between_for(therapist: TestClient, maker: TestClient, maker_id: Str, time_id: Text) {
  id = therapist.send(Server.pieces.add(details_of("Jug"), maker_id))
  _ = maker.send(saving(maker, id, for_both(di, al)))
  maker.send(Server.envelopes.add_marks(id))
  _ = maker.send(Server.envelopes.sheet(id, marks_for(maker, id)[0]))
  seal_all(maker, id)
  entry = therapist.send(Server.to_contact.list()).first_where(it => it.piece_id == id)
  therapist.send(Server.to_contact.tick(Seen.of(entry else panic("it's offered to Di"))))
  therapist.send(Server.go_between.decline(id, seen_by(therapist, id)))
  therapist.send(Server.go_between.accept(id, seen_by(therapist, id)))
  _ = therapist.send(booking_for(therapist, id, time_id))

  // This one is left to be ticked, and answered.
  waiting = therapist.send(Server.pieces.add(details_of("Vase"), maker_id))
  _ = maker.send(saving(maker, waiting, for_both(al, di)))
}

fn list_by_mistake(therapist: TestClient, maker_id: Str) {
  id = therapist.send(Server.pieces.add(details_of("Mistake"), maker_id))
  therapist.send(Server.photos.set(id, photo_of("mistake")))
  photo_id = therapist.send(Server.pieces.one(id)).picture.photo_id
  therapist.send(Server.photos.remove(id, Seen.of(photo_id)))
  remove_piece(therapist, id)
}

fn seen_by(therapist: TestClient, id: Str) -> Seen<Standing> {
  Seen.of(therapist.send(Server.pieces.one(id)).standing)
}
