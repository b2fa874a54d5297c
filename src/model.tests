// Plays generated stories on the server and on a plain model of SPEC.md and NOTES.md, and compares
// what everyone is shown and emailed after each step. The model uses none of the server's code.
import calls { Seen }
import server/scenarios { checkpoint, kill, move_clock, start, stored_rows, TestClient }
import ./account { joined }
import ./art_room { ArtRoom, choice, clearing, decline, march, open_art_room }
import ./handovers
import ./main { play }
import ./notices { mail_to, offer, taken_back }
import ./offers { Answer }
import ./photos { photo_of }
import ./pieces
import ./wishes { Choice, When, WishesForm }

// With only three people, a story often names someone again.
type Who = ann | bo | cy
type Opens = not_yet | straight_away | today | tomorrow

// If `second` is `first`, there's no second choice.
type Step =
  | wish(first: Who, second: Who, opens: Opens)
  | clear
  | accept(Who)
  | decline(Who)
  | hand_over
  | undo
  | next_day
  | restart(is_in_samoa: Bool)

// Each change of wishes is followed by several other steps, so that a story gets as far as a
// handover.
data Chapter { first: Who, second: Who, opens: Opens, then: [Step; 5] }

// `day` is the day of March in UTC, and `date` is the one that the maker chose. `draft` counts the
// saves, so that no two have the same messages.
data Model {
  day: Int = 1,
  is_in_samoa: Bool = false,
  named: List<Who> = [],
  date: Int? = none,
  is_open: Bool = false,
  draft: Int = 0,
  declined: List<Who> = [],
  accepted: Who? = none,
  is_gone: Bool = false,
}

// Every step comes at about 09:00 UTC, when it's still the day before in Samoa.
fn Model.today(self) -> Int {
  if @is_in_samoa { @day - 1 } else { @day }
}

fn Model.date_for(self, opens: Opens) -> Int? {
  match opens {
    :not_yet | :straight_away => none
    :today => @today()
    :tomorrow => @today() + 1
  }
}

// A piece that has opened stays open, even if a new zone takes the calendar back.
fn Model.open_if_due(edit self) {
  if @date is some(date) and date <= @today() { @is_open = true }
}

// The people who can see the piece: each choice in turn, up to the first who hasn't declined.
fn Model.reached(self) -> List<Who> {
  var found = List<Who>()
  if not @is_open { return found }
  for who in @named {
    found.push(who)
    if not @declined.has(who) { break }
  }

  found
}

fn Model.offered_to(self) -> Who? { @reached().first_where(who => not @declined.has(who)) }

// Returns false if the step should be refused.
fn Model.apply(edit self, step: Step) -> Bool {
  match step {
    :wish(first, second, opens) if not @is_gone => {
      @named = if first == second { [first] } else { [first, second] }
      date = @date_for(opens)
      if date is none or date != @date { @is_open = opens is :straight_away }
      @date = date
      @open_if_due()
      @draft += 1
      if @accepted != @offered_to() { @accepted = none }
    }
    :clear if not @is_gone => self = Model { day: @day, is_in_samoa: @is_in_samoa, draft: @draft }
    :accept(who) if @offered_to() == who and not @is_gone => @accepted = who
    :decline(who) if @offered_to() == who and not @is_gone => {
      @declined.push(who)
      @accepted = none
    }
    :hand_over if @accepted is not none and not @is_gone => @is_gone = true
    :undo if @is_gone => @is_gone = false
    :next_day => @day += 1
    :restart(is_in_samoa) => @is_in_samoa = is_in_samoa
    else => return false
  }

  @open_if_due()
  true
}

fn words(who: Who, draft: Int) -> Text { "Draft {draft} to {who.name}" }

fn written_to(who: Who, draft: Int) -> Choice {
  Choice { ..choice(who.name), message: words(who, draft) }
}

// `model` is as it was before the step.
fn send(room: ArtRoom, people: [TestClient], model: Model, step: Step) {
  match step {
    :wish(first, second, opens) => {
      when: When = match model.date_for(opens) {
        some(day) => :later(march(1).plus_days(day - 1) else panic("a story is only days long"))
        none => if opens is :not_yet { :not_yet } else { :straight_away }
      }

      draft = model.draft + 1
      fallback = if second == first { none } else { some(written_to(second, draft)) }
      room.wish(room.bowl, WishesForm { first: written_to(first, draft), second: fallback, when })
    }
    :clear => room.may.send(clearing(room.may, room.bowl))
    :accept(who) => people[Int(who)].send(Server.offers.accept(room.bowl))
    :decline(who) => decline(people[Int(who)], room.bowl)
    :hand_over => room.hand_over(room.bowl)
    :undo => room.tess.send(Server.handovers.undo(room.bowl, Seen.of(room.standing(room.bowl))))
    :next_day => move_clock(24h)
    :restart(is_in_samoa) => {
      kill()
      start([if is_in_samoa { "TZ=SST11" } else { "TZ=UTC" }])
    }
  }
}

fn check_recipient(client: TestClient, id: Str, who: Who, model: Model) {
  may_see = model.reached().has(who)
  expect client.send(Server.offers.mine()).size == if may_see { 1 } else { 0 }
  expect client.get("/photos/{id}").status() == if may_see { 200 } else { 404 }
  if not may_see {
    expect client.send(Server.offers.one(id)) fails e and e.kind is :not_found
    return
  }

  opened = client.send(Server.offers.one(id))
  expect opened.message == words(who, model.draft)
  expect match opened.offer.answer {
    :unanswered => model.offered_to() == who and model.accepted is none
    :accepted => model.accepted == who and not model.is_gone
    :collected(_) => model.accepted == who and model.is_gone
    :declined => model.declined.has(who)
  }
}

fn check_therapist(room: ArtRoom, model: Model) {
  standing = room.tess.send(Server.pieces.one(room.bowl)).standing
  expect standing.recipient()?.name == model.offered_to().map(who => Text(who.name))
  expect (standing is :accepted(_)) == (model.accepted is not none and not model.is_gone)
  expect (standing is :handed_over(_, _)) == model.is_gone
}

// The subjects of the emails that a step should send to someone.
fn emails_for(who: Who, before: Model, after: Model) -> List<Text> {
  if before.offered_to() != who and after.offered_to() == who { return [offer] }
  has_lost_it = before.accepted == who and after.accepted != who and not after.declined.has(who)
  if has_lost_it { [taken_back] } else { [] }
}

fn play_story(steps: [Step]) {
  play(() => {
    (room, people) = (open_art_room(), Who.all.map(who => joined(who.name)))
    room.tess.send(Server.photos.set(room.bowl, photo_of("bowl")))
    var model = Model {}
    for step in steps {
      (before, since) = (copy model, checkpoint())
      if model.apply(step) {
        send(room, people, before, step)
      } else {
        expect send(room, people, before, step) fails e and e.kind is :invalid | :not_found
      }

      for who in Who.all {
        expect mail_to(who.name, since) == emails_for(who, before, model)
        check_recipient(people[Int(who)], room.bowl, who, model)
      }

      check_therapist(room, model)
      expect stored_rows("messages").size == model.named.size
    }
  })
}

test "the server agrees with a plain model of the brief" (story: [Chapter; 4]) with scenarios {
  set_time_limit(5m)
  var steps = List<Step>()
  for chapter in story {
    steps.push(:wish(chapter.first, chapter.second, chapter.opens))
    steps.extend(chapter.then)
  }

  play_story(steps)
}
