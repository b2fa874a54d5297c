// Plays generated stories on the server and on a plain model of SPEC.md and NOTES.md, and compares
// what everyone is shown and emailed after each step. The model uses none of the server's code.
import calls { Seen }
import server/scenarios { checkpoint, kill, move_clock, start, stored_rows, TestClient }
import ./account { joined }
import ./art_room { ArtRoom, choice, clearing, decline, march, open_art_room }
import ./handovers
import ./main { play }
import ./notices { mail_to, offer, taken_back }
import ./offers { Answer }
import ./photos { photo_of }
import ./pieces
import ./wishes { Choice, Identities, Identity, When, WishesForm }

// With only three people, a story often names someone again.
type Who = ann | bo | cy
type Opens = not_yet | straight_away | today | tomorrow

// How a name is changed, and what the maker says of it. Only its capitals and spaces change in the
// first, so calling that someone else should make no difference.
type Naming = retyped | same_person | someone_else | unexplained

// If `second` is `first`, there's no second choice. `rename` saves the same wishes with one name
// changed, and perhaps with the choices swapped.
type Step =
  | wish(first: Who, second: Who, opens: Opens)
  | rename(who: Who, naming: Naming, is_swapped: Bool)
  | clear
  | accept(Who)
  | decline(Who)
  | hand_over
  | undo
  | next_day
  | restart(is_in_samoa: Bool)

// Each change of wishes is followed by several other steps, so that a story gets as far as a
// handover.
data Chapter { first: Who, second: Who, opens: Opens, then: [Step; 5] }

// `day` is the day of March in UTC, and `date` is the one that the maker chose. `draft` counts the
// saves, so that no two have the same messages.
data Model {
  day: Int = 1,
  is_in_samoa: Bool = false,
  names: List<Text> = ["ann", "bo", "cy"],
  named: List<Who> = [],
  date: Int? = none,
  is_open: Bool = false,
  draft: Int = 0,
  declined: List<Who> = [],
  accepted: Who? = none,
  is_gone: Bool = false,
}

// Every step comes at about 09:00 UTC, when it's still the day before in Samoa.
fn Model.today(self) -> Int {
  if @is_in_samoa { @day - 1 } else { @day }
}

fn Model.date_for(self, opens: Opens) -> Int? {
  match opens {
    :not_yet | :straight_away => none
    :today => @today()
    :tomorrow => @today() + 1
  }
}

// A piece that has opened stays open, even if a new zone takes the calendar back.
fn Model.open_if_due(edit self) {
  if @date is some(date) and date <= @today() { @is_open = true }
}

// The people who can see the piece: each choice in turn, up to the first who hasn't declined.
fn Model.reached(self) -> List<Who> {
  var found = List<Who>()
  if not @is_open { return found }
  for who in @named {
    found.push(who)
    if not @declined.has(who) { break }
  }

  found
}

fn Model.offered_to(self) -> Who? { @reached().first_where(who => not @declined.has(who)) }

// Whether the step puts someone else at this address.
fn Model.replaces(self, step: Step, who: Who) -> Bool {
  step is :rename(renamed, :someone_else, _) and renamed == who and @named.has(who) and not @is_gone
}

// The wishes as the maker would type them after a step.
fn Model.retype(edit self, step: Step) {
  @draft += 1
  if step is :wish(first, second, opens) {
    @named = if first == second { [first] } else { [first, second] }
    date = @date_for(opens)
    if date is none or date != @date { @is_open = opens is :straight_away }
    @date = date
    @open_if_due()
  }

  if step is :rename(who, naming, is_swapped) {
    in_capitals = " {@names[Int(who)].trim().upper_ascii()} "
    @names[Int(who)] = if naming is :retyped { in_capitals } else { "{who.name} {@draft}" }
    if is_swapped { @named.reverse() }
  }
}

// Returns false if the step should be refused.
fn Model.apply(edit self, step: Step) -> Bool {
  match step {
    :rename(_, _, _) if @named.is_empty() => {}
    :rename(who, :unexplained, _) if @named.has(who) => return false
    :wish(_, _, _) | :rename(_, _, _) if not @is_gone => {
      for who in Who.all {
        if not @replaces(step, who) { continue }
        @declined.retain(other => other != who)
        if @accepted == who { @accepted = none }
      }

      @retype(step)
      if @accepted != @offered_to() { @accepted = none }
    }
    :clear if not @is_gone => {
      self = Model { day: @day, is_in_samoa: @is_in_samoa, names: @names, draft: @draft }
    }
    :accept(who) if @offered_to() == who and not @is_gone => @accepted = who
    :decline(who) if @offered_to() == who and not @is_gone => {
      @declined.push(who)
      @accepted = none
    }
    :hand_over if @accepted is not none and not @is_gone => @is_gone = true
    :undo if @is_gone => @is_gone = false
    :next_day => @day += 1
    :restart(is_in_samoa) => @is_in_samoa = is_in_samoa
    else => return false
  }

  @open_if_due()
  true
}

fn words(who: Who, draft: Int) -> Text { "Draft {draft} to {who.name}" }

fn Model.form(self) -> WishesForm {
  choices = @named.map(who => {
    Choice { ..choice(who.name), name: @names[Int(who)], message: words(who, @draft) }
  })

  when: When = match @date {
    some(day) => :later(march(1).plus_days(day - 1) else panic("a story is only days long"))
    none => if @is_open { :straight_away } else { :not_yet }
  }

  WishesForm { first: choices[0], second: choices.get(1), when }
}

fn identity_for(who: Who?, step: Step) -> Identity? {
  :rename(renamed, naming, _) = step else return none
  if who != renamed or naming is :unexplained { return none }
  if naming is :same_person { :same_person } else { :someone_else }
}

// `model` is as it was before the step.
fn send(room: ArtRoom, people: [TestClient], model: Model, step: Step) {
  match step {
    :rename(_, _, _) if model.named.is_empty() => {}
    :wish(_, _, _) | :rename(_, _, _) => {
      var typed = copy model
      typed.retype(step)
      (first, second) = (identity_for(typed.named[0], step), identity_for(typed.named.get(1), step))
      room.wish(room.bowl, typed.form(), Identities { first, second })
    }
    :clear => room.may.send(clearing(room.may, room.bowl))
    :accept(who) => {
      people[Int(who)].send(Server.offers.accept(room.bowl, Seen.of(model.names[Int(who)])))
    }
    :decline(who) => decline(people[Int(who)], room.bowl)
    :hand_over => room.hand_over(room.bowl)
    :undo => room.tess.send(Server.handovers.undo(room.bowl, Seen.of(room.standing(room.bowl))))
    :next_day => move_clock(24h)
    :restart(is_in_samoa) => {
      kill()
      start([if is_in_samoa { "TZ=SST11" } else { "TZ=UTC" }])
    }
  }
}

fn check_recipient(client: TestClient, id: Str, who: Who, model: Model) {
  may_see = model.reached().has(who)
  expect client.send(Server.offers.mine()).size == if may_see { 1 } else { 0 }
  expect client.get("/photos/{id}").status() == if may_see { 200 } else { 404 }
  if not may_see {
    expect client.send(Server.offers.one(id)) fails e and e.kind is :not_found
    return
  }

  opened = client.send(Server.offers.one(id))
  expect (opened.offer.recipient, opened.message)
    == (model.names[Int(who)], words(who, model.draft))
  expect match opened.offer.answer {
    :unanswered => model.offered_to() == who and model.accepted is none
    :accepted => model.accepted == who and not model.is_gone
    :collected(_) => model.accepted == who and model.is_gone
    :declined => model.declined.has(who)
  }
}

fn check_therapist(room: ArtRoom, model: Model) {
  standing = room.tess.send(Server.pieces.one(room.bowl)).standing
  expect standing.recipient()?.name == model.offered_to().map(who => model.names[Int(who)])
  expect (standing is :accepted(_)) == (model.accepted is not none and not model.is_gone)
  expect (standing is :handed_over(_, _)) == model.is_gone
}

// The subjects of the emails that a step should send to an address, sorted.
fn emails_for(who: Who, step: Step, before: Model, after: Model) -> List<Text> {
  var subjects = List<Text>()
  has_lost_it = before.accepted == who and after.accepted != who and not after.declined.has(who)
  if has_lost_it { subjects.push(taken_back) }
  is_new = before.offered_to() != who or before.replaces(step, who)
  if is_new and after.offered_to() == who { subjects.push(offer) }
  subjects
}

fn play_story(steps: [Step]) {
  play(() => {
    (room, people) = (open_art_room(), Who.all.map(who => joined(who.name)))
    room.tess.send(Server.photos.set(room.bowl, photo_of("bowl")))
    var model = Model {}
    for step in steps {
      (before, since) = (copy model, checkpoint())
      if model.apply(step) {
        send(room, people, before, step)
      } else {
        expect send(room, people, before, step) fails e and e.kind is :invalid | :not_found
      }

      for who in Who.all {
        expect mail_to(who.name, since).sorted() == emails_for(who, step, before, model)
        check_recipient(people[Int(who)], room.bowl, who, model)
      }

      check_therapist(room, model)
      expect stored_rows("messages").size == model.named.size
    }
  })
}

test "the server agrees with a plain model of the brief" (story: [Chapter; 4]) with scenarios {
  set_time_limit(5m)
  var steps = List<Step>()
  for chapter in story {
    steps.push(:wish(chapter.first, chapter.second, chapter.opens))
    steps.extend(chapter.then)
  }

  play_story(steps)
}

// A drawn story seldom renames someone just after they've answered.
test "the server agrees with the model about any new name, after any answers" with scenarios {
  set_time_limit(5m)
  answers: List<Step> = each(
    [],
    [:accept(:ann)],
    [:decline(:ann)],
    [:decline(:ann), :accept(:bo)],
    [:decline(:ann), :decline(:bo)],
  )

  renaming: Step = :rename(each(:ann, :bo), Naming.all[each(0..Naming.all.size)], each(false, true))
  play_story(
    [:wish(:ann, :bo, :straight_away)] + answers + [renaming, :decline(:ann), :accept(:bo)]
  )
}
