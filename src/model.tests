// Plays generated stories on the server and on a plain model of SPEC.md and NOTES.md, and compares
// what everyone is shown and emailed after each step. The model uses none of the server's code.
import calls { Seen }
import server/scenarios { checkpoint, kill, move_clock, start, stored_rows, TestClient }
import ../share/texts { Phone }
import ../share/typed_wishes { Choice, Identities, Identity, When, WishesForm }
import ./account { joined }
import ./art_room { ArtRoom, choice, clearing, decline, march, open_art_room }
import ./handovers
import ./lookup { look_up }
import ./main { play }
import ./notices { acceptance_recorded, decline_recorded, mail_to, offer, taken_back }
import ./offers { Answer }
import ./photos { photo_of }
import ./pieces
import ./to_contact { entries, News }

// With only three people, a story often names someone again.
type Who = ann | bo | cy
type Opens = not_yet | straight_away | today | tomorrow

// How a name is changed, and what the maker says of it. Only its capitals and spaces change in the
// first, so calling that someone else should make no difference.
type Naming = retyped | same_person | someone_else | unexplained

type Reach = email | phone | both

// `reach` saves the same wishes with another way to reach someone, and says who they then are.
// `tick` ticks every entry under "To contact".
type Errand = accept | decline | tick | reach(who: Who, reach: Reach, is_same_person: Bool)

// If `second` is `first`, there's no second choice. `rename` saves the same wishes with one name
// changed, and perhaps with the choices swapped.
type Step =
  | wish(first: Who, second: Who, opens: Opens)
  | rename(who: Who, naming: Naming, is_swapped: Bool)
  | clear
  | accept(Who)
  | decline(Who)
  | errand(Errand)
  | hand_over
  | undo
  | next_day
  | restart(is_in_samoa: Bool)

// Each change of wishes is followed by several other steps, so that a story gets as far as a
// handover.
data Chapter { first: Who, second: Who, opens: Opens, then: [Step; 5] }

// Someone who is to be told not to come. `known_as` follows them while they're named.
data TakenBack { name: Text, known_as: (Who, Bool, Text) }

// `day` is the day of March in UTC, and `date` is the one that the maker chose. `draft` counts the
// saves, so that no two have the same messages. `old_declines` has those whose address declined,
// and was then dropped for someone with no email.
data Model {
  day: Int = 1,
  is_in_samoa: Bool = false,
  names: List<Text> = ["ann", "bo", "cy"],
  named: List<Who> = [],
  date: Int? = none,
  is_open: Bool = false,
  draft: Int = 0,
  declined: List<Who> = [],
  accepted: Who? = none,
  is_gone: Bool = false,
  reaches: List<Reach> = [:email, :email, :email],
  old_declines: List<Who> = [],
  is_contacted: Bool = false,
  taken_back: List<TakenBack> = [],
}

fn Model.has_email(self, who: Who) -> Bool { @reaches[Int(who)] is not :phone }

fn Model.known_as(self, who: Who) -> (Who, Bool, Text) {
  (who, @has_email(who), @names[Int(who)].trim().lower_ascii())
}

// Every step comes at about 09:00 UTC, when it's still the day before in Samoa.
fn Model.today(self) -> Int {
  if @is_in_samoa { @day - 1 } else { @day }
}

fn Model.date_for(self, opens: Opens) -> Int? {
  match opens {
    :not_yet | :straight_away => none
    :today => @today()
    :tomorrow => @today() + 1
  }
}

// A piece that has opened stays open, even if a new zone takes the calendar back.
fn Model.open_if_due(edit self) {
  if @date is some(date) and date <= @today() { @is_open = true }
}

// The people who can see the piece: each choice in turn, up to the first who hasn't declined.
fn Model.reached(self) -> List<Who> {
  var found = List<Who>()
  if not @is_open { return found }
  for who in @named {
    found.push(who)
    if not @declined.has(who) { break }
  }

  found
}

fn Model.offered_to(self) -> Who? { @reached().first_where(who => not @declined.has(who)) }

// Whether the step puts someone else at this address, or in the place of someone who has none.
fn Model.replaces(self, step: Step, who: Who) -> Bool {
  if not @named.has(who) or @is_gone { return false }
  match step {
    :rename(renamed, :someone_else, _) => renamed == who
    :errand(:reach(changed, reach, false)) =>
      changed == who and @has_email(who) == (reach is :phone)
    :wish(first, second, _) if not @has_email(who) and who != first and who != second => {
      is_one_newcomer = first == second and not @named.has(first)
      first != second or (is_one_newcomer and @named[0] == who)
    }
    else => false
  }
}

// The wishes as the maker would type them after a step.
fn Model.retype(edit self, step: Step) {
  @draft += 1
  if step is :wish(first, second, opens) {
    @named = if first == second { [first] } else { [first, second] }
    date = @date_for(opens)
    if date is none or date != @date { @is_open = opens is :straight_away }
    @date = date
    @open_if_due()
  }

  if step is :rename(who, naming, is_swapped) {
    in_capitals = " {@names[Int(who)].trim().upper_ascii()} "
    @names[Int(who)] = if naming is :retyped { in_capitals } else { "{who.name} {@draft}" }
    if is_swapped { @named.reverse() }
  }

  if step is :errand(:reach(who, reach, _)) and @named.has(who) { @reaches[Int(who)] = reach }
}

fn Model.save(edit self, step: Step) {
  before = copy self
  @retype(step)
  for who in Who.all {
    is_replaced = before.replaces(step, who)
    was_declined = @declined.has(who)
    has_new_name = not @has_email(who) and before.known_as(who) != @known_as(who)
    if is_replaced or (has_new_name and not before.named.has(who)) {
      @declined.retain(other => other != who)
      if @accepted == who { @accepted = none }
    }

    if @has_email(who) and not before.has_email(who) {
      if is_replaced and @old_declines.has(who) { @declined.push(who) }
      @old_declines.retain(other => other != who)
    } else if is_replaced and was_declined and before.has_email(who) and not @has_email(who) {
      @old_declines.push(who)
    }

    known_as = @known_as(who)
    for edit entry in @taken_back {
      if entry.known_as == before.known_as(who) and before.named.has(who) and not is_replaced {
        entry.known_as = known_as
      }
    }
  }

  if @accepted != @offered_to() { @accepted = none }
}

fn Model.may_answer_for(self) -> Bool {
  @offered_to() is some(who) and @reaches[Int(who)] is not :email and not @is_gone
}

fn Model.answer(edit self, is_acceptance: Bool) {
  who = @offered_to() else panic("it's offered")
  known_as = @known_as(who)
  @taken_back.retain(entry => entry.known_as != known_as)
  @accepted = if is_acceptance { who } else { none }
  if not is_acceptance { @declined.push(who) }
}

fn Model.to_contact(self) -> List<(Text, News)> {
  var not_to_come = copy @taken_back, listed = List<(Text, News)>()
  if @offered_to() is some(who) and not @has_email(who) and @accepted is none {
    not_to_come.retain(entry => entry.known_as != @known_as(who))
    if not_to_come.size < @taken_back.size {
      listed.push((@names[Int(who)], :offer_after_take_back))
    } else if not @is_contacted {
      listed.push((@names[Int(who)], :offer))
    }
  }

  listed + not_to_come.map(entry => (copy entry.name, News.taken_back))
}

// Returns false if the step should be refused.
fn Model.apply(edit self, step: Step) -> Bool {
  before = copy self
  match step {
    :rename(_, _, _) | :errand(:reach(_, _, _)) if @named.is_empty() => {}
    :rename(who, :unexplained, _) if @named.has(who) => return false
    :wish(_, _, _) | :rename(_, _, _) | :errand(:reach(_, _, _)) if not @is_gone => @save(step)
    :clear if not @is_gone => {
      self = Model {
        day: @day,
        is_in_samoa: @is_in_samoa,
        names: @names,
        draft: @draft,
        reaches: @reaches,
        taken_back: @taken_back,
      }
    }
    :accept(who) if @offered_to() == who and @has_email(who) and not @is_gone => @answer(true)
    :decline(who) if @offered_to() == who and @has_email(who) and not @is_gone => @answer(false)
    :errand(:accept) if @may_answer_for() and @accepted is none => @answer(true)
    :errand(:decline) if @may_answer_for() => @answer(false)
    :errand(:tick) => {
      @taken_back.clear()
      @is_contacted = true
    }
    :hand_over if @accepted is not none and not @is_gone => @is_gone = true
    :undo if @is_gone => @is_gone = false
    :next_day => @day += 1
    :restart(is_in_samoa) => @is_in_samoa = is_in_samoa
    else => return false
  }

  @open_if_due()
  if is_new_offer(step, before, self) { @is_contacted = false }
  if loser(step, before, self) is some((who, told)) and not told.has_email(who) {
    @taken_back.push(TakenBack { name: told.names[Int(who)], known_as: told.known_as(who) })
  }

  true
}

fn is_new_offer(step: Step, before: Model, after: Model) -> Bool {
  after.offered_to() is some(who)
    and after.accepted is none
    and (before.offered_to() != who
      or before.replaces(step, who)
      or before.has_email(who) != after.has_email(who))
}

// Whom the step takes the piece back from, and the model that says how they're now reached.
fn loser(step: Step, before: Model, after: Model) -> (Who, Model)? {
  who = try before.accepted
  if after.accepted == who or step is :decline(_) | :errand(:decline) { return none }
  (who, if after.named.has(who) and not before.replaces(step, who) { after } else { before })
}

fn words(who: Who, draft: Int) -> Text { "Draft {draft} to {who.name}" }

fn Model.phone(self, who: Who) -> Phone? {
  if @reaches[Int(who)] is :email { none } else { "555 010{Int(who)}" }
}

fn Model.form(self) -> WishesForm {
  choices = @named.map(who => {
    Choice {
      name: @names[Int(who)],
      email: if @has_email(who) { choice(who.name).email } else { none },
      phone: @phone(who),
      message: words(who, @draft),
    }
  })

  when: When = match @date {
    some(day) => :later(march(1).plus_days(day - 1) else panic("a story is only days long"))
    none => if @is_open { :straight_away } else { :not_yet }
  }

  WishesForm { first: choices[0], second: choices.get(1), when }
}

fn identity_for(who: Who?, step: Step) -> Identity? {
  if step is :wish(_, _, _) | :errand(:reach(_, _, false)) { return :someone_else }
  if step is :errand(:reach(_, _, true)) { return :same_person }
  :rename(renamed, naming, _) = step else return none
  if who != renamed or naming is :unexplained { return none }
  if naming is :same_person { :same_person } else { :someone_else }
}

// `model` is as it was before the step.
fn send(room: ArtRoom, people: [TestClient], model: Model, step: Step) {
  match step {
    :rename(_, _, _) | :errand(:reach(_, _, _)) if model.named.is_empty() => {}
    :wish(_, _, _) | :rename(_, _, _) | :errand(:reach(_, _, _)) => {
      var typed = copy model
      typed.retype(step)
      (first, second) = (identity_for(typed.named[0], step), identity_for(typed.named.get(1), step))
      room.wish(room.bowl, typed.form(), Identities { first, second })
    }
    :clear => room.may.send(clearing(room.may, room.bowl))
    :accept(who) => {
      people[Int(who)].send(Server.offers.accept(room.bowl, Seen.of(model.names[Int(who)])))
    }
    :decline(who) => decline(people[Int(who)], room.bowl)
    :errand(:accept) => room.record_acceptance(room.bowl)
    :errand(:decline) => room.record_decline(room.bowl)
    :errand(:tick) => for entry in room.tess.send(Server.to_contact.list()) {
      room.tess.send(Server.to_contact.tick(Seen.of(entry)))
    }
    :hand_over => room.hand_over(room.bowl)
    :undo => room.tess.send(Server.handovers.undo(room.bowl, Seen.of(room.standing(room.bowl))))
    :next_day => move_clock(24h)
    :restart(is_in_samoa) => {
      kill()
      start([if is_in_samoa { "TZ=SST11" } else { "TZ=UTC" }])
    }
  }
}

fn check_recipient(client: TestClient, id: Str, who: Who, model: Model) {
  may_see = model.reached().has(who) and model.has_email(who)
  expect client.send(Server.offers.mine()).size == if may_see { 1 } else { 0 }
  expect client.get("/photos/{id}").status() == if may_see { 200 } else { 404 }
  if not may_see {
    expect client.send(Server.offers.one(id)) fails e and e.kind is :not_found
    return
  }

  opened = client.send(Server.offers.one(id))
  expect (opened.offer.recipient, opened.message)
    == (model.names[Int(who)], words(who, model.draft))
  expect model.has_answer(who, opened.offer.answer)
}

fn Model.has_answer(self, who: Who, answer: Answer) -> Bool {
  match answer {
    :unanswered => @offered_to() == who and @accepted is none
    :accepted => @accepted == who and not @is_gone
    :collected(_) => @accepted == who and @is_gone
    :declined => @declined.has(who)
  }
}

// One lookup matches every email, and the other every number. `Who` is in order of name.
fn check_lookups(room: ArtRoom, model: Model) {
  reached = Who.all.filter(who => model.reached().has(who))
  for (typed, expected) in [
    ("@example", reached.filter(who => model.has_email(who))),
    ("555-010", reached.filter(who => model.phone(who) is not none)),
  ] {
    found = look_up(room, typed)
    expect found.lines.size == expected.size and found.more == 0
    for i, who in expected {
      line = found.lines[i]
      expect line.contact.name == model.names[Int(who)] and line.contact.phone == model.phone(who)
      expect model.has_answer(who, line.answer)
    }
  }
}

fn check_therapist(room: ArtRoom, model: Model) {
  standing = room.tess.send(Server.pieces.one(room.bowl)).standing
  expect standing.recipient()?.name == model.offered_to().map(who => model.names[Int(who)])
  expect (standing is :accepted(_)) == (model.accepted is not none and not model.is_gone)
  expect (standing is :handed_over(_, _)) == model.is_gone
  turn = model.offered_to()
  expect standing.recipient()?.phone == if turn is some(who) { model.phone(who) } else { none }

  (listed, to_contact) = (entries(room), model.to_contact())
  expect listed.size == to_contact.size and to_contact.all(entry => listed.has(entry))
}

// The subjects of the emails that a step should send to an address, sorted.
fn emails_for(who: Who, step: Step, before: Model, after: Model) -> List<Text> {
  var subjects = List<Text>()
  if loser(step, before, after) is some((lost_by, told))
      and lost_by == who
      and told.has_email(who) {
    subjects.push(taken_back)
  }

  if not after.has_email(who) { return subjects }
  if after.offered_to() == who and is_new_offer(step, before, after) { subjects.push(offer) }
  if before.offered_to() == who and before.may_answer_for() {
    if step is :errand(:accept) and before.accepted is none { subjects.push(acceptance_recorded) }
    if step is :errand(:decline) { subjects.push(decline_recorded) }
  }

  subjects
}

fn play_story(steps: [Step], reaches: List<Reach> = [:email, :email, :email]) {
  play(() => {
    (room, people) = (open_art_room(), Who.all.map(who => joined(who.name)))
    room.tess.send(Server.photos.set(room.bowl, photo_of("bowl")))
    var model = Model { reaches }
    for step in steps {
      (before, since) = (copy model, checkpoint())
      if model.apply(step) {
        send(room, people, before, step)
      } else {
        expect send(room, people, before, step) fails e and e.kind is :invalid | :not_found
      }

      for who in Who.all {
        expect mail_to(who.name, since).sorted() == emails_for(who, step, before, model)
        check_recipient(people[Int(who)], room.bowl, who, model)
      }

      check_therapist(room, model)
      check_lookups(room, model)
      expect stored_rows("messages").size == model.named.size
    }
  })
}

test "the server agrees with a plain model of the brief" (story: [Chapter; 4]) with scenarios {
  set_time_limit(5m)
  var steps = List<Step>()
  for chapter in story {
    steps.push(:wish(chapter.first, chapter.second, chapter.opens))
    steps.extend(chapter.then)
  }

  play_story(steps)
}

// A drawn story seldom renames someone just after they've answered.
test "the server agrees with the model about any new name, after any answers" with scenarios {
  set_time_limit(5m)
  answers: List<Step> = each(
    [],
    [:accept(:ann)],
    [:decline(:ann)],
    [:decline(:ann), :accept(:bo)],
    [:decline(:ann), :decline(:bo)],
  )

  renaming: Step = :rename(each(:ann, :bo), Naming.all[each(0..Naming.all.size)], each(false, true))
  play_story(
    [:wish(:ann, :bo, :straight_away)] + answers + [renaming, :decline(:ann), :accept(:bo)]
  )
}

test "the server agrees with the model about people who are reached by phone" (
  reaches: [Reach; 3],
  story: [(Who, Who, [(Errand, Errand, Step); 2]); 3],
) with scenarios {
  set_time_limit(5m)
  var steps = List<Step>()
  for (first, second, then) in story {
    steps.push(:wish(first, second, :straight_away))
    for (one, other, step) in then { steps.extend([:errand(one), :errand(other), step]) }
  }

  play_story(steps, reaches.map(reach => reach))
}

// A drawn story seldom offers a piece again to someone it was taken back from.
test "the server agrees with the model about a piece that's taken back and offered again"
    with scenarios {
  set_time_limit(5m)
  and_back: List<Step> = each(
    [:wish(:ann, :bo, :not_yet), :wish(:ann, :bo, :straight_away)],
    [:wish(:ann, :bo, :tomorrow), :next_day],
    [:wish(:bo, :ann, :straight_away), :errand(:decline)],
    [:wish(:cy, :cy, :straight_away), :wish(:ann, :bo, :straight_away)],
  )

  then: List<Step> = each(
    [],
    [:errand(:tick)],
    [:errand(:accept)],
    [:errand(:decline)],
    [:rename(:ann, :same_person, false)],
    [:rename(:ann, :someone_else, false), :errand(:decline)],
    [:errand(:reach(:ann, :both, true)), :decline(:ann)],
  )

  accepted: List<Step> = [:wish(:ann, :bo, :straight_away), :errand(:accept)]
  play_story(accepted + and_back + then + [:wish(:ann, :bo, :not_yet)], [:phone, :phone, :phone])
}
