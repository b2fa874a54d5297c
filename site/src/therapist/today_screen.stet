// What to hand over, and what to keep.
import icons { Icon }
import ../../../src/people { Person }
import ../../../src/pieces { ListedPiece }
import ../../../src/to_contact
import ../../../src/today { Agenda, Group, Task }
import ../artwork { Artwork }
import ../layout { Shell }
import ../time_words
import ./handover { HandOverButton, NoticeLine, what_to_do }
import ./lockout { LockoutLine }
import ./contact_list { ToContact }

table heading_for(task: Task) -> Str {
  :hand_over_today => "Being collected today"
  :hand_over_later => "Booked for another day"
  :arrange_a_time  => "Accepted, with no time booked"
  :await_an_answer => "Waiting for an answer"
  :keep_for_a_date => "Waiting for their date"
  :await_wishes    => "Waiting for their maker"
}

const to_hand_over: List<Task> = [:hand_over_today, :hand_over_later, :arrange_a_time]
const to_keep: List<Task> = [:await_an_answer, :keep_for_a_date, :await_wishes]

fn count_pieces(agenda: Agenda, tasks: [Task]) -> Int {
  agenda.groups.sum(group => if tasks.has(group.task) { group.pieces.size } else { 0 })
}

view TodayScreen() at "/today" in Shell {
  live agenda = await Server.today.agenda()
  live locked_out = await Server.people.locked_out()
  live to_tell = await Server.to_contact.list()

  <title>"Today"</title>
  <header>
    <hgroup><h1>"Today"</h1> <p>{time_words.day(@agenda.date)}</p></hgroup>
    <div class="row screen-only">
      <button class="ghost" on.click={Window.print()}><Icon name={icons.printer}/>"Print"</button>
      <a class="button" href="/look-up"><Icon name={icons.search}/>"Look someone up"</a>
      <a class="button" href="/pieces/new"><Icon name={icons.plus}/>"List a piece"</a>
    </div>
  </header>
  <dl class="stats">
    <Count label="Being collected today" agenda={@agenda} tasks={[:hand_over_today]}/>
    <Count label="To hand over in all" agenda={@agenda} tasks={to_hand_over}/>
    <Count label="Waiting for an answer" agenda={@agenda} tasks={[:await_an_answer]}/>
    <Count label="To keep in all" agenda={@agenda} tasks={to_keep}/>
  </dl>
  <ToContact entries={@to_tell}/>
  <div class="two-columns">
    <Column
      title="To hand over"
      agenda={@agenda}
      locked_out={@locked_out}
      tasks={to_hand_over}
      class="to-hand-over"
    >
      "Nothing is waiting to be collected."
    </Column>
    <Column
      title="To keep"
      agenda={@agenda}
      locked_out={@locked_out}
      tasks={to_keep}
      class="to-keep"
    >
      "There's nothing to keep just now."
    </Column>
  </div>
}

view Count(label: Str, agenda: Agenda, tasks: [Task]) {
  <div><dt>{label}</dt> <dd>"{count_pieces(agenda, tasks)}"</dd></div>
}

// Its children are what it says when it's empty.
view Column(
  title: Str,
  agenda: Agenda,
  locked_out: [Person],
  tasks: [Task],
  children: view(),
  ...div,
) {
  <div class="card stack" ...>
    <h2>{title}</h2>
    if count_pieces(agenda, tasks) == 0 { <p class="empty">children()</p> }
    for group in agenda.groups if tasks.has(group.task) {
      <TaskList group={group} locked_out={locked_out}/>
    }
  </div>
}

view TaskList(group: Group, locked_out: [Person]) {
  <div class="task" data-task={group.task.name}>
    <h3>{heading_for(group.task)}</h3>
    <ul class="list">
      for piece in group.pieces {
        <PieceRow piece={piece} locked_out={locked_out} is_due={group.task is :hand_over_today}/>
      }
    </ul>
  </div>
}

view PieceRow(piece: ListedPiece, locked_out: [Person], is_due: Bool) {
  live shelf = piece.details.shelf

  <li class="piece-row">
    <Artwork picture={piece.picture}/>
    <div>
      <a class="piece-title" href="/pieces/{piece.id}">{piece.details.title}</a>
      <small>
        "No. {piece.number} · {piece.maker}"
        if not @shelf.is_blank() { " · {@shelf}" }
      </small>
      <p class="standing">
        if is_due and piece.standing is :accepted(by) and piece.visit is :booked(when) {
          "{by.name} is coming from {time_words.hours(when)}."
        } else {
          {what_to_do(piece)}
        }
      </p>
      <LockoutLine piece={piece} locked_out={locked_out}/>
      if not piece.note.is_blank() { <p class="note">{piece.note}</p> }
      if piece.standing is :offered(_) { <NoticeLine piece={piece}/> }
    </div>
    if piece.standing is :accepted(_) {
      <HandOverButton piece={piece} class="screen-only" class.primary={is_due}/>
    }
  </li>
}
