// The pieces that concern someone who rings, or an envelope that turns up.
import calls
import fields
import extra/data_table { column }
import ../../../src/lookup { Found, Line }
import ../../../src/offers { Answer }
import ../layout { BackLink, Shell }

data Row {
  piece_id: Text,
  number: Int,
  title: Text,
  maker: Text,
  name: Text,
  email: Text,
  phone: Text,
  post: Text,
  envelope: Text,
  answer: Text,
}

Row is fields.Fields

table label_of(answer: Answer) -> Str {
  :unanswered   => "Hasn't answered"
  :accepted     => "Has accepted"
  :declined     => "Has declined"
  :collected(_) => "Has been handed it"
}

fn row_for(line: Line) -> Row {
  Row {
    piece_id: line.piece_id,
    number: line.piece.number,
    title: line.piece.title,
    maker: line.piece.maker,
    name: line.contact.name,
    email: line.contact.email else "",
    phone: line.contact.phone else "",
    post: line.contact.postal_address else "",
    envelope: line.contact.envelope else "",
    answer: label_of(line.answer),
  }
}

fn summary(result: Found?) -> Text {
  found = result else return "Type from 2 to 300 characters."
  if found.lines.is_empty() { return "Nobody was found." }
  if found.more == 0 { return "{found.lines.size} found." }
  verb = if found.more == 1 { "is" } else { "are" }
  "These are the first {found.lines.size}. There {verb} {found.more.with_commas()} more."
}

view LookupScreen() at "/look-up" in Shell {
  // Awaiting this keeps the screen from anyone whom the server would refuse.
  live before_typing = await Server.lookup.find("")

  // This isn't one of the screen's parameters, since the address would then show it.
  var typed = ""
  live latest = Server.lookup.find(@typed)
  live shown = calls.keep_previous(@latest)
  live result = @shown.value else @before_typing

  <title>"Look someone up"</title>
  <BackLink href="/today">"Today"</BackLink>
  <header><h1>"Look someone up"</h1></header>
  <label class="measure">
    "Name, email, phone number or envelope mark"
    <input type="search" value={edit @typed} autocomplete="off" data-never-store="" autofocus/>
    <small>"Someone is found only once their turn has come."</small>
  </label>
  if @latest.failure is some(failure) {
    <p class="alert danger" role="alert">{failure.message}</p>
  } else {
    <div class="found stack" aria-busy={@shown.is_stale}>
      <p role="status">{summary(@result)}</p>
      if @result is some(found) and not found.lines.is_empty() { <Lines lines={found.lines}/> }
    </div>
  }
}

view Lines(lines: [Line]) {
  live columns = [
    column("title", "Piece", sortable: false, cell_class: "wrap"),
    column("name", "Person", sortable: false, cell_class: "wrap"),
    column("phone", "Phone and post", sortable: false, cell_class: "wrap"),
    column("envelope", "Envelope", sortable: false),
    column("answer", "Answer", sortable: false),
  ]
  live table = data_table.table(
    lines.map(row_for),
    row => "{row.piece_id} {row.email} {row.name}",
    @columns,
    query: data_table.Query { page_size: lines.size },
  )

  <data_table.Table table={@table} label="People found">
    view cell(row, field) {
      match field {
        "title" => <div class="person">
          <a class="row-link piece-title" href="/pieces/{row.piece_id}">{row.title}</a>
          " "
          <small>"No. {row.number} · {row.maker}"</small>
        </div>
        "name" => <div class="person">{row.name} " " <small>{row.email}</small></div>
        "phone" => <div class="person">{row.phone} " " <small class="post">{row.post}</small></div>
        "envelope" => <span class="mark">{row.envelope}</span>
        else => "{@table.cell_text(row, field)}"
      }
    }
  </data_table.Table>
}
