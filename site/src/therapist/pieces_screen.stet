// Every piece, in a table to search and sort.
import fields
import icons { Icon }
import extra/data_table { column, DataTable }
import ../../../src/pieces { ListedPiece }
import ../layout { Shell }
import ../standing_words { label_of, StandingBadge }

data Row {
  id: Text,
  title: Text,
  number: Int,
  maker: Text,
  shelf: Text,
  status: Text,
  recipient: Text,
}

Row is fields.Fields

fn row_for(piece: ListedPiece) -> Row {
  Row {
    id: piece.id,
    title: piece.details.title,
    number: piece.number,
    maker: piece.maker,
    shelf: piece.details.shelf,
    status: label_of(piece.standing),
    recipient: piece.standing.recipient()?.name else "",
  }
}

view PiecesScreen() at "/pieces" in Shell {
  live all = await Server.pieces.list()
  live columns = [
    column("title", "Piece", cell_class: "wrap"),
    column("number", "No."),
    column("maker", "Maker", filter: true),
    column("shelf", "Kept at"),
    column("status", "Status", filter: true),
    column("recipient", "For"),
  ]
  live table = data_table.table(@all.map(row_for), row => row.id, @columns)

  <title>"Pieces"</title>
  <header>
    <hgroup><h1>"Pieces"</h1> <p>"Everything that has been made in the art room."</p></hgroup>
    <a class="button primary" href="/pieces/new"><Icon name={icons.plus}/>"List a piece"</a>
  </header>
  <DataTable table={@table} label="Pieces" empty="No pieces have been listed yet.">
    view cell(row, field) {
      match field {
        "title" => <a class="row-link piece-title" href="/pieces/{row.id}">{row.title}</a>
        "status" => {
          if @all.first_where(piece => piece.id == row.id) is some(piece) {
            <StandingBadge standing={piece.standing}/>
          }
        }
        else => "{@table.cell_text(row, field)}"
      }
    }
  </DataTable>
}
