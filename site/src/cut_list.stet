// A loaf's pieces from the heel to the tip, each with the cut that ends it.
import fields
import extra/data_table
import ./loaf { Loaf }
import ./words

data Row { number: Int, length: Text, at: Text = "the tip", slant: Text = "", twist: Text = "" }
Row is fields.Fields

fn rows(loaf: Loaf) -> List<Row> {
  lengths = loaf.piece_lengths()
  List.filled_by(lengths.size, piece => {
    row = Row { number: piece + 1, length: "{lengths[piece]} cm" }
    cut = loaf.cuts.get(piece) else return row
    Row { ..row, at: "{cut.at} cm", slant: words.slant(cut.slant), twist: words.twist(cut.twist) }
  })
}

pub view CutList(loaf: Loaf, selected: Size? = none) {
  // The order is the recipe, so there's no sorting it.
  live columns = [
    data_table.column("number", "Piece", sortable: false, width: 50),
    data_table.column("length", "Length", sortable: false, width: 64),
    data_table.column("at", "Ends at", sortable: false, width: 66),
    data_table.column("slant", "Slant", sortable: false, width: 72),
    data_table.column("twist", "Twist", sortable: false, width: 84),
  ]

  live table = data_table.table(rows(loaf), row => "{row.number}", @columns, is_paged: false)

  <data_table.Table table={@table} label="Cuts and twists" cards={false} class="cut-list">
    view cell(row, field) {
      <span class.current={selected == row.number - 1}>{@table.cell_text(row, field)}</span>
    }
  </data_table.Table>
}
