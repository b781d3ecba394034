// Tables for printing.
import fields
import extra/data_table { column }
import ../plan/datum { Datum }

// The columns for a row's `first` and `second` coordinates, headed as they were entered.
pub fn position_columns(datum: Datum) -> List<data_table.Column> {
  [
    column("first", datum.notation.headings.0, sortable: false, numeric: true),
    column("second", datum.notation.headings.1, sortable: false, numeric: true),
  ]
}

// A long table would draw only the rows in view, and print blank pages while the draft is hidden.
pub view WholeTable<T: fields.Fields + Owned + Copy>(
  table: data_table.table<T>,
  label: Str,
  cell: view(T, Text) = view(row, field) { "{table.cell_text(row, field)}" },
) {
  <data_table.Table table={table} label={label} cards={false} class="compact">
    view body() {
      for index, position in table.positions key index {
        row = table.row_at(position) else continue
        <data_table.TableRow table={table} index={index} row={row} cell={cell}/>
      }
    }
  </data_table.Table>
}
