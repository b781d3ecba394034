// The field's corners, and the land that's set aside.
import extra/data_table { column }
import ../editing/edits
import ../geometry/point { point }
import ./corner_rows { corner_rows }
import ./pickers { PartPicker }
import ./planner { change }

fn corner_columns() -> List<data_table.Column> {
  [
    column("name", "Corner", sortable: false),
    column("east", "East (m)", sortable: false, numeric: true),
    column("north", "North (m)", sortable: false, numeric: true),
    column("next_side", "To next", sortable: false, numeric: true),
  ]
}

pub view FieldSettings() {
  <label>
    "Cooperative’s name"
    <input
      value={planner.settled.name}
      on.change={change((edit plan) => plan.name = value.trim())}
    />
  </label>
  <div class="field-pairs">
    <label>
      "Stream bank, each side (m)"
      <input
        inputmode="decimal"
        value={planner.settled.bank_width}
        on.change={change((edit plan) => plan.bank_width = value)}
      />
    </label>
    <label>
      "Water point’s side (m)"
      <input
        inputmode="decimal"
        value={planner.settled.water_point_size}
        on.change={change((edit plan) => plan.water_point_size = value)}
      />
    </label>
  </div>
  <PartPicker/>
  <CornerTable/>
}

view CornerTable() {
  live table =
    data_table.table(corner_rows(planner.plan), row => row.name, corner_columns(), is_paged: false)

  fn move(index: Size, east: F64, north: F64) {
    change((edit plan) => edits.move_corner(edit plan, index, point(east, north)))
  }

  <data_table.Table table={@table} label="Corners" cards={false} class="compact">
    view cell(row, field) {
      match field {
        "east" => <input
          aria-label="{row.name} east"
          value={row.east}
          on.change={move(row.index, value, row.north)}
        />
        "north" => <input
          aria-label="{row.name} north"
          value={row.north}
          on.change={move(row.index, row.east, value)}
        />
        else => "{@table.cell_text(row, field)}"
      }
    }
  </data_table.Table>
}
