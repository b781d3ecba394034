// The roads, with a way to pick and add them that needs no pointer.
import fields
import extra/data_table { column }
import ../editing/edits
import ../geometry/segment { segment }
import ../layout/draft { Draft }
import ../layout/road_states { reach_of, width_of }
import ../plan/plan { road_name }
import ./pickers
import ./planner

data RoadRow { index: Size, name: Text, length: Text, width: Text, state: Text }
RoadRow is fields.Fields

fn road_rows(draft: Draft) -> List<RoadRow> {
  List.filled_by(draft.plan.roads.size, index => {
    width = draft.plan.roads[index].width
    RoadRow {
      index,
      name: road_name(index),
      length: "{draft.pavings_of(index).sum(paving => paving.line.length()).to_fixed(1)} m",
      width: match width_of(draft, index) {
        :narrow(least) => "{least} of {width} m"
        :full | :outside => "{width} m"
      },
      state: reach_of(draft, index).label,
    }
  })
}

fn pick(index: Size) { pickers.pick(:part(:road(index))) }

// The first road leads in from the entrance, and each later one branches from the one before.
fn add_road() {
  plan = planner.settled
  (start, heading) = if plan.roads.last() is some(last) {
    (last.centre_line().middle(), last.centre_line().direction().turned_left())
  } else {
    (plan.gate(), -plan.way_out())
  }

  line = segment(start, start + heading * 60.0)
  if planner.change((edit changed) => edits.add_road(edit changed, line)) {
    pick(planner.settled.roads.size - 1)
  }
}

pub view RoadList() {
  live columns = [
    column("name", "Name", sortable: false),
    column("length", "Length", sortable: false, numeric: true),
    column("width", "Width", sortable: false, numeric: true),
    column("state", "Way in", sortable: false),
  ]
  live table =
    data_table.table(road_rows(planner.draft), row => row.name, @columns, is_paged: false)

  <data_table.Table
    table={@table}
    label="Roads"
    empty="There are no roads yet."
    cards={false}
    class="compact"
  >
    view cell(row, field) {
      match field {
        "name" => <button class="link" on.click={pick(row.index)}>{row.name}</button>
        else => "{@table.cell_text(row, field)}"
      }
    }
  </data_table.Table>
  <button on.click={add_road()}>"Add a road"</button>
  <p class="muted">"Each road is straight. For a bend, start another road from its end."</p>
}
