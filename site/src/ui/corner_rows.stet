// The field's corners, as the Field tab and the draft both list them.
import fields
import ../geometry/segment { ring }
import ../plan/field { corner_name }
import ../plan/plan { Plan }

pub data CornerRow {
  index: Size,
  name: Text,
  east: F64,  // These two are in the map's metres, in which a corner is typed.
  north: F64,
  first: Text,  // These two are in the coordinates that were entered, in which it's printed.
  second: Text,
  next_side: Text,
}

pub CornerRow is fields.Fields

pub fn corner_rows(plan: Plan) -> List<CornerRow> {
  sides = ring(plan.corners)
  List.filled_by(sides.size, index => {
    corner = sides[index].from
    (first, second) = plan.datum.position(corner)
    CornerRow {
      index,
      name: corner_name(index),
      east: corner.x,
      north: corner.y,
      first,
      second,
      next_side: "{sides[index].length().to_fixed(1)} m",
    }
  })
}
