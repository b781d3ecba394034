// Everything that the committee decides. The plots aren't here, since they follow from it.
import json { Json }
import ../geometry/point { Point }
import ../geometry/segment { Segment, segment }
import ../geometry/tolerances { measuring_error }
import ../rules/costs { Prices, Step }
import ./datum { Datum }
import ./field { Corners, Place }

// These limits keep the page quick enough to follow a drag.
pub const max_roads = 52
pub const max_stream_points = 40

pub type Metres = Decimal(1)

pub fn to_float(length: Metres) -> F64 { F64(length.units) / 10.0 }

// This rounds down to a tenth of a metre, after allowing a millimetre for the arithmetic.
pub fn rounded_down(length: F64) -> Metres {
  Metres.units(((length + measuring_error) * 10.0).floor().to_int_clamped())
}

pub type RoadWidth = Metres where 3 <= it <= 30, "Enter 3 to 30 metres."
pub type Length = Metres where 1 <= it <= 300, "Enter 1 to 300 metres."
pub type Setback = Metres where 0 <= it <= 30, "Enter 0 to 30 metres."
pub type PlotArea = Int where 100 <= it <= 50_000, "Enter 100 to 50,000 square metres."
pub type Members = Int where 1 <= it <= 1000, "Enter 1 to 1,000 members."

pub const usual_road_width: RoadWidth = 9

// A road is straight. One that bends is two roads that meet.
pub data Road is Json { from: Place, to: Place, width: RoadWidth = usual_road_width }

pub fn Road.centre_line(self) -> Segment { segment(@from, @to) }

// Roads are A to Z, and then AA to ZZ.
pub fn road_name(index: Size) -> Text {
  letter = "ABCDEFGHIJKLMNOPQRSTUVWXYZ"[index % 26..index % 26 + 1]
  "Road {letter.repeat(index / 26 + 1)}"
}

// What a plot has to be. The defaults are for the usual 50 by 100 feet.
pub data Standards is Json {
  plot_area: PlotArea = 450,
  min_frontage: Length = 10,
  max_depth: Length = 35,
  house_width: Length = 8,
  house_depth: Length = 10,
  setback: Setback = 1.5,  // The clear ground between the house and each boundary.
}

pub type Roads = List<Road> where it.size <= max_roads

pub type Stream = List<Point>
  where it.size != 1 and it.size <= max_stream_points and it.all(spot => Place.of(spot) is not none)

pub data Plan is Json {
  name: Text = "",
  members: Members = 1,
  corners: Corners,
  datum: Datum = Datum {},
  entrance: Place,
  roads: Roads = [],
  stream: Stream = [],
  bank_width: Length = 10,  // This is on each side of the stream.
  water_point: Place? = none,
  water_point_size: Length = 12,
  standards: Standards = Standards {},
  prices: Prices = Prices {},
  share_step: Step = 1,
}

// The entrance stays on the boundary, however the corners have moved since it was placed.
pub fn Plan.gate(self) -> Point { field.nearest_on_boundary(@corners, @entrance) }

pub fn Plan.way_out(self) -> Point {
  field.outward(@corners, field.nearest_side(@corners, @entrance))
}
