// Where the beacons stand, and the sides between them.
import ../geometry/outline { rings_of }
import ../geometry/point { Point, point }
import ../geometry/region { Region }
import ../geometry/tolerances { noise }

// Corners share a beacon within this many metres, and a bend has to be further off straight.
const tolerance = 0.02

const minutes_in_a_turn = 360 * 60

// A place on the map, in whole centimetres. Marks sort from the south, and then from the west.
pub data Mark { north: Int, east: Int }
pub Mark is Ordered

pub fn Mark.at(spot: Point) -> Mark {
  centimetres = spot.to_centimetre() * 100.0
  Mark {
    north: centimetres.y.round().to_int_clamped(),
    east: centimetres.x.round().to_int_clamped(),
  }
}

pub fn Mark.place(self) -> Point { point(F64(@east), F64(@north)) / 100.0 }

pub fn Mark.length_to(self, other: Mark) -> Text {
  "{@place().distance_to(other.place()).to_fixed(2)} m"
}

// This is clockwise from the map's north.
pub fn Mark.bearing_to(self, other: Mark) -> Text {
  degrees = F64(other.east - @east).atan2(F64(other.north - @north)).to_degrees()
  minutes = (degrees * 60.0).round().to_int_clamped().floor_mod(minutes_in_a_turn)
  "{minutes / 60}°{(minutes % 60).zero_pad(2)}′"
}

// The marks go clockwise, from the southernmost.
pub data MarkedRing { marks: List<Mark>, is_left_out: Bool }

data Stake { corner: Point, mark: Mark }

// The corners that have been marked so far. Any that are met later may share their marks.
pub type Stakes { driven: List<Stake> }

pub fn Stakes.new(field_corners: [Point]) -> Stakes {
  Stakes { driven: field_corners.map(corner => Stake { corner, mark: Mark.at(corner) }) }
}

// Marks some land's corners. The rings round it come first, and then any that it leaves out.
pub fn Stakes.mark_out(edit self, land: Region) -> List<MarkedRing> {
  var rings = List<MarkedRing>()
  for traced in rings_of(land, tolerance) {
    clockwise = if traced.is_hole { traced.corners } else { traced.corners.reversed() }
    marks = without_repeats(clockwise.map(corner => @mark_for(corner)))

    // A speck whose corners all share one mark has no sides to peg out.
    if marks.min() is some(first) and marks.find(first) is some(start) {
      rings.push(MarkedRing { marks: marks[start..] + marks[..start], is_left_out: traced.is_hole })
    }
  }

  rings.sorted_by(ring => (ring.is_left_out, ring.marks[0]))
}

fn Stakes.mark_for(edit self, corner: Point) -> Mark {
  new = Stake { corner, mark: Mark.at(corner) }
  if @driven.first_where(stake => stake.serves(new)) is some(stake) { return stake.mark }
  @driven.push(new)
  new.mark
}

// Rounding can bring two corners closer, and no two beacons should be listed under 2 cm apart.
fn Stake.serves(self, other: Stake) -> Bool {
  @corner.distance_to(other.corner) <= tolerance + noise
    or (@mark.north - other.mark.north).abs() < 2 and (@mark.east - other.mark.east).abs() < 2
}

fn without_repeats(ring: [Mark]) -> List<Mark> {
  var marks = List<Mark>()
  for i, mark in ring {
    if mark != ring[(i + 1) % ring.size] { marks.push(mark) }
  }

  marks
}
