// A row is the land along one side of a stretch of road.
import ../geometry/point { Point }
import ../geometry/polygon { HalfPlane }
import ../geometry/region { Region }
import ../geometry/segment { Segment, segment }
import ../plan/plan { Length, Metres, Standards, to_float }
import ./site { Site }

// The row's land is to the left of its kerb.
pub data Row { stretch: Size, kerb: Segment, depth: F64 }

// The deeper a row is, the narrower its plots are. So it's no deeper than leaves them wide enough
// for the frontage and the house, unless it would then be too shallow for the house.
pub fn row_depth(standards: Standards) -> Metres {
  claim 0 < result <= standards.max_depth

  // If any depth that's allowed would do, this is the deepest that does. Otherwise it's the
  // greatest.
  claim every depth: Length {
    if depth <= standards.max_depth and would_do(depth, standards) {
      would_do(result, standards) and result >= depth
    }
  }

  claim result == standards.max_depth or would_do(result, standards)

  house = min(standards.house_width, standards.house_depth) + standards.setback * 2
  least_width = max(standards.min_frontage, house)
  deepest = Metres.units(100 * standards.plot_area / least_width.units)
  if deepest < house { standards.max_depth } else { min(deepest, standards.max_depth) }
}

// An oblong plot of this depth has the frontage. It's also as deep and as wide as a side of the
// house, with its setbacks.
spec fn would_do(depth: Metres, standards: Standards) -> Bool {
  area = 100 * standards.plot_area
  depth.units * standards.min_frontage.units <= area
    and any side in [standards.house_width, standards.house_depth] {
      span = side.units + 2 * standards.setback.units
      span <= depth.units and depth.units * span <= area
    }
}

// The two rows of each stretch, in the order of the roads.
pub fn rows_of(site: Site) -> List<Row> {
  var rows = List<Row>()
  for index, stretch in site.stretches {
    for line in [stretch.line, stretch.line.reversed()] {
      shift = line.direction().turned_left() * (stretch.width / 2.0)
      kerb = segment(line.from + shift, line.to + shift)
      rows.push(Row { stretch: index, kerb, depth: to_float(row_depth(site.standards)) })
    }
  }

  rows
}

fn Row.inland(self) -> Point { @kerb.direction().turned_left() }

// All the ground up to a line that's square to the road, so many metres along it.
pub fn Row.up_to(self, metres: F64) -> HalfPlane {
  HalfPlane.up_to(@kerb.point_at(metres), @kerb.direction())
}

fn Row.fences(self, overrun: F64) -> List<HalfPlane> {
  [
    HalfPlane.left_of(@kerb),
    HalfPlane.up_to(@kerb.from + @inland() * @depth, @inland()),
    @up_to(-overrun).opposite(),
    @up_to(@kerb.length() + overrun),
  ]
}

// The free land that a row may use. It runs a little past the road's ends, to fill the outside of
// a bend. Where one of the other rows faces this one across a block, they meet half way.
pub fn Row.strip(self, free: Region, others: [Row]) -> Region {
  var strip = free.within(@fences(@depth / 2.0))
  for other in others {
    if @faces(other) {
      strip = strip.without(other.fences(@depth) + [other.nearer_than(self)])
    }
  }

  strip
}

// Rows face each other if they're within about 25° of parallel, and each is in front of the other.
fn Row.faces(self, other: Row) -> Bool {
  @inland().dot(other.inland()) < -0.9
    and @kerb.leftward(other.kerb.middle()) > 0.0
    and other.kerb.leftward(@kerb.middle()) > 0.0
}

// The ground that's nearer to this row's kerb than to another's, which faces it.
fn Row.nearer_than(self, other: Row) -> HalfPlane {
  difference = @inland() - other.inland()
  limit = @inland().dot(@kerb.from) - other.inland().dot(other.kerb.from)
  HalfPlane { outward: difference.unit(), limit: limit / difference.length() }
}
