// A plot is pinched if a round cart 2 m across can stand in two places, and can't get between them.
//
// The cart's middle can't cross a line that's shorter than the cart is wide, if both its ends are
// on the outline. So the land is parted along each such line, and only one piece may hold the cart.
import math { pi }
import ../geometry/band { band, lengthened }
import ../geometry/polygon { HalfPlane, Polygon }
import ../geometry/region { Region }
import ../geometry/segment { Segment }
import ../geometry/tolerances { corner_gap, kerf, play }

pub const cart_width = 2

// The land that's behind a gap, as seen from the largest piece in which the cart can stand.
pub fn find_pockets(land: Region) -> List<Region> {
  solid = Region { parts: land.solid_parts() }

  // A single part is convex.
  if solid.parts.size < 2 { return [] }
  edges = land.outer_edges()
  gaps = gaps_between(edges)
  cuts = gaps.map(gap => band(lengthened(gap, kerf, kerf), kerf))
  pieces = (copy solid).minus(cuts).patches()
  if pieces.size < 2 { return [] }
  yards = pieces.filter(piece => holds_cart(piece, edges))
  if yards.size < 2 { return [] }
  main = yards.max_by(yard => yard.area()) else panic("there are yards")

  // A pocket ends right at its gap, since the cut would leave crumbs and notches in the plot.
  rest = Region {
    parts: solid.parts_between(gaps).filter(part => not main.contains(part.middle())),
  }

  rest.patches().filter(piece => holds_cart(piece, edges))
}

// Wherever land is at its narrowest, two of the edges there run more or less against each other.
fn gaps_between(edges: [Segment]) -> List<Segment> {
  var gaps = List<Segment>()
  for i, edge in edges {
    for other in edges[..i] {
      if (edge.to - edge.from).dot(other.to - other.from) >= 0.0 { continue }
      gap = edge.gap_to(other)
      if corner_gap < gap.length() < F64(cart_width) - play { gaps.push(gap) }
    }
  }

  gaps
}

// Whether the cart's middle can be on a piece of land, without the cart crossing any of the edges.
fn holds_cart(piece: Region, edges: [Segment]) -> Bool {
  var places = piece
  for edge in edges { places = places.without(surely_too_near(edge)) }
  not places.parts.is_empty()
}

// Fences in the places from which the cart would overlap an edge. Round the edge's ends they're up
// to 2 cm too far in, so that no place where it can stand is missed.
fn surely_too_near(edge: Segment) -> List<HalfPlane> {
  (ahead, left) = (edge.direction(), edge.direction().turned_left())
  half_round = List.filled_by(9, i => {
    angle = F64(i) * pi / 8.0
    (ahead * angle.sin() - left * angle.cos()) * (F64(cart_width) / 2.0 - play)
  })

  Polygon(half_round.map(it => edge.to + it) + half_round.map(it => edge.from - it)).fences()
}
