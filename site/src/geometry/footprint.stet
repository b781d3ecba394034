// A rectangle that can be slid about, but not turned.
import ./point { Point }
import ./polygon { HalfPlane }
import ./region { Region }
import ./segment { Segment, ring }

pub data Footprint { heading: Point, width: F64, depth: F64 }

// The places in some land where its middle can be, without it crossing any of the sides.
pub fn Footprint.places(self, land: Region, sides: [Segment]) -> Region {
  var clear = land
  for side in sides { clear = clear.without(@swept_over([side.to, side.from])) }
  clear
}

// Fences in all that it covers, as its middle goes over a convex shape or along a line. Those are
// also the places for its middle from which it would overlap that shape.
pub fn Footprint.swept_over(self, corners: [Point]) -> List<HalfPlane> {
  across = @heading.turned_left()
  normals = ring(corners).map(edge => HalfPlane.left_of(edge).outward)
  (normals + [@heading, -@heading, across, -across]).map(outward => {
    overhang = (@width * outward.dot(@heading).abs() + @depth * outward.cross(@heading).abs()) / 2.0
    furthest = corners.map(corner => outward.dot(corner)).max() else panic("a shape has corners")
    HalfPlane { outward, limit: furthest + overhang }
  })
}
