// Cutting leaves slivers, and there are three things that one can be too thin for. Each test goes
// by the average width, which is the area divided by the length.
//
// - Under half a millimetre, a part has no outline. A region's sides and patches leave it out.
// - Under 2 mm, a part may share no edge with the next. The search for tails joins it to whatever
//   it touches.
// - Under 2 mm, a loop of an outline is no ring. Its beacons go out along it and back.
//
// The first limit is low, since what it leaves out isn't measured or pegged out. The other two only
// change how a sliver is joined on, so they take in all that `touching` could affect. One is asked
// of a convex part, and the other of a loop, which may bend.
import ./point { Point }
import ./polygon { Polygon, signed_area }
import ./segment { ring }
import ./tolerances { solid_width, touching }

// Whether a part has an inside and an outside edge. One that hasn't is called a hairline.
pub fn is_solid(part: Polygon) -> Bool { part.area() > part.bounds.size().length() * solid_width }

// Whether a part's ends may be shorter than the least edge that two parts can share.
pub fn is_too_thin_to_join(part: Polygon) -> Bool {
  part.area() < part.bounds.size().length() * touching
}

// Whether a loop's two sides are taken to touch, so that it isn't a ring round any land.
pub fn is_too_thin_to_ring(points: [Point]) -> Bool {
  signed_area(points).abs() < ring(points).sum(side => side.length()) / 2.0 * touching
}
