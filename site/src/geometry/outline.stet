// A region's outline, as rings of corners in order.
import ./point { Point }
import ./polygon { signed_area }
import ./region { Region }
import ./segment { Segment, ring, segment }
import ./thinness { is_too_thin_to_ring }
import ./tolerances { least_break, noise, touching }

// The land is on its left, so a hole goes clockwise. One that's thin may have just two corners.
pub data Loop { corners: List<Point>, is_hole: Bool }

// A corner is where the outline is over `tolerance` metres off straight, and no part of the outline
// is further than that from its ring.
pub fn rings_of(land: Region, tolerance: F64) -> List<Loop> {
  loops = loops_of(land.outer_edges())
  var rings = loops.filter(points => not is_too_thin_to_ring(points))
  for points in reverse loops {
    if is_too_thin_to_ring(points) and not is_crack(points, land) { attach(edit rings, points) }
  }

  rings.map(points => Loop {
    corners: straightened(points, tolerance),
    is_hole: signed_area(points) < 0.0,
  })
}

// A sliver of land is a thin loop by itself. So is a crack, where two parts don't quite meet.
fn is_crack(thin_loop: [Point], land: Region) -> Bool {
  side = ring(thin_loop).max_by(each => each.length()) else panic("a loop has sides")
  across = side.direction().turned_left() * touching
  land.contains(side.middle() + across) and land.contains(side.middle() - across)
}

// Takes a ring out and back along a sliver that it touches.
fn attach(edit rings: List<List<Point>>, sliver: [Point]) {
  for edit points in rings {
    for i, side in ring(points) {
      root = sliver.find_where(spot => side.distance_to(spot) < least_break) else continue
      points = points[..i + 1] + sliver[root..] + sliver[..root + 1] + points[i + 1..]
      return
    }
  }
}

// The edges may be a few millimetres apart, so each is followed by whichever starts nearest its
// end. A loop closes as soon as it can, which keeps apart two that only touch.
fn loops_of(edges: [Segment]) -> List<List<Point>> {
  var waiting = edges.list(), path = List<Segment>(), loops = List<List<Point>>()
  while waiting.pop() is some(first) {
    path.push(first)
    while path.last()?.to is some(end) {
      (back, back_gap) = nearest_start(path, end) else panic("the path has an edge")
      if nearest_start(waiting, end) is some((next, gap)) and gap < back_gap - touching {
        path.push(waiting.swap_remove(next))
      } else {
        loops.push(points_of(path[back..]))
        path.truncate(back)
      }
    }
  }

  loops
}

// Which of the edges starts nearest a spot, and how far from it.
fn nearest_start(edges: [Segment], spot: Point) -> (Size, F64)? {
  gaps = edges.map(edge => edge.from.distance_to(spot))
  least = try gaps.min()
  (try gaps.find(least), least)
}

fn points_of(edges: [Segment]) -> List<Point> { edges.flat_map(edge => [edge.from, edge.to]) }

// Leaves out the point that matters least, for as long as the ring stays close to all of them.
fn straightened(points: [Point], tolerance: F64) -> List<Point> {
  var kept = List.filled_by(points.size, i => i)
  var strays = List.filled_by(points.size, i => stray_without(points, kept, i))
  while kept.size > 2 and strays.min() is some(least) and least <= tolerance + noise {
    at = strays.find(least) else panic("the least is one of them")
    _ = (kept.remove(at), strays.remove(at))
    for i in [(at + kept.size - 1) % kept.size, at % kept.size] {
      strays[i] = stray_without(points, kept, i)
    }
  }

  kept.map(i => points[i])
}

// How far the points would be from a side that cut out one of the corners that are still kept.
fn stray_without(points: [Point], kept: [Int], at: Int) -> F64 {
  (from, to) = (kept[(at + kept.size - 1) % kept.size], kept[(at + 1) % kept.size])
  passed = if from < to { points[from..to].list() } else { points[from..] + points[..to] }
  side = segment(points[from], points[to])
  passed.map(spot => side.distance_to(spot)).max() else panic("it passes a corner")
}
