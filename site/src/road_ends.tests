// Roads that meet the boundary near a corner. All of them are meant to be 9 m wide.
import math { pi }
import random
import ./geometry/point { Point, point }
import ./geometry/segment { chain, segment }
import ./layout/advice { warnings, width_words }
import ./layout/draft { Draft }
import ./plan/plan { Plan, Road }
import ./roads/joins { connect }
import ./roads/stretches { stretches_of }
import ./testing/plans { rectangle, road }
import ./testing/readings { area_used, pavings_in }
import ./testing/shapes { heading_at, points, turned }

const plain_width = "Road A is 9.0 m wide."

// A field with one road, which starts at the entrance.
fn one_road(corners: [(F64, F64)], from: (F64, F64), to: (F64, F64)) -> Draft {
  Draft(Plan { corners: points(corners), entrance: point(from.0, from.1), roads: [road(from, to)] })
}

const yard = [(0.0, 0.0), (150.0, 0.0), (150.0, 100.0), (0.0, 100.0)]

fn outcome(draft: Draft) -> (Int, Text) { (draft.plots().size, width_words(draft, 0)) }

test "a road goes straight in beside a slight bend in the boundary" {
  draft = one_road([(0, 3), (75, 0), (150, 3), (150, 100), (0, 100)], (73, 0.08), (73, 100))
  expect outcome(draft) == (14, plain_width) and area_used(draft, :roads) == 899
}

test "a road starts beside a corner, and both its sides cut it off" {
  draft = one_road(yard, (2, 0), (100, 80))
  expect outcome(draft) == (15, plain_width) and area_used(draft, :roads) == 1128
}

test "a road leaves beside a corner" {
  draft = one_road(yard, (48, 0), (158, 110))
  expect outcome(draft) == (16, plain_width) and warnings(draft) == []
}

test "a further side at under 30° still makes a road narrow" {
  expect outcome(one_road(yard, (0, 50), (150, 97)))
    == (19, "Road A has 7.6 m of its 9.0 m width in the field, at its narrowest.")
}

test "a lane that's narrower than the road is still no way in" {
  corners = [(0.0, 10.0), (73, 10), (73, 0), (77, 0), (77, 10), (150, 10), (150, 110), (0, 110)]
  expect outcome(one_road(corners, (75, 0), (75, 110)))
    == (0, "Road A has 4.0 m of its 9.0 m width in the field, at its narrowest.")
}

test "a road that starts a few centimetres outside the field is only cut off" {
  start = each(-0.04, -0.05, -0.06, -0.09, -0.1)
  draft = Draft(rectangle(point(75, 0), [road((75, start), (95, 90))]))
  expect outcome(draft) == (13, plain_width) and warnings(draft) == []
}

// A field's front, from (0, 0) to the east if `hand` is 1, or to the west if it's -1. Every side is
// at 30° or more to north, and the last ends `reach` metres out.
fn jagged_front(edit rng: random.Rng, hand: F64, reach: F64) -> List<Point> {
  var corners = List<Point>(), last = point(0, 0)
  while last.x.abs() < reach - 1e-9 {
    left = reach - last.x.abs()
    stride = 0.2 + rng.float() * 3.0
    angle = (rng.float() - 0.5) * 2.0 * pi / 3.0
    last += point(hand, angle.tan()) * (if stride > left - 0.2 { left } else { stride })
    corners.push(last)
  }

  corners
}

// A road runs north from the front, which it ends at, stops just short of or leaves by. The plan
// may then be turned, and drawn the other way round.
fn fronted_plan(edit rng: random.Rng, front: [Point], entrance: Point) -> Plan {
  angle = rng.float() * 2.0 * pi
  corners = turned(front + points([(20, 70), (-20, 70)]), angle)
  north = heading_at(angle).turned_left()
  (near, far) = (north * [0.0, 0.8, -2.0, -15.0][rng.below(4)], north * 60.0)
  Plan {
    corners: if rng.below(2) == 0 { corners } else { corners.reversed() },
    entrance: turned([entrance], angle)[0],
    roads: [
      if rng.below(2) == 0 { Road { from: near, to: far } } else { Road { from: far, to: near } },
    ],
  }
}

// The road's least width, and whether the most of it can be reached from the entrance.
fn survey(plan: Plan) -> (F64, Bool) {
  [paving] = pavings_in(plan) else panic("there's one road")
  stretches = stretches_of(paving)
  main = stretches.find_where(it => it.line.length() > 25.0) else panic("that's in the open")
  (paving.narrows.map(it => it.width).min() else 9.0, connect(stretches, plan).reaches(main))
}

test "a road ends at a side from every centimetre, between 1 m short of it and 1 m past it" {
  angle = each(30.0, 45.0, 77.0, 90.0, 150.0) * pi / 180.0
  (gate, inward) = (point(75, 0), heading_at(angle))
  var missed = List<Int>()
  for centimetres in -100..=100 {
    (near, far) = (gate + inward * (F64(centimetres) / 100.0), gate + inward * 60.0)
    for way in [Road { from: near, to: far }, Road { from: far, to: near }] {
      if survey(rectangle(gate, [way])) != (9.0, true) { missed.push(centimetres) }
    }
  }

  expect missed == []
}

fn check_cut_off_road(seed: u32) {
  var rng = random.new(seed)
  (west, east) = (jagged_front(edit rng, -1, 8), jagged_front(edit rng, 1, 8))
  front = west.reversed() + [point(0, 0)] + east
  across = (rng.float() - 0.5) * 8.8
  entrance = chain(front)
    .filter_map(side => side.crossing(segment(point(across, -20), point(across, 20))))[0]
  expect survey(fronted_plan(edit rng, front, entrance)) == (9.0, true)
}

test "a road that's only cut off has its width, and an entrance anywhere across its end" (
  seed: u32,
) {
  check_cut_off_road(seed)
}

test "an entrance connects where two sides are within a hair of being in line" {
  check_cut_off_road(15_638_022)
}

test "a side along a road makes it narrow, whatever cuts it off on the way there" (seed: u32) {
  var rng = random.new(seed)
  offset = 0.3 + rng.float() * 4.0
  (west, east) = (jagged_front(edit rng, -1, 8), jagged_front(edit rng, 1, offset))
  front = west.reversed() + [point(0, 0)] + east + points([(offset, 25), (20, 25)])
  mirrored = front.map(spot => point(-spot.x, spot.y)).reversed()
  (width, is_reached) =
    survey(fronted_plan(edit rng, if seed % 2 == 0 { front } else { mirrored }, point(0, 0)))
  expect width.is_near(4.5 + offset, 0.001) and not is_reached
}
