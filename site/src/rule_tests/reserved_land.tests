// The stream bank and the water point, checked from the plan and not from the shapes cut for them.
import random
import ../geometry/point { Point, point }
import ../geometry/region { encloses }
import ../geometry/segment { Segment, chain, ring, segment }
import ../layout/layout { lay_out }
import ../plan/plan { Plan, to_float }
import ../plan/sample { sample_plan }
import ../rules/ground { Piece }
import ../testing/generated_plans { varied_plan }

fn clearance(outline: [Point], line: Segment) -> F64 {
  if encloses(outline, line.from) { return 0.0 }
  ring(outline).map(edge => edge.gap_to(line).length()).min() else panic("an outline has edges")
}

fn check_stream_bank(plan: Plan, piece: Piece) {
  (outline, reaches, bank) = (piece.shape.corners, chain(plan.stream), to_float(plan.bank_width))
  match piece.owner {
    :outside | :road => {}
    // The bank is squared off at the stream's ends and bends, so its corners are further out.
    :stream_bank => {
      expect outline.all(corner => reaches.any(reach => reach.distance_to(corner) < bank * 1.415))
    }
    :plot(_) | :leftover | :water_point => {
      expect reaches.all(reach => clearance(outline, reach) > bank - 0.001)
    }
  }
}

// The water point's square faces the nearest road, and goes to its kerb if it's within 3 m of that.
fn water_square(plan: Plan) -> List<Point> {
  var middle: Point = plan.water_point else panic("there's a water point")
  road = plan.roads.min_by(it => it.centre_line().distance_to(middle)) else panic("there's a road")
  (line, half) = (segment(road.from, road.to), to_float(plan.water_point_size) / 2.0)
  (ahead, left) = (line.direction(), line.direction().turned_left())
  gap = line.leftward(middle).abs() - to_float(road.width) / 2.0 - half
  if gap <= 3.0 and 0.0 <= line.along(middle) <= line.length() {
    middle -= left * (gap * 1.0.copysign(line.leftward(middle)))
  }

  [-ahead - left, ahead - left, ahead + left, left - ahead].map(way => middle + way * half)
}

// How far inside a convex outline some corners reach, past the edge that keeps them out best.
fn depth_in(outline: [Point], corners: [Point]) -> F64 {
  ring(outline).filter_map(edge => corners.map(corner => edge.leftward(corner)).max()).min()
    else panic("an outline has edges")
}

fn check_water_point(square: [Point], piece: Piece) {
  outline = piece.shape.corners
  match piece.owner {
    :outside | :road | :stream_bank => {}
    :water_point => {
      expect outline.all(corner => depth_in(square, [corner]) > -0.001)
    }
    :plot(_) | :leftover => {
      expect min(depth_in(square, outline), depth_in(outline, square)) < 0.001
    }
  }
}

fn check_reserves(plan: Plan) {
  square = water_square(plan)
  for piece in lay_out(plan).ground.pieces {
    check_stream_bank(plan, piece)
    check_water_point(square, piece)
  }
}

test "plots keep off the stream bank and the water point, which take no more than their due" (
  seed: u32,
  is_on_grid: Bool,
) {
  set_time_limit(120s)
  check_reserves(varied_plan(seed, is_on_grid) else return)
}

test "a stream keeps its bank round tight bends, hairpins and repeated points" (seed: u32) {
  set_time_limit(120s)
  plan = varied_plan(seed, false) else return
  var rng = random.new(seed), stream: List<Point> = [point(-20, 0), point(0, 0)]
  for i in 1..12 {
    stride = [0.0, 2.0, 10.0, 40.0][rng.below(4)]
    stream.push(stream[i] + point(rng.float() - 0.4, rng.float() - 0.5) * stride)
  }

  check_reserves(Plan { ..plan, stream })
}

test "the example's plots keep off its reserves" { check_reserves(sample_plan()) }
