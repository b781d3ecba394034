// A plot counts only if it has enough frontage on a road that's connected to the entrance. Both are
// paced out from the plan, by code that knows nothing of pavings, stretches, joins or contact. The
// last two tests go by the land that the roads were given.
import random
import ../geometry/band { lengthened }
import ../geometry/point { Point, point }
import ../geometry/region { encloses }
import ../geometry/segment { Segment, ring, segment }
import ../layout/draft { Draft }
import ../layout/schedule { schedule }
import ../plan/plan { Metres, Plan, Standards, road_name, to_float }
import ../plan/sample { sample_plan }
import ../rules/allotment { Parcel }
import ../testing/generated_plans { Draw, awkward_plans, plans_of_each_kind, varied_plan }
import ../testing/generous_road_tape { generous_width_at }
import ../testing/plans { high_street, road, round_the_water_point }
import ../testing/shapes { points }

const pace = 0.25

// A part of a road that can be walked from end to end. Its `surface` may run on past its `line`.
data Run { road: Size, width: F64, line: Segment, surface: Segment }

fn spots_along(line: Segment, stride: F64) -> List<Point> {
  count = (line.length() / stride).ceil().to_int_clamped(1, 100_000)
  List.filled_by(count, i => line.from + (line.to - line.from) * ((F64(i) + 0.5) / F64(count)))
}

fn to_boundary(plan: Plan, spot: Point) -> F64 {
  ring(plan.corners).map(side => side.distance_to(spot)).min() else panic("a field has sides")
}

// The parts of a line on which every pace passes a test.
fn paced(line: Segment, passes: fn(Point) -> Bool) -> List<Segment> {
  var parts = List<Segment>(), is_unbroken = false
  for spot in spots_along(line, pace) {
    is_good = passes(spot)
    if is_good and not is_unbroken { parts.push(segment(spot, spot)) }
    if is_good { parts[parts.size - 1].to = spot }
    is_unbroken = is_good
  }

  parts.filter(part => part.length() > 0.0)
}

// All that could give a way in, with the benefit of every doubt.
fn possible_runs(plan: Plan) -> List<Run> {
  var runs = List<Run>()
  for index, each in plan.roads {
    width = to_float(each.width)
    parts = paced(each.centre_line(), spot => {
      (encloses(plan.corners, spot) or to_boundary(plan, spot) < 0.05)
        and generous_width_at(plan, each, spot) > width - 0.11
    })

    for line in parts.map(part => lengthened(part, pace, pace)) {
      surface = lengthened(line, run_on(plan, index, line.from), run_on(plan, index, line.to))
      runs.push(Run { road: index, width, line, surface })
    }
  }

  runs
}

// The most that may be paved past an end, to meet the boundary or to fill a bend.
fn run_on(plan: Plan, index: Size, end: Point) -> F64 {
  var most = if to_boundary(plan, end) < 1.1 + pace {
    to_float(plan.roads[index].width)
  } else {
    0.0
  }

  for i, other in plan.roads {
    is_bend = i != index and [other.from, other.to].any(it => it.distance_to(end) < pace)
    if is_bend { most = max(most, to_float(other.width) / 2.0) }
  }

  most
}

fn Run.covers(self, spot: Point, margin: F64) -> Bool {
  @surface.leftward(spot).abs() <= @width / 2.0 + margin
    and -margin <= @surface.along(spot) <= @surface.length() + margin
}

fn Run.runs_onto(self, other: Run) -> Bool {
  spots_along(@line, pace).any(spot => other.covers(spot, pace / 2.0))
}

// The runs that can be got to from some that are known to be reached.
fn spread(runs: [Run], take reached: List<Run>, joins: fn(Run, Run) -> Bool) -> List<Run> {
  var next = 0
  while next < reached.size {
    reached += runs.filter(run => not reached.has(run) and joins(reached[next], run))
    next += 1
  }

  reached
}

// The longest unbroken length of a parcel's edges that has a run just outside it, to a centimetre
// on each edge. A wider `gap` lets the run be further off, and lets off a wider break.
fn taped_frontage(parcel: Parcel, run: Run, gap: F64) -> F64 {
  var waiting = parcel.land.parts
    .flat_map(part => ring(part.corners))
    .filter(edge => edge.gap_to(run.surface).length() < run.width / 2.0 + 0.01)
    .filter_map(edge => taped_along(edge, run, gap))
  var longest = 0.0
  while waiting.pop() is some(first) {
    var tapes: List<Segment> = [first]
    while waiting.find_where(next => {
      tapes.any(tape => tape.gap_to(next).length() < 0.001 + 10.0 * gap)
    }) is some(i) {
      tapes.push(waiting.swap_remove(i))
    }

    longest = max(longest, tapes.sum(tape => tape.length()))
  }

  longest
}

// The part of an edge that has a run just outside it.
fn taped_along(edge: Segment, run: Run, gap: F64) -> Segment? {
  (spots, outward) = (spots_along(edge, 0.01), edge.direction().turned_left() * -gap)
  beside = spots.filter(spot => run.covers(spot + outward, 0))
  half_stride = spots[0] - edge.from
  segment((try beside.first()) - half_stride, (try beside.last()) + half_stride)
}

fn check_plots_have_their_frontage(draft: Draft) {
  runs = possible_runs(draft.plan)
  at_gate = runs.filter(run => run.covers(draft.plan.gate(), 0.002))
  reached = spread(runs, at_gate, (a, b) => a.runs_onto(b) or b.runs_onto(a))
  for i, listing in schedule(draft) {
    taped = reached
      .filter(run => listing.road == road_name(run.road))
      .map(run => taped_frontage(draft.plots()[i].parcel, run, 0.002))
    expect (taped.max() else 0.0) > to_float(listing.frontage) - 0.02
  }
}

// The roads where they're so far inside the field that the boundary has no bearing on them.
fn open_runs(plan: Plan) -> List<Run> {
  var runs = List<Run>()
  for index, each in plan.roads {
    width = to_float(each.width)
    parts = paced(each.centre_line(), spot => {
      encloses(plan.corners, spot) and to_boundary(plan, spot) > 2.0 * width
    })

    runs += parts.map(line => Run { road: index, width, line, surface: line })
  }

  runs
}

// A plot that counts shows that its road is reached, and so are any that cross that in the open.
fn check_no_frontage_is_missed(draft: Draft) {
  (runs, listings) = (open_runs(draft.plan), schedule(draft))
  serving = runs.filter(run => listings.any(listing => {
    listing.road == road_name(run.road)
      and taped_frontage(draft.plots()[listing.number - 1].parcel, run, 1e-6) > 1.0
  }))

  for run in spread(runs, serving, (a, b) => a.line.gap_to(b.line).length() < pace) {
    for i, plot in draft.plots() {
      expect taped_frontage(plot.parcel, run, 1e-6) < to_float(listings[i].frontage) + 0.12
    }

    for reject in draft.rejects() {
      most = match reject.fault {
        :no_way_in => 0.1
        :short_frontage => to_float(draft.plan.standards.min_frontage)
        else => continue
      }

      expect taped_frontage(reject.parcel, run, 1e-6) < most + 0.02
    }
  }
}

fn check_frontages(plan: Plan) {
  draft = Draft(plan)
  check_plots_have_their_frontage(draft)
  check_no_frontage_is_missed(draft)
}

test "each plot has the frontage that's listed, on a road that can be walked to" (
  seed: u32,
  is_on_grid: Bool,
) {
  set_time_limit(120s)
  check_frontages(varied_plan(seed, is_on_grid) else return)
}

// Each of these is small enough for a plot to reach round it.
test "a water point, a lane or a stream's end at the kerb breaks a frontage" (seed: u32) {
  set_time_limit(120s)
  var rng = random.new(seed)
  (east, size) = (20.0 + 110.0 * rng.float(), Metres.units(30 + rng.below(40)))
  plan = Plan { ..high_street(50), standards: Standards { plot_area: 450 + rng.below(400) } }
  check_frontages(match rng.below(3) {
    0 => Plan { ..plan, water_point: point(east, 55), water_point_size: size }
    1 => Plan { ..plan, roads: plan.roads + [road((east, 50), (east, 60), width: size)] }
    else => Plan { ..plan, stream: points([(east, -5), (east, 56)]), bank_width: 2 }
  })
}

test "the example's plots have the frontage that's listed" { check_frontages(sample_plan()) }

test "the varied plans have plenty of plots to check, on side roads too, and of rejects" {
  drafts = List
    .filled_by(40, seed => varied_plan(u32(seed), false))
    .filter_map(plan => plan.map(it => Draft(it)))
  expect drafts.sum(draft => draft.plots().count(plot => plot.way_in.size == 1)) > 50
  expect drafts.sum(draft => draft.plots().count(plot => plot.way_in.size > 1)) > 20
  expect drafts.sum(draft => draft.rejects().count(reject => reject.fault == :no_way_in)) > 20
}

test "frontage on either side of the water point isn't added up" {
  expect Draft(round_the_water_point(10)).plots().is_empty()
  expect Draft(round_the_water_point(10)).rejects().map(reject => reject.fault) == [:short_frontage]
  expect schedule(Draft(round_the_water_point(6))).map(listing => listing.frontage) == [7.0]
}

// This goes by the land that the roads were given, and knows nothing of stretches or routes.
fn check_plots_lie_on_road_land(draft: Draft) {
  (plan, layout) = (draft.plan, draft.layout)
  from_gate = layout.ground.land_of(:road).patches().filter(patch => patch.contains(plan.gate()))
  for plot in layout.allotment.plots {
    frontage = from_gate.sum(patch => plot.parcel.land.contact_with(patch))
    expect frontage > to_float(plan.standards.min_frontage) - 0.01
    expect frontage > to_float(plot.frontage.length) - 0.01
  }
}

test "each plot is beside the entrance's roads, in any field, by any standards and after any drags" (
  draw: Draw,
) {
  set_time_limit(120s)
  for plan in plans_of_each_kind(draw) { check_plots_lie_on_road_land(Draft(plan)) }
}

test "each plot is beside the entrance's roads, in the awkward plans" {
  for plan in awkward_plans() { check_plots_lie_on_road_land(Draft(plan)) }
}
