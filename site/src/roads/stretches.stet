// Where the roads really run. Nobody may drive over a neighbour's land, so a road that leaves the
// field and comes back is two stretches, and each needs its own way in. So is one that's narrow in
// the middle.
import ../geometry/band { band, lengthened }
import ../geometry/point { Point }
import ../geometry/polygon { HalfPlane, trimmed_line }
import ../geometry/region { Region, encloses }
import ../geometry/segment { Segment, chain, ring, segment }
import ../plan/field { Corners, slack }
import ../plan/plan { Plan, to_float }
import ../plan/road_rules { allowance, least_part }
import ../rules/network { Joins, Network }
import ./ends { End, ends_of }
import ./narrows { Narrow, find_narrows }
import ./passages { Neck, can_pass, can_stand, find_necks, has_gateway }

// No paving goes further past the end of its line than the widest road is wide.
const longest_run_on = 30.0

// A part of a road that's in the field. It takes land and is paid for, however narrow it is.
pub data Paving {
  road: Size,
  line: Segment,
  width: F64,
  surface: Region,
  ends: List<End>,
  narrows: List<Narrow>,
}

// A part of a paving that has its full width. Only these give frontage or a way through.
pub data Stretch {
  road: Size,
  line: Segment,
  width: F64,
  surface: Region,
  ends: List<End> = [],           // Its paving's, though it may stop short of them.
  narrow_ends: List<Point> = [],  // The ends of the line at which the road turns narrow.
}

fn Stretch.mouths(self) -> List<HalfPlane> { @ends.flat_map(end => end.mouths) }
fn Stretch.cuts(self) -> List<Segment> { @ends.flat_map(end => end.cuts) }
fn Stretch.cut_bends(self) -> List<HalfPlane> { @ends.filter_map(end => end.cut_bend) }

// It's along a part of one of the plan's roads that's in the field, and has that road's width.
pub spec fn is_planned(paving: Paving, plan: Plan) -> Bool {
  road = plan.roads.get(paving.road) else return false
  identical(paving.width, to_float(road.width))
    and any line in parts_in_field(plan.corners, road.centre_line()) {
      identical(paving.line, line)
    }
}

pub fn pave(plan: Plan, field_land: Region) -> List<Paving> {
  claim every paving in result { is_planned(paving, plan) }

  var pavings = List<Paving>()
  for index, road in plan.roads {
    width = to_float(road.width)
    lines = parts_in_field(plan.corners, road.centre_line())
    for i, line in lines {
      (ahead, behind) = ends_of(plan, line, width)
      paved = lengthened(line, behind.run_on, ahead.run_on)
      surface = land_along(line, field_land.within(band(paved, width).fences())) else continue
      before = measured_past(plan, behind, width, if i > 0 { lines[i - 1].to } else { road.from })
      after = measured_past(plan, ahead, width, lines.get(i + 1)?.from else road.to)
      ends: List<End> = [ahead, behind]
      narrows = find_narrows(plan, line, ends, lengthened(line, before, after), width, surface)
      pavings.push(Paving { road: index, line, width, surface, ends, narrows })
    }
  }

  pavings
}

// A band can overhang another arm of the field, which isn't part of its road. But the line may
// cross a slit that's too fine to part it, or run just outside a side.
fn land_along(line: Segment, under_band: Region) -> Region? {
  patches = under_band.patches()
  met = patches.filter(patch => patch.meets(line))
  if met.is_empty() { return patches.max_by(patch => patch.area()) }
  Region { parts: met.flat_map(patch => patch.parts) }
}

// A paving can run on beside an inner corner of the field, after its centre line has left. That
// strip is measured as far as the road goes on outside, or all the way if a plot could front it.
fn measured_past(plan: Plan, end: End, width: F64, outside_until: Point) -> F64 {
  if not end.is_at_boundary { return 0.0 }
  if width >= to_float(plan.standards.min_frontage) { return width }
  min(width, end.line.to.distance_to(outside_until))
}

// The surface between two places, which are in metres along the line.
fn Paving.surface_between(self, start: F64, end: F64) -> Region {
  @surface.within([
    HalfPlane.up_to(@line.point_at(start), -@line.direction()),
    HalfPlane.up_to(@line.point_at(end), @line.direction()),
  ])
}

pub fn Paving.stretches(self) -> List<Stretch> {
  claim every stretch in result { stretch.road == @road and identical(stretch.width, @width) }

  whole = Stretch { road: @road, line: @line, width: @width, surface: @surface, ends: @ends }
  if @narrows.is_empty() { return [whole] }
  var stretches = List<Stretch>()
  for i in 0..=@narrows.size {
    (before, after) = (if i > 0 { @narrows[i - 1].end } else { none }, @narrows.get(i)?.start)

    // An end that isn't at a narrow keeps all that runs on past the line.
    (start, end) = (before else -longest_run_on, after else @line.length() + longest_run_on)
    (from, to) = (max(start, 0.0), min(end, @line.length()))
    if to - from < least_part { continue }
    stretches.push(Stretch {
      ..whole,
      line: segment(@line.point_at(from), @line.point_at(to)),
      surface: @surface_between(start, end),
      narrow_ends: [before, after].filter_map(at => at.map(metres => @line.point_at(metres))),
    })
  }

  stretches
}

// Two stretches are joined if the middle of one runs onto the other, and there's room to turn.
spec fn leads_onto(from: Stretch, to: Stretch, plan: Plan, necks: [Neck]) -> Bool {
  (from.opens_onto(plan) or not from.is_stub())
    and not (from.line.gap_to(to.line).length() > from.width + to.width)
    and (from.runs_onto(to) or to.runs_onto(from))
    and from.has_room_to_turn(to, necks)
}

spec fn are_joins_of(
  joins: Joins,
  from: Stretch,
  stretches: [Stretch],
  plan: Plan,
  necks: [Neck],
) -> Bool {
  joins.is_at_entrance == from.opens_onto(plan) and every index, to in stretches {
    joins.leads_to.has(index) == leads_onto(from, to, plan, necks)
  }
}

// The network has just these stretches, just their joins, and no way in but the gate.
pub spec fn is_network_of(network: Network, stretches: [Stretch], plan: Plan) -> Bool {
  network.joins.size == stretches.size and every index, from in stretches {
    are_joins_of(network.joins[index], from, stretches, plan, find_necks(plan))
  }
}

pub fn connect(stretches: [Stretch], plan: Plan) -> Network {
  claim is_network_of(result, stretches, plan)

  necks = find_necks(plan)
  Network(stretches.map(from => from.joins(stretches, plan, necks)))
}

fn Stretch.joins(self, stretches: [Stretch], plan: Plan, necks: [Neck]) -> Joins {
  claim are_joins_of(result, self, stretches, plan, necks)

  is_at_entrance = @opens_onto(plan)
  if @is_stub() and not is_at_entrance { return Joins { is_at_entrance, leads_to: [] } }
  var leads_to = List<Size>()
  for index, to in stretches {
    if @line.gap_to(to.line).length() > @width + to.width { continue }
    if (@runs_onto(to) or to.runs_onto(self)) and @has_room_to_turn(to, necks) {
      leads_to.push(index)
    }
  }

  Joins { is_at_entrance, leads_to }
}

// A stub is cut off, and is whole for less than its width. One that's laid across a neck may not be
// narrow, but it's no way along the neck.
fn Stretch.is_stub(self) -> Bool {
  if @mouths().is_empty() and @narrow_ends.is_empty() { return false }
  var start = 0.0, end = @line.length()
  for side in [-0.5, 0.5] {
    shift = @line.direction().turned_left() * (side * @width)
    kerb = trimmed_line(segment(@line.from + shift, @line.to + shift), @mouths()) else return true
    (start, end) = (max(start, @line.along(kerb.from)), min(end, @line.along(kerb.to)))
  }

  for cut in @cuts() {
    (from, to) = (@line.along(cut.from), @line.along(cut.to))
    if @line.direction().cross(cut.direction()) > 0.0 {
      end = min(end, min(from, to))
    } else {
      start = max(start, max(from, to))
    }
  }

  end - start < @width - allowance
}

// An entrance may be just round a slight bend in the boundary, but not out along a strip.
fn Stretch.opens_onto(self, plan: Plan) -> Bool {
  gate = plan.gate()
  is_on_surface = @surface.contains(gate) and @mouths().all(mouth => mouth.excess(gate) < 1.0)
  (is_on_surface or @is_cut_off_at(gate)) and has_gateway(plan, @surface)
}

// Whether a spot is where the boundary cuts across the road's end. One that's up a spike of the
// field isn't, since a neighbour's land is between it and the rest of the road.
fn Stretch.is_cut_off_at(self, spot: Point) -> Bool {
  if not @cuts().any(cut => cut.distance_to(spot) < slack) { return false }
  if not @surface.meets(segment(spot, spot)) { return false }
  abreast = @line.nearest_to(spot) + @line.direction().turned_left() * @line.leftward(spot)
  crossings = @surface.sides().filter_map(side => side.crossing(segment(spot, abreast)))
  crossings.all(crossing => crossing.distance_to(spot) < slack)
}

// Where a road turns narrow, all its width has to be on the other road. Otherwise a side road would
// bridge the narrow part.
fn Stretch.runs_onto(self, other: Stretch) -> Bool {
  fences =
    (other.mouths() + other.cut_bends()).map(it => HalfPlane { ..it, limit: it.limit + slack })

  if not other.surface.meets(trimmed_line(@line, fences) else return false) { return false }
  nearest = @line.gap_to(other.line).from
  end = @narrow_ends.first_where(end => end.distance_to(nearest) < slack) else return true
  half = @line.direction().turned_left() * (@width / 2.0 - allowance - slack)
  [end - half, end + half].all(kerb => band(other.line, other.width).contains(kerb))
}

// Two roads can meet in a neck of the field, though neither of them goes through it.
fn Stretch.has_room_to_turn(self, other: Stretch, necks: [Neck]) -> Bool {
  (here, there) = (@line.middle(), other.line.middle())
  if necks.any(neck => neck.bars(min(@width, other.width), here, there)) { return false }

  // Most roads run so far onto each other that a cart can stand on both, which is quick to see.
  meeting = @line.gap_to(other.line)
  if can_stand(other.surface, meeting.from, other.line.direction()) { return true }
  if can_stand(@surface, meeting.to, @line.direction()) { return true }
  both = Region { parts: @surface.parts + (copy other.surface).minus(@surface.parts).parts }
  can_pass(both, @line, other.line)
}

fn parts_in_field(corners: Corners, line: Segment) -> List<Segment> {
  // The line is parted at each corner that it touches too, or that could pass for a part's middle.
  touches = corners.filter(it => line.distance_to(it) < slack).map(it => line.nearest_to(it))
  marks = touches + ring(corners).filter_map(side => line.crossing(side))
  var parts = List<Segment>()
  for part in chain([line.from] + marks.sorted_by(spot => line.along(spot)) + [line.to]) {
    if not encloses(corners, part.middle()) {
      // A tip that pokes out is left off, so that the road ends at the side which it leaves by.
      is_tip = min(line.from.distance_to(part.to), part.from.distance_to(line.to)) < least_part
      if is_tip or not is_along_a_side(corners, part) { continue }
    }

    if edit parts.last() is some(last) and last.to == part.from {
      last.to = part.to
    } else {
      parts.push(part)
    }
  }

  parts.filter(part => part.length() >= least_part)
}

fn is_along_a_side(corners: Corners, line: Segment) -> Bool {
  ring(corners)
    .any(side => side.distance_to(line.from) < slack and side.distance_to(line.to) < slack)
}
