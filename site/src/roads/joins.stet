// Which stretches of road lead onto each other, and which of them the entrance opens onto.
import ../geometry/band { band }
import ../geometry/point { Point }
import ../geometry/polygon { HalfPlane, trimmed_line }
import ../geometry/region { Region }
import ../geometry/segment { segment }
import ../plan/field { slack }
import ../plan/plan { Plan }
import ../plan/road_rules { allowance }
import ../rules/network { Joins, Network }
import ./passages { Neck, can_pass, can_stand, find_necks, has_gateway }
import ./stretches { Stretch }

// An entrance may be this many metres beyond the line of the side that its road meets.
const gate_leeway = 1.0

// Two stretches are joined if the middle of one runs onto the other, and there's room to turn.
spec fn leads_onto(from: Stretch, to: Stretch, plan: Plan, necks: [Neck]) -> Bool {
  (opens_onto(from, plan) or not from.is_stub())
    and not (from.line.gap_to(to.line).length() > from.width + to.width)
    and (runs_onto(from, to) or runs_onto(to, from))
    and has_room_to_turn(from, to, necks)
}

spec fn are_joins_of(
  joins: Joins,
  from: Stretch,
  stretches: [Stretch],
  plan: Plan,
  necks: [Neck],
) -> Bool {
  joins.is_at_entrance == opens_onto(from, plan) and every index, to in stretches {
    joins.leads_to.has(index) == leads_onto(from, to, plan, necks)
  }
}

// The network has just these stretches, just their joins, and no way in but the gate.
pub spec fn is_network_of(network: Network, stretches: [Stretch], plan: Plan) -> Bool {
  network.joins.size == stretches.size and every index, from in stretches {
    are_joins_of(network.joins[index], from, stretches, plan, find_necks(plan))
  }
}

pub fn connect(stretches: [Stretch], plan: Plan) -> Network {
  claim is_network_of(result, stretches, plan)

  necks = find_necks(plan)
  Network(stretches.map(from => joins_of(from, stretches, plan, necks)))
}

fn joins_of(from: Stretch, stretches: [Stretch], plan: Plan, necks: [Neck]) -> Joins {
  claim are_joins_of(result, from, stretches, plan, necks)

  is_at_entrance = opens_onto(from, plan)
  if from.is_stub() and not is_at_entrance { return Joins { is_at_entrance, leads_to: [] } }
  var leads_to = List<Size>()
  for index, to in stretches {
    if from.line.gap_to(to.line).length() > from.width + to.width { continue }
    if (runs_onto(from, to) or runs_onto(to, from)) and has_room_to_turn(from, to, necks) {
      leads_to.push(index)
    }
  }

  Joins { is_at_entrance, leads_to }
}

// An entrance may be just round a slight bend in the boundary, but not out along a strip.
fn opens_onto(stretch: Stretch, plan: Plan) -> Bool {
  gate = plan.gate()
  is_on_surface = stretch.surface.contains(gate)
    and stretch.mouths().all(mouth => mouth.excess(gate) < gate_leeway)
  (is_on_surface or is_cut_off_at(stretch, gate)) and has_gateway(plan, stretch.surface)
}

// Whether a spot is where the boundary cuts across the road's end. One that's up a spike of the
// field isn't, since a neighbour's land is between it and the rest of the road.
fn is_cut_off_at(stretch: Stretch, spot: Point) -> Bool {
  if not stretch.cuts().any(cut => cut.distance_to(spot) < slack) { return false }
  if not stretch.surface.meets(segment(spot, spot)) { return false }
  line = stretch.line
  abreast = line.nearest_to(spot) + line.direction().turned_left() * line.leftward(spot)
  crossings = stretch.surface.sides().filter_map(side => side.crossing(segment(spot, abreast)))
  crossings.all(crossing => crossing.distance_to(spot) < slack)
}

// Where a road turns narrow, all its width has to be on the other road. Otherwise a side road would
// bridge the narrow part.
fn runs_onto(stretch: Stretch, other: Stretch) -> Bool {
  fences =
    (other.mouths() + other.cut_bends()).map(it => HalfPlane { ..it, limit: it.limit + slack })

  if not other.surface.meets(trimmed_line(stretch.line, fences) else return false) { return false }
  nearest = stretch.line.gap_to(other.line).from
  end = stretch.narrow_ends.first_where(end => end.distance_to(nearest) < slack) else return true
  half = stretch.line.direction().turned_left() * (stretch.width / 2.0 - allowance - slack)
  [end - half, end + half].all(kerb => band(other.line, other.width).contains(kerb))
}

// Two roads can meet in a neck of the field, though neither of them goes through it.
fn has_room_to_turn(stretch: Stretch, other: Stretch, necks: [Neck]) -> Bool {
  (here, there) = (stretch.line.middle(), other.line.middle())
  if necks.any(neck => neck.bars(min(stretch.width, other.width), here, there)) { return false }

  // Most roads run so far onto each other that a vehicle can stand on both, which is quick to see.
  meeting = stretch.line.gap_to(other.line)
  if can_stand(other.surface, meeting.from, other.line.direction()) { return true }
  if can_stand(stretch.surface, meeting.to, stretch.line.direction()) { return true }
  beyond = (copy other.surface).minus(stretch.surface.parts)
  can_pass(Region { parts: stretch.surface.parts + beyond.parts }, stretch.line, other.line)
}
