// The rules, checked on the shapes that are drawn, for fields and roads of every kind.
import ../editing/grips
import ../geometry/point { point }
import ../geometry/polygon { signed_area }
import ../geometry/region { encloses }
import ../layout/draft { Draft }
import ../layout/layout { Layout, lay_out }
import ../plan/plan { Plan, to_float }
import ../road_widths { check_road_widths }
import ../rules/allotment { Parcel }
import ../rules/ground { square_metre }
import ../testing/cart { can_get_round }
import ../testing/generated_plans { known_odd_plan, odd_plan, varied_plan }
import ../testing/readings { area_used }
import ../testing/tail_tape { taped_tail }

fn check_areas(plan: Plan, layout: Layout) {
  pieces = layout.ground.pieces.filter(piece => piece.owner != :outside)
  expected = signed_area(plan.corners).abs()
  expect pieces.sum(piece => piece.shape.area()).is_near(expected, 0.01)
  expect (F64(layout.ground.field_area) / F64(square_metre)).is_near(expected, 0.01)
  for piece in pieces {
    expect piece.shape.area().is_near(F64(piece.area) / F64(square_metre), 0.01)
  }
}

// No plot is listed twice, or the plots' line in the account would fall short of their number.
fn check_account(draft: Draft) {
  expect area_used(draft, :plots) == draft.plots().size * draft.plan.standards.plot_area
  expect draft.rejects().all(reject => reject.fault != :wrong_size and not reject.parcel.has_tail)
  expect draft.rejects().all(reject => not reject.parcel.is_pinched)
}

// The odd steps keep these spots off the boundaries, though one may be within a hair of them.
fn check_each_spot_is_drawn_once(plan: Plan, layout: Layout) {
  for i in 0..60 {
    spot = point(F64(i % 8) * 29.3137 - 103.7713, F64(i / 8) * 27.1931 - 98.1357)
    holders = layout.ground.pieces.count(
      piece => piece.owner != :outside
        and piece.shape.fences().all(fence => fence.excess(spot) < 0.0)
    )
    expect holders == if encloses(plan.corners, spot) { 1 } else { 0 }
  }
}

// This goes by the land that the roads were given, and knows nothing of stretches or routes.
fn check_way_in(plan: Plan, layout: Layout) {
  from_gate = layout.ground.land_of(:road).patches().filter(patch => patch.contains(plan.gate()))
  for plot in layout.allotment.plots {
    frontage = from_gate.sum(patch => plot.parcel.land.contact_with(patch))
    expect frontage > to_float(plan.standards.min_frontage) - 0.01
    expect frontage > to_float(plot.frontage.length) - 0.01
  }
}

fn check_plot(plan: Plan, parcel: Parcel) {
  land = parcel.land
  expect land.patches().size == 1
  expect land.area().is_near(F64(plan.standards.plot_area), 0.05)
  expect taped_tail(land) <= 5.0
  expect can_get_round(land)
  house = parcel.house else panic("a plot has room for a house")
  (width, depth) = (to_float(plan.standards.house_width), to_float(plan.standards.house_depth))
  expect land.within(house.fences()).area().is_near(width * depth, 0.05)
  for i, wall in house.edges() { expect wall.length().is_near([width, depth][i % 2], 1e-6) }
  for side in land.sides() {
    expect house.edges()
      .all(wall => wall.gap_to(side).length() > to_float(plan.standards.setback) - 0.01)
  }
}

fn check_layout(plan: Plan) {
  draft = Draft(plan)
  layout = draft.layout
  check_account(draft)
  check_areas(plan, layout)
  check_each_spot_is_drawn_once(plan, layout)
  check_way_in(plan, layout)
  check_road_widths(draft)
  for plot in layout.allotment.plots { check_plot(plan, plot.parcel) }
  for reject in layout.allotment.rejects {
    if reject.parcel.house is not none { check_plot(plan, reject.parcel) }
  }
}

test "any field is divided by the rules" (seed: u32, is_on_grid: Bool) {
  set_time_limit(120s)
  check_layout(odd_plan(seed, is_on_grid) else return)
}

test "any standards are kept, whatever the roads' widths" (seed: u32, is_on_grid: Bool) {
  set_time_limit(120s)
  check_layout(varied_plan(seed, is_on_grid) else return)
}

test "any drags leave a plan that's divided by the rules" (
  drags: [(u8, i8, i8); 4],
  is_narrow: Bool,
) {
  set_time_limit(120s)
  var plan = known_odd_plan(if is_narrow { 3 } else { 1 })
  for (which, east, north) in drags {
    handles = grips.handles(plan, 0.3)
    handle = handles[Int(which) % handles.size]
    var moved = copy plan
    to = handle.spot + point(F64(east), F64(north))
    grips.drag(edit moved, handle.grip, handle.spot, to, 0.3) catch _ { continue }
    plan = moved
  }

  check_layout(plan)
}

test "a slice that had scraps to leave out still keeps its house inside" {
  check_layout(known_odd_plan(8))
}

test "frontage is measured in full where two roads' edges are all but in line" {
  check_layout(known_odd_plan(15925))
}

test "a sliver along a side that's not quite straight doesn't make a tail of a corner" {
  check_layout(known_odd_plan(2800))
}

test "the odd fields have plenty of plots to check" {
  plots = List
    .filled_by(25, seed => odd_plan(u32(seed), false))
    .sum(plan => plan.map(it => lay_out(it).allotment.plots.size) else 0)
  expect plots > 100
}
