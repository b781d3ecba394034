// What the committee should know about a draft, in plain sentences.
import ../plan/plan { road_name, to_float }
import ../plan/road_rules { drive_width }
import ../rules/allotment { Fault }
import ../rules/ground { square_metre }
import ./draft { Draft, culverts_under }
import ./layout { max_parcels }
import ./reserves { bank_under }
import ./road_states { reach_of, width_of }

pub fn warnings(draft: Draft) -> List<Text> {
  width_warnings(draft)
    + road_warnings(draft)
    + bank_warnings(draft)
    + plot_warnings(draft)
    + water_warnings(draft)
}

// What the surveyor is told of a road's width.
pub fn width_words(draft: Draft, road: Size) -> Text {
  (name, width) = (road_name(road), draft.plan.roads[road].width)
  match width_of(draft, road) {
    :full => "{name} is {width} m wide."
    :narrow(least) => "{name} has {least} m of its {width} m width in the field, at its narrowest."
    :outside => "{name} is outside the field."
  }
}

fn width_warnings(draft: Draft) -> List<Text> {
  var found = List<Text>()
  for road in 0..draft.plan.roads.size {
    if width_of(draft, road) is not :narrow(_) { continue }
    found.push("{width_words(draft, road)} A narrow part gives no frontage and no way through.")
  }

  found
}

fn road_warnings(draft: Draft) -> List<Text> {
  site = draft.layout.site
  if draft.layout.pavings.is_empty() {
    return ["There are no roads in the field yet. Draw one from the entrance."]
  }

  if site.network.routes.all(route => route is none) {
    is_paved = draft.layout.pavings.any(paving => paving.surface.contains(draft.plan.gate()))
    return ["No road reaches the entrance{if is_paved { " at its full width" } else { "" }}."]
  }

  var found = List<Text>()
  for road in 0..draft.plan.roads.size {
    match reach_of(draft, road) {
      :whole | :narrow => {}
      :part => found.push("Part of {road_name(road)} isn't connected to the entrance.")
      :cut_off => found.push("{road_name(road)} isn't connected to the entrance.")
      :outside => found.push("{road_name(road)} is outside the field.")
    }
  }

  found
}

// For each crossing of the stream, a road is allowed twice the bank that a square crossing takes.
fn bank_warnings(draft: Draft) -> List<Text> {
  var found = List<Text>()
  for index, road in draft.plan.roads {
    pavings = draft.pavings_of(index)
    taken = bank_under(pavings, draft.plan).round().to_int_clamped()

    // This is in hundredths of a square metre, since the widths are in tenths of a metre.
    square_crossing: Int = road.width.units * 2 * draft.plan.bank_width.units
    if 100 * taken <= 2 * square_crossing * culverts_under(pavings, draft.plan) { continue }
    found.push("{road_name(index)} takes {taken.with_commas()} m² of the stream bank.")
  }

  found
}

fn plot_warnings(draft: Draft) -> List<Text> {
  var found = List<Text>()
  for fault in Fault.all {
    count = draft.rejects().count(reject => reject.fault == fault)
    if count == 0 { continue }
    found.push(
      "{count.with_noun("plot doesn't", "plots don't")} count: {fault.label.lower_ascii()}."
    )
  }

  if draft.plots().size + draft.rejects().size == max_parcels {
    found.push(
      "Slicing stopped at {max_parcels.with_commas()} plots, which is the most this page can do."
    )
  }

  found
}

fn water_warnings(draft: Draft) -> List<Text> {
  if draft.plan.water_point is none { return [] }
  (ground, site) = (draft.layout.ground, draft.layout.site)
  size = to_float(draft.plan.water_point_size)
  if F64(ground.area_of(:water_point)) < 0.95 * size * size * F64(square_metre) {
    return [
      "The water point overlaps a road, the stream bank or the boundary, so it's short of land.",
    ]
  }

  frontages = site.frontages(ground.land_of(:water_point))
    .filter(frontage => to_float(frontage.length) >= min(size, F64(drive_width)))
  if frontages.any(frontage => site.network.reaches(frontage.stretch)) { return [] }
  ["The water point has no way in. Move it beside a connected road."]
}
