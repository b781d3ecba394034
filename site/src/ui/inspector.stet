// The strip at the foot of the map, which describes whatever has been picked.
import icons { Icon }
import ../editing/edits { Part }
import ../editing/grips
import ../geometry/point { Point, point }
import ../geometry/segment { chain, ring, segment }
import ../layout/draft { Draft }
import ../layout/pinches { cart_width }
import ../layout/road_states { reach_of }
import ../layout/tails { tail_length, tail_width }
import ../layout/way_in { way_in_words }
import ../plan/plan { Plan, road_name }
import ../plan/road_rules { drive_width }
import ../rules/account { nearest_square_metre }
import ../rules/allotment { Reject, best_frontage }
import ./figures { shillings, square_metres }
import ./pickers
import ./planner { Choice }

pub view Inspector(draft: Draft, choice: Choice) {
  <section class="inspector" aria-label="Picked">
    match choice {
      :parcel(id) => <ParcelFacts draft={draft} id={id}/>
      :part(:road(index)) => <RoadFields draft={draft} index={index}/>
      :part(part) => <PartFields plan={draft.plan} part={part}/>
    }
    <button class="ghost icon small end" aria-label="Done" on.click={planner.choose(none)}>
      <Icon name={icons.x}/>
    </button>
  </section>
}

view ParcelFacts(draft: Draft, id: Int) {
  if draft.plots().find_where(plot => plot.parcel.id == id) is some(index) {
    plot = draft.plots()[index]
    <h2>"Plot {index + 1}"</h2>
    <dl>
      <div><dt>"Area"</dt><dd>{square_metres(nearest_square_metre(plot.parcel.area))}</dd></div>
      <div>
        <dt>"Frontage"</dt>
        <dd>"{plot.frontage.length} m on {road_name(draft.road_of(plot.frontage.stretch))}"</dd>
      </div>
      <div><dt>"Way in"</dt><dd>{way_in_words(draft, plot)}</dd></div>
      <div><dt>"Pays"</dt><dd>{shillings(draft.bill.shares[index])}</dd></div>
    </dl>
  } else if draft.rejects().first_where(reject => reject.parcel.id == id) is some(reject) {
    <h2 class="danger">{reject.fault.label}</h2>
    <p>{explain(draft, reject)}</p>
  }
}

fn explain(draft: Draft, reject: Reject) -> Text {
  standards = draft.plan.standards
  match reject.fault {
    :no_way_in =>
      "This plot doesn't count, since it isn't on a road that's connected to the entrance."
    :short_frontage => {
      length = best_frontage(reject.parcel, draft.layout.site.network)?.length else 0
      "This plot has {length} m of frontage, and needs {standards.min_frontage} m to count."
    }
    :no_room => "A house of {standards.house_width} m by {standards.house_depth} m doesn't fit {standards.setback} m clear of every boundary, with a {drive_width} m drive to the road."
    :tail =>
      "A plot can't be under {tail_width} m wide for more than {tail_length} m of its length."
    :pinched => "A cart {cart_width} m across can't get from one part of this plot to another."
    :wrong_size => "This plot couldn't be cut to {square_metres(standards.plot_area)}."
  }
}

view RoadFields(draft: Draft, index: Size) {
  road = draft.plan.roads.get(index) else return

  <h2>{road_name(index)} <small>{reach_of(draft, index).label}</small></h2>
  <label>
    "Width (m)"
    <input
      inputmode="decimal"
      value={road.width}
      on.change={planner.change((edit plan) => plan.roads[index].width = value)}
    />
  </label>
  <PlaceFields
    name="Start"
    spot={road.from}
    on.move={planner.change(
      (edit plan) => edits.move_road(edit plan, index, segment(value, road.to))
    )}
  />
  <PlaceFields
    name="End"
    spot={road.to}
    on.move={planner.change(
      (edit plan) => edits.move_road(edit plan, index, segment(road.from, value))
    )}
  />
  <button class="small" on.click={planner.remove(:road(index))}>"Remove"</button>
}

view PartFields(plan: Plan, part: Part) {
  spot: Point = match part {
    :corner(index) => plan.corners.get(index) else return
    :stream_point(index) => plan.stream.get(index) else return
    :water_point => plan.water_point else return
    :gate => plan.gate()
    :road(_) => return
  }

  <h2>{part.title()}</h2>
  <PlaceFields
    name="Metres"
    spot={spot}
    on.move={planner.change(
      (edit changed) => grips.drag(edit changed, :whole(part), spot, value, 0)
    )}
  />
  if part is :corner(index) {
    middle = ring(plan.corners)[index].middle()
    <button class="small" on.click={pickers.add(:new_corner(index + 1), middle, middle)}>
      "Add a corner"
    </button>
  } else if part is :stream_point(index) and chain(plan.stream).get(index) is some(reach) {
    middle = reach.middle()
    <button class="small" on.click={pickers.add(:new_stream_point(index + 1), middle, middle)}>
      "Add a bend"
    </button>
  }
  if part != :gate {
    <button class="small" on.click={planner.remove(part)}>"Remove"</button>
  }
}

view PlaceFields(name: Str, spot: Point, on.move: Point) {
  <label>
    "{name} east"
    <input value={spot.x.round_to(2)} on.change={on.move(point(value, spot.y))}/>
  </label>
  <label>
    "{name} north"
    <input value={spot.y.round_to(2)} on.change={on.move(point(spot.x, value))}/>
  </label>
}
