// Ways to pick and add things on the map that need no pointer.
import ../editing/edits { Part }
import ../editing/grips { Grip }
import ../geometry/point { Bounds, Point, point }
import ../layout/draft { Draft }
import ../plan/plan { Plan }
import ./planner { Choice }
import ./pointing

data Option { key name: Text, choice: Choice }

pub fn pick(choice: Choice?) {
  pointing.pick_tool(:move)
  planner.choose(choice)
}

// Adds what a drag from one spot to another would, and picks it so that the keys can move it.
pub fn add(grip: Grip, from: Point, to: Point) {
  if planner.change((edit plan) => grips.drag(edit plan, grip, from, to, 0)) {
    pick(:part(grip.part(planner.settled)))
  }
}

fn plot_options(draft: Draft) -> List<Option> {
  var options = List<Option>()
  for i, plot in draft.plots() {
    options.push(Option { name: "Plot {i + 1}", choice: :parcel(plot.parcel.id) })
  }

  for i, reject in draft.rejects() {
    options.push(Option { name: "Failed plot {i + 1}", choice: :parcel(reject.parcel.id) })
  }

  options
}

// The roads have a list of their own.
fn part_options(plan: Plan) -> List<Option> {
  var parts: List<Part> = [:gate]
  if plan.water_point is not none { parts.push(:water_point) }
  for i in 0..plan.stream.size { parts.push(:stream_point(i)) }
  for i in 0..plan.corners.size { parts.push(:corner(i)) }
  parts.map(part => Option { name: part.title(), choice: :part(part) })
}

view Picker(label: Str, options: [Option]) {
  picked = options.first_where(option => option.choice == planner.chosen)?.name else ""

  <label>
    {label}
    <select
      value={picked}
      on.change={pick(options.first_where(option => option.name == value)?.choice)}
    >
      <option value="">"None"</option>
      for option in options { <option value={option.name}>{option.name}</option> }
    </select>
  </label>
}

pub view PlotPicker() {
  <Picker label="Pick a plot" options={plot_options(planner.draft)}/>
}

// A new stream runs south through the middle of the field, and a new water point is at its middle.
pub view PartPicker() {
  plan = planner.settled
  bounds = Bounds.around(plan.corners)
  middle = bounds.middle()

  <Picker label="Pick a part of the field" options={part_options(plan)}/>
  if plan.stream.is_empty() {
    <button
      on.click={add(:new_stream, point(middle.x, bounds.high.y), point(middle.x, bounds.low.y))}
    >
      "Add a stream"
    </button>
  }
  if plan.water_point is none {
    <button on.click={add(:new_water_point, middle, middle)}>"Add a water point"</button>
  }
}
