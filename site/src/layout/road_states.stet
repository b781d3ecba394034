// How each of a plan's roads has turned out. Whatever describes a road only puts these into words.
import ../plan/plan { Metres, rounded_down }
import ./draft { Draft }

// How much of its stated width a road has in the field.
pub type Width = full | narrow(least: Metres) | outside

pub fn width_of(draft: Draft, road: Int) -> Width {
  pavings = draft.pavings_of(road)
  if pavings.is_empty() { return :outside }
  widths = pavings.flat_map(paving => paving.narrows.map(narrow => rounded_down(narrow.width)))
  if widths.min() is some(least) { :narrow(least) } else { :full }
}

// How much of a road can be reached from the entrance.
pub table Reach | label: Str {
  whole         | "Connected"
  narrow        | "Narrow"  // All that has its full width is connected.
  part          | "Partly cut off"
  cut_off       | "Cut off"
  outside       | "Outside the field"
}

pub fn reach_of(draft: Draft, road: Int) -> Reach {
  site = draft.layout.site
  var stretches = 0, reached = 0
  for index, stretch in site.stretches {
    if stretch.road != road { continue }
    stretches += 1
    if site.network.reaches(index) { reached += 1 }
  }

  if reached < stretches {
    return if reached == 0 { :cut_off } else { :part }
  }

  match width_of(draft, road) {
    :full => :whole
    :narrow(_) => :narrow
    :outside => :outside
  }
}
