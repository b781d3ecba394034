// The beacons that a surveyor sets out, and their names.
import ../geometry/region { Region }
import ../geometry/segment { Segment, segment }
import ../layout/draft { Draft }
import ../plan/field { corner_name }
import ./marks { Mark, Stakes }

pub data Beacon { name: Text, mark: Mark, is_field_corner: Bool = false }
pub data Ring { corners: List<Beacon>, is_left_out: Bool }
pub data Outline { rings: List<Ring> }
pub data Side { from: Beacon, to: Beacon }

pub fn Side.line(self) -> Segment { segment(@from.mark.place(), @to.mark.place()) }

pub fn Ring.sides(self) -> List<Side> {
  List.filled_by(@corners.size, i => Side {
    from: @corners[i],
    to: @corners[(i + 1) % @corners.size],
  })
}

pub fn Outline.sides(self) -> List<Side> { @rings.flat_map(ring => ring.sides()) }
pub fn Outline.has(self, beacon: Beacon) -> Bool { @rings.any(ring => ring.corners.has(beacon)) }

pub type Beacons {
  pub readonly all: List<Beacon>,     // The field's corners come first.
  pub readonly plots: List<Outline>,  // From plot 1 on.
  pub readonly water_point: Outline,
}
  // No name has two places, and no place has two names.
  claim every later in 0..@all.size {
    every earlier in 0..later {
      @all[earlier].name != @all[later].name and @all[earlier].mark != @all[later].mark
    }
  }
  // Wherever a beacon is a corner, it has the name and the place that it's listed with.
  claim every outline in @plots { is_among(outline, @all) }
  claim is_among(@water_point, @all)

spec fn is_among(outline: Outline, beacons: [Beacon]) -> Bool {
  every ring in outline.rings {
    every corner in ring.corners { beacons.has(corner) }
  }
}

pub fn Beacons.new(draft: Draft) -> Beacons {
  claim result.plots.size == draft.plots().size

  corners = draft.plan.corners
  var stakes = Stakes(corners)
  var register = Register { beacons: [], field_corners: corners.size }
  for corner in corners { _ = register.beacon_at(Mark.at(corner)) }

  var plots = List<Outline>()
  for plot in draft.plots() { plots.push(register.outline(edit stakes, plot.parcel.land)) }
  water_point = register.outline(edit stakes, draft.layout.ground.land_of(:water_point))
  Beacons { all: register.beacons, plots, water_point }
}

// The beacons, in the order that they were first met.
type Register { beacons: List<Beacon>, field_corners: Size }
  claim every i, beacon in @beacons { beacon.name == name_of(i, @field_corners) }
  claim every later in 0..@beacons.size {
    every earlier in 0..later { @beacons[earlier].mark != @beacons[later].mark }
  }

fn name_of(index: Size, field_corners: Size) -> Text {
  if index < field_corners { corner_name(index) } else { "B{index - field_corners + 1}" }
}

fn Register.beacon_at(edit self, mark: Mark) -> Beacon {
  claim result.mark == mark and @beacons.has(result)
  claim every known in old @beacons { @beacons.has(known) }

  if @beacons.first_where(beacon => beacon.mark == mark) is some(known) { return known }
  name = name_of(@beacons.size, @field_corners)
  beacon = Beacon { name, mark, is_field_corner: @beacons.size < @field_corners }
  @beacons.push(beacon)
  beacon
}

fn Register.outline(edit self, edit stakes: Stakes, land: Region) -> Outline {
  claim is_among(result, @beacons)
  claim every known in old @beacons { @beacons.has(known) }

  var rings = List<Ring>()
  for ring in stakes.mark_out(land) {
    var corners = List<Beacon>()
    for mark in ring.marks { corners.push(@beacon_at(mark)) }
    rings.push(Ring { corners, is_left_out: ring.is_left_out })
  }

  Outline { rings }
}
