// The sheets that a surveyor pegs out the plots from.
import fields
import extra/data_table { column }
import ../layout/draft { Draft }
import ../layout/road_states { width_of }
import ../map/sketch { Sketch, road_beside }
import ../plan/datum { Datum }
import ../plan/plan { road_name }
import ../roads/paving { Paving }
import ../survey/beacon_list { beacon_rows }
import ../survey/beacons { Beacons, Outline, Ring }
import ./whole_table { WholeTable, position_columns }

pub view SurveySheets(draft: Draft, beacons: Beacons) {
  <section class="survey" aria-label="Surveyor's sheets">
    <h2>"For the surveyor"</h2>
    <p class="note">
      "These positions are proposed, and are only as good as the corners that were entered. "
      "Bearings are clockwise from the map's north."
    </p>
    <section class="beacons">
      <h3>"Beacons"</h3>
      <BeaconTable beacons={beacons} datum={draft.plan.datum}/>
    </section>
    if not draft.plan.roads.is_empty() {
      <section class="centre-lines">
        <h3>"Roads’ centre lines"</h3><RoadTable draft={draft}/>
      </section>
    }
    for index, plot in draft.plots() key index {
      road = draft.road_of(plot.frontage.stretch)
      <SettingOut
        title="Plot {index + 1}"
        outline={beacons.plots[index]}
        road={road_beside(plot.parcel.land, draft.pavings_of(road))}
      />
    }
    if not beacons.water_point.rings.is_empty() {
      <SettingOut
        title="Water point"
        outline={beacons.water_point}
        road={road_beside(draft.layout.ground.land_of(:water_point), draft.layout.pavings)}
      />
    }
  </section>
}

// A sketch beside its sides.
view SettingOut(title: Str, outline: Outline, road: Paving?) {
  <section class="setting-out">
    <h3>
      {title} if road is none { <small>" has no road near it"</small> }
    </h3>
    <Sketch title={title} outline={outline} road={road}/>
    <div class="rings">
      for index, ring in outline.rings key index {
        if ring.is_left_out {
          <h4>"Left out"</h4>
        } else if index > 0 {
          <h4>"Another piece"</h4>
        }
        <SideTable title={title} ring={ring}/>
      }
    </div>
  </section>
}

data SideRow { from: Text, to: Text, length: Text, bearing: Text }
SideRow is fields.Fields

view SideTable(title: Str, ring: Ring) {
  live columns = [
    column("from", "From", sortable: false),
    column("to", "To", sortable: false),
    column("length", "Length", sortable: false, numeric: true),
    column("bearing", "Bearing", sortable: false, numeric: true),
  ]
  live rows = ring.sides().map(side => SideRow {
    from: side.from.name,
    to: side.to.name,
    length: side.from.mark.length_to(side.to.mark),
    bearing: side.from.mark.bearing_to(side.to.mark),
  })

  live table = data_table.table(@rows, row => "{row.from} {row.to}", @columns, is_paged: false)

  <WholeTable table={@table} label="Sides of {title}"/>
}

view BeaconTable(beacons: Beacons, datum: Datum) {
  live columns = [column("name", "Beacon", sortable: false)]
    + position_columns(datum)
    + [column("plots", "Plots", sortable: false)]
  live table =
    data_table.table(beacon_rows(beacons, datum), row => row.name, @columns, is_paged: false)

  <WholeTable table={@table} label="Beacons"/>
}

data RoadEnd { name: Text, first: Text, second: Text, width: Text }
RoadEnd is fields.Fields

fn road_ends(draft: Draft) -> List<RoadEnd> {
  var rows = List<RoadEnd>()
  for index, road in draft.plan.roads {
    for (end, spot, width) in [
      ("start", road.from, width_cell(draft, index)),
      ("end", road.to, ""),
    ] {
      (first, second) = draft.plan.datum.position(spot)
      rows.push(RoadEnd { name: "{road_name(index)} {end}", first, second, width })
    }
  }

  rows
}

// A width is plain only for a road that has it in the field.
fn width_cell(draft: Draft, road: Size) -> Text {
  width = "{draft.plan.roads[road].width} m"
  match width_of(draft, road) {
    :full => width
    :narrow(least) => "{width}, with {least} m in the field at its narrowest"
    :outside => "{width}, outside the field"
  }
}

view RoadTable(draft: Draft) {
  live columns = [column("name", "Road", sortable: false)]
    + position_columns(draft.plan.datum)
    + [column("width", "Width", sortable: false)]
  live table = data_table.table(road_ends(draft), row => row.name, @columns, is_paged: false)

  <WholeTable table={@table} label="Roads"/>
}
