// The draft as it's printed, for the members and the surveyor.
import locale
import extra/data_table { column }
import ../geometry/point { point }
import ../layout/advice { width_words }
import ../layout/draft { Draft }
import ../layout/schedule { schedule }
import ../map/camera { Camera }
import ../map/drawing { Compass, Drawing }
import ../plan/plan { Plan }
import ../plan/road_rules { drive_width }
import ./corner_rows { corner_rows }
import ./cost_settings { CostSums }
import ./figures { rounding, shillings }
import ./summary { Headline, LandUse, Warnings }
import ./whole_table { WholeTable, position_columns }

// Its children are any further sheets.
pub view Sheet(draft: Draft, children: view()) {
  var today = locale.local_date(Clock.now())

  // The page may be left open for days, and the browser's own Print can come at any time.
  task keep_date {
    loop {
      await sleep(1m)
      @today = locale.local_date(Clock.now())
    }
  }

  camera = Camera.fitting(draft.plan.corners, point(760, 580), point(44, 76))

  <article class="sheet light" aria-label="Draft">
    <header>
      <h2>
        "Proposed subdivision"
        if not draft.plan.name.is_empty() { <small>{draft.plan.name}</small> }
      </h2>
      <p class="stamp">
        "Draft" if @today is some(day) { <small>"{day}"</small> }
      </p>
    </header>
    <svg class="picture" viewBox={camera.view_box()} role="img" aria-label="Numbered plan">
      <Drawing draft={draft} pixel={camera.pixel}/>
      <Compass camera={camera}/>
    </svg>
    <div class="halves">
      <section><Headline draft={draft}/><LandUse account={draft.account}/></section>
      <section><h3>"Costs, in shillings"</h3><CostSums draft={draft}/></section>
    </div>
    <Warnings draft={draft}/>
    <p class="caution">
      "This is not a survey, and it gives nobody a title. A licensed surveyor has to measure the "
      "land and place the beacons, and the subdivision needs official approval."
    </p>
    <section class="plots"><h3>"Plots"</h3><PlotTable draft={draft}/></section>
    <div class="halves">
      <section class="corners"><h3>"Corners"</h3><CornerTable plan={draft.plan}/></section>
      <section><h3>"What was assumed"</h3><Assumptions draft={draft}/></section>
    </div>
    children()
  </article>
}

// The last column is left empty, to write in each member's name after the ballot.
view PlotTable(draft: Draft) {
  live columns = [
    column("number", "Plot", sortable: false),
    column("area", "Area (m²)", sortable: false, numeric: true),
    column("frontage", "Frontage (m)", sortable: false, numeric: true),
    column("road", "On", sortable: false),
    column("share", "Share (KSh)", sortable: false, numeric: true),
    column("member", "Member", sortable: false, width: 220, has_data: false),
  ]
  live table = data_table.table(schedule(draft), row => "{row.number}", @columns, is_paged: false)

  if draft.plots().is_empty() {
    <p>"No plot counts yet."</p>
  } else {
    <WholeTable table={@table} label="Plots">
      view cell(row, field) {
        match field {
          "share" => "{row.share.with_commas()}"
          "member" => ""
          else => "{@table.cell_text(row, field)}"
        }
      }
    </WholeTable>
    <p class="shares-total">"The shares add up to {shillings(draft.bill.shares.sum())}."</p>
  }
}

view CornerTable(plan: Plan) {
  live columns = [column("name", "Corner", sortable: false)]
    + position_columns(plan.datum)
    + [column("next_side", "To next", sortable: false, numeric: true)]
  live table = data_table.table(corner_rows(plan), row => row.name, @columns, is_paged: false)

  <WholeTable table={@table} label="Corners"/>
}

view Assumptions(draft: Draft) {
  (plan, standards) = (draft.plan, draft.plan.standards)

  <ul class="assumptions">
    <li>
      "A plot needs {standards.min_frontage} m of frontage on a road that's connected to the entrance."
    </li>
    <li>
      "It needs room for a house of {standards.house_width} m by {standards.house_depth} m, "
      "{standards.setback} m clear of its boundaries, with a {drive_width} m drive to the road."
    </li>
    if not plan.stream.is_empty() {
      <li>"{plan.bank_width} m is kept on each side of the stream’s centre line."</li>
    }
    for road in 0..plan.roads.size {
      <li>{width_words(draft, road)}</li>
    }
    if plan.share_step != 1 { <li>{rounding(draft.bill)}</li> }
  </ul>
}
