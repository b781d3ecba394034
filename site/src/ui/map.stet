// The map that the plan is drawn and dragged on.
import icons { Icon }
import page
import extra/gestures
import extra/zoomable/buttons
import ../editing/grips { handles }
import ../map/drawing { Compass, Drawing }
import ../map/svg { mark_at }
import ./highlight { Highlight }
import ./inspector { Inspector }
import ./planner
import ./pointing { Tool }

pub view Map() {
  task follow_size {
    await page.watch_rect("#map", found => if found is some(box) {
      pointing.resize(box.width, box.height)
    })
  }

  <section class="map" aria-label="Map">
    <div class="frame">
      <svg
        id="map"
        role="img"
        aria-label="Plan of the field"
        viewBox={pointing.camera.view_box()}
        class.drawing-new={pointing.tool != :move}
        class.over-grip={pointing.is_over_grip}
        on.pointerdown={pointing.press(event)}
        on.pointermove={pointing.move(event)}
        on.pointerup={pointing.lift(event)}
        on.pointercancel={pointing.cancel(event)}
        on.wheel.prevent={pointing.pan_and_zoom(gestures.wheel(event, always_zooms: true))}
      >
        <Drawing draft={planner.draft} pixel={pointing.camera.pixel}/>
        if planner.chosen is some(choice) {
          <Highlight draft={planner.draft} choice={choice} pixel={pointing.camera.pixel}/>
        }
        <Handles pixel={pointing.camera.pixel}/>
        <Compass camera={pointing.camera}/>
      </svg>
      <Tools/>
      <buttons.Buttons can_zoom_in={true} can_zoom_out={true} on.zoom={pointing.zoom(value)}/>
    </div>
    if planner.chosen is some(choice) and pointing.tool == :move and pointing.problem is none {
      <Inspector key={choice} draft={planner.draft} choice={choice}/>
    } else {
      <p class="hint" class.problem={pointing.problem is not none}>{hint()}</p>
    }
  </section>
}

fn hint() -> Text {
  if pointing.problem is some(reason) { return reason }
  if planner.is_example and pointing.tool == :move {
    return "This example is two plots short. Drag a road or its ends until everyone has one, or press New field to enter your own."
  }

  pointing.tool.hint
}

view Tools() {
  <div class="tools segmented" role="group" aria-label="Tools">
    for tool in Tool.all {
      <button aria-pressed={pointing.tool == tool} on.click={pointing.pick_tool(tool)}>
        match tool {
          :move => <Icon name={icons.move}/>
          :road => <Icon name={icons.route}/>
          :stream => <Icon name={icons.waves}/>
          :water => <Icon name={icons.droplet}/>
        }
        {tool.label}
      </button>
    }
  </div>
}

view Handles(pixel: F64) {
  for index, handle in handles(planner.plan, pixel) key index {
    is_new = handle.grip is :new_corner(_) | :new_stream_point(_)
    is_chosen = not is_new and planner.chosen == :part(handle.grip.part(planner.plan))
    <g
      class="handle"
      class.new={is_new}
      class.chosen={is_chosen}
      transform={mark_at(handle.spot, pixel)}
    >
      <circle r="5.5"/>
      if is_new { <path d="M-2.5 0H2.5M0-2.5V2.5"/> }
    </g>
  }
}
