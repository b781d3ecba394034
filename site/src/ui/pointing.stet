// What the pointer does on the map.
import extra/gestures { Motion }
import widgets/toasts
import ../editing/grips { Grip, grip_at }
import ../geometry/point { Point, point }
import ../map/camera { Camera }
import ./planner

pub table Tool | label: Str    | grip: Grip?      | hint: Str {
  move         | "Move"        | none             | "Drag a road, a corner or the stream, and the plots follow. Pick a plot to see its way in."
  road         | "Road"        | :new_road        | "Drag to draw a road. Start or end it on another road, so that it has a way in."
  stream       | "Stream"      | :new_stream      | "Drag along the stream, and bend it afterwards. It replaces any that's there."
  water        | "Water point" | :new_water_point | "Click where the water point goes."
}

data Drag { grip: Grip, from: Point, version: Int, problem: Text? = none }

pub var tool = Tool.move
pub var is_over_grip = false
var pointers = gestures.Pointers.new()
var drag: Drag? = none
var frame_size = point(900, 600)

// Until someone pans or zooms, the map fits the whole field.
var own_camera: Camera? = none

// This leaves room round the field for its labels, the tools and the inspector.
live margin = point(min(60.0, @frame_size.x / 12.0), min(116.0, @frame_size.y / 6.5))

pub live camera = if @own_camera is some(own) {
  Camera { ..own, size: @frame_size }
} else {
  Camera.fitting(planner.settled.corners, @frame_size, @margin)
}

pub live is_fitted = @own_camera is none
pub live problem = @drag?.problem

pub fn pick_tool(tool: Tool) {
  abandon_drag()
  @tool = tool
}

pub fn resize(width: F64, height: F64) {
  if width > 0.0 and height > 0.0 { @frame_size = point(width, height) }
}

pub fn pan_and_zoom(motion: Motion) {
  var moved = @camera
  moved.follow(motion)
  @own_camera = moved
}

// A scale of 0 fits the whole field again.
pub fn zoom(scale: F64) {
  if scale == 0.0 {
    @own_camera = none
  } else {
    pan_and_zoom(Motion { x: @frame_size.x / 2.0, y: @frame_size.y / 2.0, scale })
  }
}

fn spot_of(event: PointerEvent) -> Point { @camera.spot_at(event.x, event.y) }

fn grip_under(event: PointerEvent) -> Grip? {
  grip_at(planner.settled, spot_of(event), @camera.pixel, if event.touch { 20 } else { 12 })
}

pub fn press(event: PointerEvent) {
  if event.button != 0 { return }
  @pointers.press(event)

  // A second finger turns a drag into a pinch.
  abandon_drag()
  if @pointers.count() > 1 { return }
  grip = @tool.grip else grip_under(event) else return
  @drag = Drag { grip, from: spot_of(event), version: planner.version }
}

pub fn move(event: PointerEvent) {
  if @pointers.count() == 0 { @is_over_grip = grip_under(event) is not none }
  motion = @pointers.move(event) else return
  if @drag is none { pan_and_zoom(motion) } else { drag_to(event) }
}

// Where a drag is refused, the map keeps the last plan that was allowed.
fn drag_to(event: PointerEvent) {
  held = copy @drag else return
  if held.version != planner.version { return }
  var plan = copy planner.settled
  grips.drag(
    edit plan,
    held.grip,
    held.from,
    spot_of(event),
    if event.alt { 0 } else { @camera.pixel },
  ) catch refusal {
    @drag = Drag { ..held, problem: refusal.reason }
    return
  }

  @drag = Drag { ..held, problem: none }
  planner.show_preview(plan)
  planner.choose(none)
}

pub fn lift(event: PointerEvent) {
  is_tap = @pointers.lift(event)
  if is_tap and @tool == :water { drag_to(event) }
  if @drag is some(held) and planner.is_previewing {
    plan = copy planner.plan
    if planner.commit(plan) { planner.choose(:part(held.grip.part(plan))) }
    @tool = :move
  } else if is_tap and @tool == :move {
    choose_under(event)
  } else if @problem is some(reason) {
    toasts.show(reason, kind: :warning)
  }

  @drag = none
}

fn choose_under(event: PointerEvent) {
  planner.choose(match grip_under(event) {
    some(:new_corner(_) | :new_stream_point(_)) | none =>
      planner.draft.parcel_at(spot_of(event)).map(id => :parcel(id))
    some(grip) => :part(grip.part(planner.settled))
  })
}

pub fn cancel(event: PointerEvent) {
  @pointers.cancel(event)
  abandon_drag()
}

fn abandon_drag() {
  @drag = none
  planner.show_preview(none)
}

// Gives up whatever is in hand, and ignores the rest of a press that's under way.
pub fn escape() {
  @pointers = gestures.Pointers.new()
  pick_tool(:move)
  planner.choose(none)
}
