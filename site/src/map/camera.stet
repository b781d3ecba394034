// Which part of the ground is in the map's frame.
import extra/gestures { Motion }
import ../geometry/point { Bounds, Point, point }

// `size` is the frame's, in pixels, and `pixel` is the size of one of them in metres.
pub data Camera { middle: Point, pixel: F64, size: Point }

// Shows all of a field, with `margin` pixels round it for the labels.
pub fn Camera.fitting(corners: [Point], size: Point, margin: Point) -> Camera {
  bounds = Bounds.around(corners)
  room = point(max(size.x - 2.0 * margin.x, 50.0), max(size.y - 2.0 * margin.y, 50.0))
  pixel = max(bounds.size().x / room.x, bounds.size().y / room.y)
  Camera { middle: bounds.middle(), pixel, size }
}

// The ground at a position that's measured from the frame's top left corner.
pub fn Camera.spot_at(self, x: F64, y: F64) -> Point {
  @middle + point(x - @size.x / 2.0, @size.y / 2.0 - y) * @pixel
}

// Pans and zooms, so that the ground that was under a gesture stays under it.
pub fn Camera.follow(edit self, motion: Motion) {
  held = @spot_at(motion.x - motion.dx, motion.y - motion.dy)
  @pixel = (@pixel / max(motion.scale, 0.01)).clamp(0.01, 50.0)
  @middle += held - @spot_at(motion.x, motion.y)
}

pub fn Camera.view_box(self) -> Text {
  corner = @spot_at(0, 0)
  "{corner.x} {0.0 - corner.y} {@size.x * @pixel} {@size.y * @pixel}"
}

// A round number of metres that's up to 120 pixels long.
pub fn Camera.scale_bar_metres(self) -> Int {
  [5000, 2000, 1000, 500, 200, 100, 50, 20, 10, 5, 2].first_where(
    metres => F64(metres) <= 120.0 * @pixel
  ) else 1
}
