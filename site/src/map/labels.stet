// Placing words on a picture so that none covers another. `pixel` is a pixel's size in metres.
import math { pi }
import ../geometry/band { band }
import ../geometry/point { Bounds, Point, point }
import ../geometry/polygon { Polygon }
import ../geometry/segment { Segment, segment }

// These are in pixels. A letter's width is that of a bold digit in the widest of the usual fonts.
const letter_width = 8.4
const line_height = 15.0
const clearance = 4.0
const step = 10.0
const most_steps = 40

// Twelfths of a turn, from the direction that a label would rather lie in.
const turns: List<F64> = [0, 1, -1, 2, -2, 3, -3, 4, -4, 5, -5, 6]

// Words about a spot, which are best put in the direction `toward`, and are written along
// `heading`.
pub data Label { text: Text, spot: Point, toward: Point, heading: Point = point(1, 0) }

// A label that had to be moved has a line to its spot.
pub data Placed { label: Label, box: Polygon, leader: Segment? }

pub fn box_for(text: Str, middle: Point, pixel: F64, heading: Point = point(1, 0)) -> Polygon {
  width = (letter_width * F64(text.char_count()) + 4.0) * pixel
  Polygon.rectangle(middle, heading, width, line_height * pixel)
}

// The room that some lines take up.
pub fn strokes(lines: [Segment], pixel: F64) -> List<Polygon> {
  lines.map(line => band(line, clearance * pixel))
}

// Each label keeps clear of what's taken and of those before it, and stays inside any frame.
pub fn place(
  labels: [Label],
  take taken: List<Polygon>,
  pixel: F64,
  frame: Bounds? = none,
) -> List<Placed> {
  var placed = List<Placed>()
  for label in labels {
    found = find_room(label, taken, pixel, frame)
    taken.push(found.box)
    placed.push(found)
  }

  placed
}

fn find_room(label: Label, taken: [Polygon], pixel: F64, frame: Bounds?) -> Placed {
  for steps in 0..most_steps {
    for turn in turns {
      tried = moved(label, steps, turn, pixel)
      if is_free(tried.box, taken, frame) { return tried }
    }
  }

  // A label that's hard to read is better than none.
  moved(label, 0, 0, pixel)
}

fn moved(label: Label, steps: Int, turn: F64, pixel: F64) -> Placed {
  angle = turn * pi / 6.0
  way = label.toward * angle.cos() + label.toward.turned_left() * angle.sin()
  centred = box_for(label.text, label.spot, pixel, label.heading)
  overhang = centred.corners.map(corner => way.dot(corner - label.spot)).max()
    else panic("a box has corners")
  middle = label.spot + way * (overhang + (clearance + step * F64(steps)) * pixel)
  Placed {
    label,
    box: box_for(label.text, middle, pixel, label.heading),
    leader: if steps == 0 and turn == 0.0 { none } else { segment(label.spot, middle) },
  }
}

fn is_free(box: Polygon, taken: [Polygon], frame: Bounds?) -> Bool {
  if frame is some(edges) and not box.corners.all(it => edges.is_within(0, Bounds.around([it]))) {
    return false
  }

  not taken.any(
    other => other.bounds.is_within(0, box.bounds) and other.within(box.fences()) is not none
  )
}
