// Placing words on a picture so that none covers another. `pixel` is a pixel's size in metres.
import math { pi }
import ../geometry/band { band }
import ../geometry/point { Bounds, Point, point }
import ../geometry/polygon { Polygon, trimmed_line }
import ../geometry/segment { Segment, segment }

// These are in pixels. A letter's width is that of a bold digit in the widest of the usual fonts.
const letter_width = 8.4
const digit_width = 7.5  // This leaves out the space beside it.
const line_height = 15.0
const clearance = 4.0
const step = 10.0
const most_steps = 40

// A label that went further than this to spare a number would be hard to match with its spot.
const most_steps_to_spare = 8

// Twelfths of a turn, from the direction that a label would rather lie in.
const turns: List<F64> = [0, 1, -1, 2, -2, 3, -3, 4, -4, 5, -5, 6]

// Pixels to either side of the line that a length is written over.
const slides: List<F64> = [0, 1, -1, 2, -2, 3, -3, 4, -4, 6, -6, 8, -8, -11]

// Words about a spot, which are best put in the direction `toward`, and are written along
// `heading`. A length has the side that it measures, which it may be written over.
pub data Label {
  text: Text,
  spot: Point,
  toward: Point,
  heading: Point = point(1, 0),
  side: Segment? = none,
}

// `toward` is the side of the line that the words would rather be on.
pub fn Label.along(side: Segment, text: Str, toward: Point) -> Label {
  Label { text, spot: side.middle(), toward, heading: side.direction(), side }
}

// A label that had to be moved has a line to its spot.
pub data Placed { label: Label, box: Polygon, leader: Segment? }

// What labels keep off if there's room. One that's moved for that has to stay `within` some bounds.
pub data Spared { numbers: List<Polygon> = [], handles: List<Polygon> = [], within: Bounds? = none }

pub fn box_for(text: Str, middle: Point, pixel: F64, heading: Point = point(1, 0)) -> Polygon {
  width = (letter_width * F64(text.char_count()) + 4.0) * pixel
  Polygon.rectangle(middle, heading, width, line_height * pixel)
}

// The room for just a number's ink. A label's own box has margin enough for both.
pub fn number_box(number: Int, middle: Point, pixel: F64) -> Polygon {
  width = digit_width * F64("{number}".size) * pixel
  Polygon.rectangle(middle, point(1, 0), width, line_height * pixel)
}

// The room that some lines take up.
pub fn strokes(lines: [Segment], pixel: F64) -> List<Polygon> {
  lines.map(line => stroke(line, pixel))
}

fn stroke(line: Segment, pixel: F64) -> Polygon { band(line, clearance * pixel) }

// Each label keeps clear of what's taken and of those before it, and stays inside any frame. It
// keeps off what's `spared` too, if there's room nearby.
pub fn place(
  labels: [Label],
  take taken: List<Polygon>,
  pixel: F64,
  frame: Bounds? = none,
  spared: Spared = Spared {},
) -> List<Placed> {
  var placed = List<Placed>()
  for label in labels {
    found = find_room(label, taken, pixel, frame, spared)
    taken.push(found.box)
    placed.push(found)
  }

  placed
}

fn find_room(label: Label, taken: [Polygon], pixel: F64, frame: Bounds?, spared: Spared) -> Placed {
  if label.side is some(side) {
    others = taken.filter(other => other != stroke(side, pixel)) + spared.numbers + spared.handles
    if slid_clear(label, line_height / 2.0 + clearance, others, pixel, frame) is some(box) {
      return Placed { label, box, leader: none }
    }
  }

  var nearest: Placed? = none
  for steps in 0..most_steps {
    if steps >= most_steps_to_spare and nearest is not none { break }
    for turn in turns {
      tried = moved(label, steps, turn, pixel)
      if not is_free(tried.box, taken, frame) { continue }
      if nearest is not none and not is_free(tried.box, [], spared.within) { continue }
      if spares(tried, spared) { return tried }
      if nearest is none { nearest = tried }
    }
  }

  // A label that's hard to read is better than none.
  nearest else moved(label, 0, 0, pixel)
}

// Room for a length that's `offset` pixels beside its side, or else as nearly over it as there is.
pub fn slid_clear(
  label: Label,
  offset: F64,
  taken: [Polygon],
  pixel: F64,
  frame: Bounds? = none,
) -> Polygon? {
  ([offset] + slides)
    .map(
      out => box_for(label.text, label.spot + label.toward * (out * pixel), pixel, label.heading)
    )
    .first_where(box => is_free(box, taken, frame))
}

fn moved(label: Label, steps: Int, turn: F64, pixel: F64) -> Placed {
  angle = turn * pi / 6.0
  way = label.toward * angle.cos() + label.toward.turned_left() * angle.sin()
  centred = box_for(label.text, label.spot, pixel, label.heading)
  overhang = centred.corners.map(corner => way.dot(corner - label.spot)).max()
    else panic("a box has corners")
  middle = label.spot + way * (overhang + (clearance + step * F64(steps)) * pixel)
  Placed {
    label,
    box: box_for(label.text, middle, pixel, label.heading),
    leader: if steps == 0 and turn == 0.0 { none } else { segment(label.spot, middle) },
  }
}

// A line through a number would spoil it too.
fn spares(placed: Placed, spared: Spared) -> Bool {
  if not is_free(placed.box, spared.numbers, none)
      or not is_free(placed.box, spared.handles, none) {
    return false
  }

  line = placed.leader else return true
  bounds = Bounds.around([line.from, line.to])
  not spared.numbers.any(
    box => box.bounds.is_within(0, bounds) and trimmed_line(line, box.fences()) is not none
  )
}

fn is_free(box: Polygon, taken: [Polygon], frame: Bounds?) -> Bool {
  if frame is some(edges) and not box.corners.all(it => edges.is_within(0, Bounds.around([it]))) {
    return false
  }

  not taken.any(
    other => other.bounds.is_within(0, box.bounds) and other.within(box.fences()) is not none
  )
}
