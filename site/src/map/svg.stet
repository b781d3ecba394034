// Shapes as SVG text. Its units are metres, and since its y runs down the page, north is negated.
import ../geometry/point { Point }
import ../geometry/region { Region }
import ../geometry/segment { Segment }

fn pair(spot: Point) -> Text { "{spot.x.round_to(2)},{(0.0 - spot.y).round_to(2)}" }

pub fn line_path(points: [Point]) -> Text {
  if points.is_empty() { "" } else { "M{points.map(pair).join(" ")}" }
}

pub fn ring_path(corners: [Point]) -> Text { "{line_path(corners)}Z" }

// A region's parts are filled as one path, which hides the seams between them.
pub fn fill_path(land: Region) -> Text { land.parts.map(part => ring_path(part.corners)).join("") }

pub fn sides_path(sides: [Segment]) -> Text {
  sides.map(side => line_path([side.from, side.to])).join("")
}

// A transform for a mark that's drawn in screen pixels, where `pixel` is a pixel's size in metres.
pub fn mark_at(spot: Point, pixel: F64, degrees: F64 = 0.0) -> Text {
  "translate({pair(spot)}) scale({pixel}) rotate({degrees.round_to(1)})"
}

// The turn that points a mark in a direction.
pub fn bearing(direction: Point) -> F64 { (-direction.y).atan2(direction.x).to_degrees() }

// The turn that lays text along a line, and never upside down.
pub fn reading_angle(line: Segment) -> F64 {
  bearing(if line.to.x < line.from.x { -line.direction() } else { line.direction() })
}
