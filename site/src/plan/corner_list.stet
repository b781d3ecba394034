// Reading a field's corners from a list that's typed or pasted, with one corner to a line.
import ../geometry/point { Bounds, Point, point }
import ./field { Corners, flaw_in }

pub table Notation | label: Str                          | example: Str {
  east_north       | "Metres east, then north"           | "0, 0\n180, 10\n205, 120\n90, 150\n-15, 95"
  north_east       | "Northing, then easting, in metres" | "A 9837410.2 272105.6\nB 9837420.9 272288.1\nC 9837551.0 272240.4"
  gps              | "GPS latitude, then longitude"      | "-1.47012, 36.95210\n-1.47003, 36.95372\n-1.46890, 36.95331"
}

pub data Unreadable { reason: Text }

// The corners come back in metres from the field's own west and south edges.
pub fn read_corners(text: Str, notation: Notation) -> Corners {
  var pairs = List<(F64, F64)>()
  for index, line in text.lines() {
    if line.is_blank() { continue }
    pair = read_pair(line) else fail Unreadable {
      reason: "Line {index + 1} should have two numbers, with no commas inside them.",
    }

    if notation == :gps and (pair.0.abs() > 90.0 or pair.1.abs() > 180.0) {
      fail Unreadable { reason: "Line {index + 1} isn't a latitude and a longitude." }
    }

    pairs.push(pair)
  }

  // Many lists end by repeating the first corner.
  if pairs.size > 1 and pairs.first() == pairs.last() { _ = pairs.pop() }
  corners = from_south_west(pairs.map(pair => in_metres(pair, pairs[0], notation)))
  if flaw_in(corners) is some(flaw) { fail Unreadable { reason: flaw.message } }
  corners
}

// A line may begin with the corner's name, such as "A" or "C4".
fn read_pair(line: Str) -> (F64, F64)? {
  spaced = line.replace(",", " ").replace(";", " ").replace("°", " ").replace("−", "-")
  words = spaced.words().list()
  numbers = if words.size == 3 and words[0].to_float() is none { words[1..] } else { words[..] }
  [first, second] = numbers else return none
  pair = (try first.to_float(), try second.to_float())
  if pair.0.is_finite() and pair.1.is_finite() { pair } else { none }
}

fn in_metres(pair: (F64, F64), origin: (F64, F64), notation: Notation) -> Point {
  (first, second) = (pair.0 - origin.0, pair.1 - origin.1)
  match notation {
    :east_north => point(first, second)
    :north_east => point(second, first)
    :gps => {
      // These are the lengths of a degree on the WGS 84 ellipsoid, and a field is as good as flat.
      latitude = origin.0.to_radians()
      east = 111_412.84 * latitude.cos() - 93.5 * (3.0 * latitude).cos()
      north = 111_132.92 - 559.82 * (2.0 * latitude).cos() + 1.175 * (4.0 * latitude).cos()
      point(second * east, first * north)
    }
  }
}

fn from_south_west(points: [Point]) -> List<Point> {
  if points.is_empty() { return [] }
  origin = Bounds.around(points).low
  points.map(spot => (spot - origin).to_centimetre())
}
