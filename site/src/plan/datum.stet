// How the map's metres relate to the coordinates that the field's corners were entered in.
import json { Json }
import ../geometry/point { Point, point }

pub table Notation | label: Str                          | headings: (Str, Str)              | decimals: Size | example: Str {
  east_north       | "Metres east, then north"           | ("East (m)", "North (m)")         | 2              | "0, 0\n180, 10\n205, 120\n90, 150\n-15, 95"
  north_east       | "Northing, then easting, in metres" | ("Northing (m)", "Easting (m)")   | 2              | "A 9837410.2 272105.6\nB 9837420.9 272288.1\nC 9837551.0 272240.4"
  gps              | "GPS latitude, then longitude"      | ("Latitude (°)", "Longitude (°)") | 7              | "-1.47012, 36.95210\n-1.47003, 36.95372\n-1.46890, 36.95331"
}

pub Notation is Json

// Two coordinates, in their notation's order and units.
pub type Pair = (F64, F64)

// The defaults give the map's own metres.
pub data Datum is Json {
  notation: Notation = :east_north,
  origin: Pair = (0, 0),  // The coordinates of the map's origin.
  latitude: F64 = 0,      // Where a degree's length is taken, if the coordinates are in degrees.
}

// The datum whose origin is at some coordinates.
pub fn Datum.at(origin: Pair, notation: Notation) -> Datum {
  Datum { notation, origin, latitude: if notation == :gps { origin.0 } else { 0 } }
}

pub fn Datum.on_map(self, pair: Pair) -> Point {
  (first, second) = (pair.0 - @origin.0, pair.1 - @origin.1)
  match @notation {
    :east_north => point(first, second)
    :north_east => point(second, first)
    :gps => point(second * @degree().x, first * @degree().y)
  }
}

fn Datum.coordinates(self, spot: Point) -> Pair {
  (first, second) = match @notation {
    :east_north => (spot.x, spot.y)
    :north_east => (spot.y, spot.x)
    :gps => (spot.y / @degree().y, spot.x / @degree().x)
  }

  (@origin.0 + first, @origin.1 + second)
}

// These are the lengths of a degree on the WGS 84 ellipsoid, and a field is as good as flat.
fn Datum.degree(self) -> Point {
  angle = @latitude.to_radians()
  point(
    111_412.84 * angle.cos() - 93.5 * (3.0 * angle).cos(),
    111_132.92 - 559.82 * (2.0 * angle).cos() + 1.175 * (4.0 * angle).cos(),
  )
}

// An origin in metres is kept to the centimetre, so that printed positions are as far apart as
// their places on the map.
pub fn Datum.moved_to(self, spot: Point) -> Datum {
  (first, second) = @coordinates(spot)
  if @notation == :gps { return Datum { ..self, origin: (first, second) } }
  Datum { ..self, origin: (first.round_to(2), second.round_to(2)) }
}

// A spot's coordinates as they're printed.
pub fn Datum.position(self, spot: Point) -> (Text, Text) {
  (first, second) = @coordinates(spot.to_centimetre())
  (fixed(first, @notation.decimals), fixed(second, @notation.decimals))
}

// Adding 0 takes the sign off a negative number that rounds to nothing.
fn fixed(number: F64, decimals: Size) -> Text {
  (number.round_to(decimals) + 0.0).to_fixed(decimals)
}
