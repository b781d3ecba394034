import ../testing/shapes { points }

fn problem_with(text: Str, notation: Notation = :east_north) -> Text {
  _ = read_corners(text, notation) catch unreadable { return unreadable.reason }
  ""
}

expect read_corners("0, 0\n\n 80;0\n-20\t50\n0,0\n", :east_north).corners
  == points([(20, 0), (100, 0), (0, 50)])

expect read_corners(
  "A 9837410 272100\nB 9837410 272180.5\nC4, 9837460, 272100",
  :north_east,
).corners == points([(0, 0), (80.5, 0), (0, 50)])

// At the equator, a degree is 111.32 km from west to east, and 110.574 km from south to north.
expect read_corners("0, 37\n0, 37.001\n−0.001°, 37°", :gps).corners
  == points([(0, 110.57), (111.32, 110.57), (0, 0)])

test "each notation's example can be read" (notation: Notation) {
  expect problem_with(notation.example, notation) == ""
}

expect problem_with("0 0\n\n1,200, 30\n5 5").starts_with("Line 3 should have two numbers")
expect problem_with("0 0\nnan 4\n5 5").starts_with("Line 2 should have two numbers")
expect problem_with("0 0\n100 0\n0 50", :gps) == "Line 2 isn't a latitude and a longitude."

expect problem_with("0 0\n90 0\n0 50\n90 50")
  == "The field's sides can't cross or touch each other."

expect problem_with("") == "A field needs at least three corners."

test "no list makes the reader panic" (pairs: List<(F64, F64)>, notation: Notation) {
  _ = problem_with(pairs.map(((a, b)) => "{a} {b}").join("\n"), notation)
}

// The first line is given, and the field's other three corners follow.
fn southern_list(first_line: Str) -> Text {
  "{first_line}\nS 1.47000 36.95135\nS 1.46950 36.95135\nS 1.46910 36.95000"
}

test "S is south, just as a minus sign is" {
  first_line = each(
    "S 1.47000 36.95000",
    "1.47000° S, 36.95000° E",
    "south 1.47000 east 36.95000",
    "E -1.47000 36.95000",
  )

  list = read_corners(southern_list(first_line), :gps)
  expect list == read_corners(southern_list("-1.47000 36.95000").replace("S ", "-"), :gps)
  expect list.corners == points([(0, 0), (150.23, 0), (150.23, 55.29), (0, 99.52)])
}

expect problem_with(southern_list("N -1.47000 36.95000"), :gps).starts_with("Line 1 ")

type Placing = sign | before | after | joined_before | joined_after
data Style { placing: Placing, is_spelled_out: Bool, is_upper_case: Bool, has_degree_mark: Bool }

// `ways` are the directions of a positive number and a negative one.
fn written(degrees: F64, ways: (Str, Str), style: Style, sign: Str = "") -> Text {
  word = if degrees < 0.0 { ways.1 } else { ways.0 }
  short = if style.is_spelled_out { word } else { word[..1] }
  way = if style.is_upper_case { short.upper_ascii() } else { short.lower_ascii() }
  number = "{sign}{degrees.abs()}{if style.has_degree_mark { "°" } else { "" }}"
  match style.placing {
    :sign => if degrees < 0.0 { "-{number}" } else { number }
    :before => "{way} {number}"
    :after => "{number} {way}"
    :joined_before => "{way}{number}"
    :joined_after => "{number}{way}"
  }
}

const north_south = ("north", "south")
const east_west = ("east", "west")
const names: List<Text> = ["", "A", "C4", "E", "W", "West", "NE", "SW", "S1", "N-2", "1S", "Spring"]

// A small triangle anywhere, which may be across the equator or the prime meridian.
fn triangle(north: i8, east: i8) -> List<Pair> {
  (latitude, longitude) = (F64(north) / 2.0 - 0.0005, F64(east) * 1.4 - 0.0005)
  [(latitude, longitude), (latitude, longitude + 0.001), (latitude + 0.001, longitude)]
}

test "a GPS corner is in the same place, however its directions are written" (
  north: i8,
  east: i8,
  styles: [(Style, Style, u8); 3],
) {
  var plain = "", styled = ""
  for i, pair in triangle(north, east) {
    (first, second, name) = styles[i]
    (latitude, longitude) =
      (written(pair.0, north_south, first), written(pair.1, east_west, second))
    plain.add("{pair.0} {pair.1}\n")
    styled.add("{names[Int(name) % names.size]} {latitude}, {longitude}\n")
  }

  expect read_corners(styled, :gps) == read_corners(plain, :gps)
}

test "a direction and a minus sign together are refused, on whichever number they are" (
  degrees: i8,
  style: Style,
  name: u8,
) {
  if style.placing == :sign { return }
  (minus, size) = (each("-", "−"), F64(degrees) / 2.0)
  numbers = each(
    "{written(size, north_south, style, sign: minus)} 36.95",
    "-1.47 {written(size, east_west, style, sign: minus)}",
  )

  expect problem_with("-1.47 36.95\n\n{names[Int(name) % names.size]} {numbers}", :gps)
    .starts_with("Line 3 has a number with both a direction and a minus sign")
}

test "a direction is never passed over" {
  line =
    each("N 1.47 S 36.95", "1.47 W 36.95 E", "36.95 E 1.47 S", "1.47 36.95 S", "1.47S 36.95E 50")
  expect problem_with(southern_list(line), :gps).starts_with("Line 1 ")
}

test "the latitude is always first, so an E before it is a name" {
  expect read_corners("E 36.95 S 1.47\nE 36.95 S 1.471\nE 36.951 S 1.47", :gps)
    == read_corners("-36.95 1.47\n-36.95 1.471\n-36.951 1.47", :gps)
}

test "in metres, a compass point is only ever a corner's name" {
  notation = each(Notation.east_north, Notation.north_east)
  expect read_corners("S 10 0\nN -80 0\nsouth 0 50", notation)
    == read_corners("10 0\n-80 0\n0 50", notation)
  expect problem_with("10 N 0 E\n-80 0\n0 50", notation)
    .starts_with("Line 1 should have two numbers")
}
