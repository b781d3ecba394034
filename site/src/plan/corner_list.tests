import ../helpers { points }

fn problem_with(text: Str, notation: Notation = :east_north) -> Text {
  _ = read_corners(text, notation) catch unreadable { return unreadable.reason }
  ""
}

expect read_corners("0, 0\n\n 80;0\n-20\t50\n0,0\n", :east_north).corners
  == points([(20, 0), (100, 0), (0, 50)])

expect read_corners(
  "A 9837410 272100\nB 9837410 272180.5\nC4, 9837460, 272100",
  :north_east,
).corners == points([(0, 0), (80.5, 0), (0, 50)])

// At the equator, a degree is 111.32 km from west to east, and 110.574 km from south to north.
expect read_corners("0, 37\n0, 37.001\n−0.001°, 37°", :gps).corners
  == points([(0, 110.57), (111.32, 110.57), (0, 0)])

test "each notation's example can be read" (notation: Notation) {
  expect problem_with(notation.example, notation) == ""
}

expect problem_with("0 0\n\n1,200, 30\n5 5").starts_with("Line 3 should have two numbers")
expect problem_with("0 0\nnan 4\n5 5").starts_with("Line 2 should have two numbers")
expect problem_with("0 0\n100 0\n0 50", :gps) == "Line 2 isn't a latitude and a longitude."

expect problem_with("0 0\n90 0\n0 50\n90 50")
  == "The field's sides can't cross or touch each other."

expect problem_with("") == "A field needs at least three corners."

test "no list makes the reader panic" (pairs: List<(F64, F64)>, notation: Notation) {
  _ = problem_with(pairs.map(((a, b)) => "{a} {b}").join("\n"), notation)
}

// The first line is given, and the field's other three corners follow.
fn southern_list(first_line: Str) -> Text {
  "{first_line}\nS 1.47000 36.95135\nS 1.46950 36.95135\nS 1.46910 36.95000"
}

test "S is south, just as a minus sign is" {
  first_line = each(
    "S 1.47000 36.95000",
    "1.47000° S, 36.95000° E",
    "south 1.47000 east 36.95000",
    "E -1.47000 36.95000",
  )

  list = read_corners(southern_list(first_line), :gps)
  expect list == read_corners(southern_list("-1.47000 36.95000").replace("S ", "-"), :gps)
  expect list.corners == points([(0, 0), (150.23, 0), (150.23, 55.29), (0, 99.52)])
}

expect problem_with(southern_list("N -1.47000 36.95000"), :gps).starts_with("Line 1 ")
