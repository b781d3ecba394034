import math { pi }
import random
import ./corner_list { read_corners }

fn printed(text: Str, notation: Notation) -> List<Text> {
  list = read_corners(text, notation)
  list.corners.map(corner => {
    (first, second) = list.datum.position(corner)
    "{first} {second}"
  })
}

expect Datum {}.position(point(1234.5, -0.004)) == ("1234.50", "0.00")

expect printed("0, 0\n180, 10\n-15.07, 95", :east_north)
  == ["0.00 0.00", "180.00 10.00", "-15.07 95.00"]

expect printed("9837410.2 272105.6\n9837420.9 272288.1\n9837351 272240.4", :north_east)
  == ["9837410.20 272105.60", "9837420.90 272288.10", "9837351.00 272240.40"]

expect printed("0, 0\n0, 0.001\n-0.001, -0.0002", :gps)
  == ["0.0000000 0.0000000", "0.0000000 0.0010000", "-0.0010000 -0.0002000"]

// The fields are up to 4.8 km across, at any latitude up to 80°, and have many decimals.
test "a corner is printed within 2 cm of where it was entered" (seed: u32, notation: Notation) {
  var rng = random.new(seed)
  (first, second) = (rng.float() * 2.0 - 1.0, rng.float() * 2.0 - 1.0)
  middle = if notation == :gps {
    (first * 80.0, second * 179.0)
  } else {
    (first * 1e7, second * 1e6)
  }

  metres = if notation == :gps {
    (111_700.0, 111_700.0 * middle.0.to_radians().cos())
  } else {
    (1.0, 1.0)
  }

  radius = 30.0 + rng.float() * 2370.0
  pairs = List.filled_by(7, i => {
    angle = (F64(i) + rng.float() * 0.8) * 2.0 * pi / 7.0
    (middle.0 + radius * angle.cos() / metres.0, middle.1 + radius * angle.sin() / metres.1)
  })

  for i, line in printed(pairs.map(((a, b)) => "{a} {b}").join("\n"), notation) {
    numbers = line.words().list().filter_map(word => word.to_float())
    miss = point((numbers[0] - pairs[i].0) * metres.0, (numbers[1] - pairs[i].1) * metres.1)
    expect miss.length() <= 0.02
  }
}
