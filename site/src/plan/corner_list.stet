// Reading a field's corners from a list that's typed or pasted, with one corner to a line.
import ../geometry/point { Bounds }
import ./datum { Datum, Notation, Pair }
import ./field { Corners, Flaw, flaw_in }

pub data CornerList { corners: Corners, datum: Datum }
pub data Unreadable { reason: Text }

// The corners come back in metres from the field's own west and south edges.
pub fn read_corners(text: Str, notation: Notation) -> CornerList {
  var pairs = List<Pair>()
  for index, line in text.lines() {
    if line.is_blank() { continue }
    (first, second) = read_line(line, notation) else fail Unreadable {
      reason: "Line {index + 1} should have two numbers, with no commas inside them.",
    }

    if first.signs > 1 or second.signs > 1 {
      fail Unreadable {
        reason: "Line {index + 1} has a number with both a direction and a minus sign, or with two directions.",
      }
    }

    pair = (first.value, second.value)
    if notation == :gps and (pair.0.abs() > 90.0 or pair.1.abs() > 180.0) {
      fail Unreadable { reason: "Line {index + 1} isn't a latitude and a longitude." }
    }

    pairs.push(pair)
  }

  // Many lists end by repeating the first corner.
  if pairs.size > 1 and pairs.first() == pairs.last() { _ = pairs.pop() }
  first_pair = pairs.first() else fail Unreadable { reason: Flaw.too_few_corners.message }
  from_first = Datum.at(first_pair, notation)
  spots = pairs.map(pair => from_first.on_map(pair))
  south_west = Bounds.around(spots).low
  corners = spots.map(spot => (spot - south_west).to_centimetre())
  if flaw_in(corners) is some(flaw) { fail Unreadable { reason: flaw.message } }
  CornerList { corners, datum: from_first.moved_to(south_west) }
}

// `signs` counts its directions and its minus sign, of which it may have only one.
data Coordinate { value: F64, signs: Int }

data Direction { word: Str, sign: F64 }

// Each word comes before its initial, which would otherwise be found in it.
const north_or_south = [
  Direction { word: "north", sign: 1 }, Direction { word: "n", sign: 1 },
  Direction { word: "south", sign: -1 }, Direction { word: "s", sign: -1 },
]

const east_or_west = [
  Direction { word: "east", sign: 1 }, Direction { word: "e", sign: 1 },
  Direction { word: "west", sign: -1 }, Direction { word: "w", sign: -1 },
]

// A line may begin with the corner's name, such as "A" or "C4", unless that's a direction.
fn read_line(line: Str, notation: Notation) -> (Coordinate, Coordinate)? {
  spaced = line.replace(",", " ").replace(";", " ").replace("°", " ").replace("−", "-")
  lowered = spaced.lower_ascii()
  words = lowered.words().list()
  if read_pair(words, notation) is some(pair) { return pair }
  if (try words.first()).to_float() is none { read_pair(words[1..], notation) } else { none }
}

fn read_pair(words: [Str], notation: Notation) -> (Coordinate, Coordinate)? {
  (first_ways, second_ways) = if notation == :gps {
    (north_or_south[..], east_or_west[..])
  } else {
    ([], [])
  }

  for at in 1..min(words.size, 4) {
    first = read_coordinate(words[..at].join(" "), first_ways) else continue
    second = read_coordinate(words[at..].join(" "), second_ways) else continue
    return (first, second)
  }

  none
}

// A direction may come before the number or after it, with or without a space.
fn read_coordinate(text: Str, directions: [Direction]) -> Coordinate? {
  before = directions.first_where(each => text.starts_with(each.word))
  rest = text[(before?.word.size else 0)..]
  after = directions.first_where(each => rest.ends_with(each.word))
  digits = rest[..rest.size - (after?.word.size else 0)].trim()
  number = try digits.to_float()
  if not number.is_finite() { return none }
  signs =
    [before is not none, after is not none, digits.starts_with("-")].count(is_given => is_given)
  Coordinate { value: number * (before?.sign else after?.sign else 1.0), signs }
}
