// Reading a field's corners from a list that's typed or pasted, with one corner to a line.
import ../geometry/point { Bounds }
import ./datum { Datum, Notation, Pair }
import ./field { Corners, Flaw, flaw_in }

pub data CornerList { corners: Corners, datum: Datum }
pub data Unreadable { reason: Text }

// The corners come back in metres from the field's own west and south edges.
pub fn read_corners(text: Str, notation: Notation) -> CornerList {
  var pairs = List<Pair>()
  for index, line in text.lines() {
    if line.is_blank() { continue }
    pair = read_pair(line) else fail Unreadable {
      reason: "Line {index + 1} should have two numbers, with no commas inside them.",
    }

    if notation == :gps and (pair.0.abs() > 90.0 or pair.1.abs() > 180.0) {
      fail Unreadable { reason: "Line {index + 1} isn't a latitude and a longitude." }
    }

    pairs.push(pair)
  }

  // Many lists end by repeating the first corner.
  if pairs.size > 1 and pairs.first() == pairs.last() { _ = pairs.pop() }
  first = pairs.first() else fail Unreadable { reason: Flaw.too_few_corners.message }
  from_first = Datum.at(first, notation)
  spots = pairs.map(pair => from_first.on_map(pair))
  south_west = Bounds.around(spots).low
  corners = spots.map(spot => (spot - south_west).to_centimetre())
  if flaw_in(corners) is some(flaw) { fail Unreadable { reason: flaw.message } }
  CornerList { corners, datum: from_first.moved_to(south_west) }
}

// A line may begin with the corner's name, such as "A" or "C4".
fn read_pair(line: Str) -> Pair? {
  spaced = line.replace(",", " ").replace(";", " ").replace("°", " ").replace("−", "-")
  words = spaced.words().list()
  numbers = if words.size == 3 and words[0].to_float() is none { words[1..] } else { words[..] }
  [first, second] = numbers else return none
  pair = (try first.to_float(), try second.to_float())
  if pair.0.is_finite() and pair.1.is_finite() { pair } else { none }
}
