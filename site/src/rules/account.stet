// What the field's land is used for, in whole square metres that add up to the field.
import ./ground { Ground, Owner, Piece, square_metre, total_area }

pub table Use | label: Str {
  plots       | "Plots"
  roads       | "Roads"
  stream_bank | "Stream bank"
  water_point | "Water point"
  rejects     | "Failed plots"
  leftover    | "Left over"
}

// `counted` has the ids of the parcels that count as plots.
fn use_of(owner: Owner, counted: [Int]) -> Use? {
  match owner {
    :outside => none
    :leftover => :leftover
    :road => :roads
    :stream_bank => :stream_bank
    :water_point => :water_point
    :plot(id) => if counted.has(id) { :plots } else { :rejects }
  }
}

spec fn exact_area(pieces: [Piece], counted: [Int], use: Use) -> Int {
  pieces.sum(piece => if use_of(piece.owner, counted) == use { Int(piece.area) } else { 0 })
}

proof fn each_piece_has_one_use(pieces: [Piece], counted: [Int]) {
  claim Use.all.sum(use => exact_area(pieces, counted, use)) == total_area(pieces)

  if pieces.size > 0 { each_piece_has_one_use(pieces[..pieces.size - 1], counted) }
}

fn area_in_use(ground: Ground, counted: [Int], use: Use) -> Int {
  claim result == exact_area(ground.pieces, counted, use) and result >= 0

  ground.pieces.sum(piece => if use_of(piece.owner, counted) == use { Int(piece.area) } else { 0 })
}

pub data Entry { key use: Use, area: Int }

pub type Account { pub readonly field_area: Int, pub readonly entries: List<Entry> }
  claim @entries.sum(entry => entry.area) == @field_area

pub fn Account.new(ground: Ground, counted: [Int]) -> Account {
  claim result.field_area == nearest_square_metre(ground.field_area)
  claim result.entries.map(entry => entry.use) == Use.all

  // No entry is fudged to make the sum come out.
  claim every entry in result.entries {
    (entry.area * square_metre - exact_area(ground.pieces, counted, entry.use)).abs() < square_metre
  }

  // It's the running total that's rounded, so that the roundings can't pile up.
  var entries = List<Entry>(), so_far = 0
  for use in Use.all {
    before = nearest_square_metre(so_far)
    so_far += area_in_use(ground, counted, use)
    entries.push(Entry { use, area: nearest_square_metre(so_far) - before })
  }

  proof each_piece_has_one_use(ground.pieces, counted)
  Account { field_area: nearest_square_metre(ground.field_area), entries }
}

pub fn nearest_square_metre(area: Int) -> Int { (area + square_metre / 2).floor_div(square_metre) }
