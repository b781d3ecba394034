// What the field's land is used for, in whole square metres that add up to the field.
import ./ground { Ground, Owner, Piece, area_held, square_metre, total_area }

pub table Use | label: Str {
  plots       | "Plots"
  roads       | "Roads"
  stream_bank | "Stream bank"
  water_point | "Water point"
  rejects     | "Failed plots"
  leftover    | "Left over"
}

// `counted` has the ids of the parcels that count as plots.
fn use_of(owner: Owner, counted: [Int]) -> Use? {
  match owner {
    :outside => none
    :leftover => :leftover
    :road => :roads
    :stream_bank => :stream_bank
    :water_point => :water_point
    :plot(id) => if counted.has(id) { :plots } else { :rejects }
  }
}

spec fn exact_area(pieces: [Piece], counted: [Int], use: Use) -> Int {
  pieces.sum(piece => if use_of(piece.owner, counted) == use { Int(piece.area) } else { 0 })
}

proof fn each_piece_has_one_use(pieces: [Piece], counted: [Int]) {
  claim Use.all.sum(use => exact_area(pieces, counted, use)) == total_area(pieces)

  if pieces.size > 0 { each_piece_has_one_use(pieces[..pieces.size - 1], counted) }
}

fn area_in_use(ground: Ground, counted: [Int], use: Use) -> Int {
  claim result == exact_area(ground.pieces, counted, use) and result >= 0

  ground.pieces.sum(piece => if use_of(piece.owner, counted) == use { Int(piece.area) } else { 0 })
}

// The land that the ground has under any of some ids.
spec fn area_under(ground: Ground, ids: [Int]) -> Int {
  ground.pieces.sum(piece => if piece.owner is :plot(id) and ids.has(id) {
    Int(piece.area)
  } else {
    0
  })
}

proof fn areas_add_up(ground: Ground, ids: [Int]) {
  require every id: Int { ids.count(each => each == id) <= 1 }
  claim ids.sum(id => area_held(ground, :plot(id))) == area_under(ground, ids)

  if ids.last() is some(last) {
    rest = ids[..ids.size - 1]
    areas_add_up(ground, rest)
    prove rest.count(each => each == last) == 0
  }
}

// If each parcel is on just one of two lists, each list's line has the sum of its parcels' areas.
pub proof fn parcels_make_their_lines(ground: Ground, counted: [Int], rejected: [Int]) {
  require every id: Int {
    counted.count(each => each == id) + rejected.count(each => each == id) <= 1
  }

  require every piece in ground.pieces {
    if piece.owner is :plot(id) { counted.has(id) or rejected.has(id) }
  }

  claim exact_area(ground.pieces, counted, :plots)
    == counted.sum(id => area_held(ground, :plot(id)))
  claim exact_area(ground.pieces, counted, :rejects)
    == rejected.sum(id => area_held(ground, :plot(id)))

  areas_add_up(ground, counted)
  areas_add_up(ground, rejected)  // The same goes for the rejects, none of which is counted.
  prove every id in rejected { not counted.has(id) } by {
    prove rejected.count(each => each == id) >= 1
  }
}

pub data Entry { key use: Use, area: Int }

pub type Account { pub readonly field_area: Int, pub readonly entries: List<Entry> }
  claim @entries.sum(entry => entry.area) == @field_area
  claim @entries.map(entry => entry.use) == Use.all

// The line for a use is within a square metre of an area, which is in square centimetres.
pub spec fn shows(account: Account, use: Use, area: Int) -> Bool {
  every entry in account.entries {
    if entry.use == use { (entry.area * square_metre - area).abs() < square_metre }
  }
}

pub fn Account.new(ground: Ground, counted: [Int]) -> Account {
  claim result.field_area == nearest_square_metre(ground.field_area)

  // No entry is fudged to make the sum come out.
  claim every entry in result.entries {
    (entry.area * square_metre - exact_area(ground.pieces, counted, entry.use)).abs() < square_metre
  }

  // No land is put on another use's line.
  claim shows(result, :roads, area_held(ground, :road))
  claim shows(result, :stream_bank, area_held(ground, :stream_bank))
  claim shows(result, :water_point, area_held(ground, :water_point))
  claim shows(result, :leftover, area_held(ground, :leftover))

  // It's the running total that's rounded, so that the roundings can't pile up.
  var entries = List<Entry>(), so_far = 0
  for use in Use.all {
    before = nearest_square_metre(so_far)
    so_far += area_in_use(ground, counted, use)
    entries.push(Entry { use, area: nearest_square_metre(so_far) - before })
  }

  proof each_piece_has_one_use(ground.pieces, counted)
  Account { field_area: nearest_square_metre(ground.field_area), entries }
}

pub fn nearest_square_metre(area: Int) -> Int { (area + square_metre / 2).floor_div(square_metre) }
