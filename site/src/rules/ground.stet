// Who has each spot of ground.
//
// The ground starts as one piece. All that can happen to a piece is that it's cut in two, or that
// it's given away, so however the plan is laid out, no land is lost and none is counted twice.
import ../geometry/point { Bounds, Point, point }
import ../geometry/polygon { HalfPlane, Polygon }
import ../geometry/region { Region }

pub type Owner = outside | leftover | road | stream_bank | water_point | plot(Int)

// Areas are kept in whole square centimetres, so that they add up exactly.
pub const square_metre = 10_000

// One cut in a piece's history, and which side of it the piece is from.
data Cut { fence: HalfPlane, kept_inside: Bool }

pub type Piece {
  pub readonly owner: Owner,
  pub readonly area: Size,
  pub readonly shape: Polygon,
  sheet: ProofOnly<Polygon>,  // The rectangle round the field, which every piece is cut from.
  cuts: ProofOnly<List<Cut>>,
}
  // The shape that's drawn is what those cuts leave of the sheet.
  claim identical(@shape, left_by(@sheet, @cuts))

spec fn left_by(sheet: Polygon, cuts: [Cut]) -> Polygon {
  cut = cuts.last() else return sheet
  before = left_by(sheet, cuts[..cuts.size - 1])
  before.trimmed(if cut.kept_inside { cut.fence } else { cut.fence.opposite() })
}

// A piece holds the spots that are on its side of every cut that made it.
spec fn holds(piece: Piece, spot: Point) -> Bool {
  every cut in piece.cuts { (cut.fence.excess(spot) <= 0.0) == cut.kept_inside }
}

spec fn times_held(pieces: [Piece], spot: Point) -> Int {
  pieces.count(piece => holds(piece, spot))
}

fn Piece.area_in_field(self) -> Int {
  if @owner == :outside { 0 } else { @area }
}

pub spec fn total_area(pieces: [Piece]) -> Int { pieces.sum(piece => piece.area_in_field()) }

pub type Ground { pub readonly pieces: List<Piece>, pub readonly field_area: Int }
  // There are no gaps and no overlaps.
  claim every spot: Point { times_held(@pieces, spot) == 1 }
  // What's in the field adds up to the field.
  claim total_area(@pieces) == @field_area

// A field in which all the land is still left over.
pub fn Ground.new(field: Region) -> Ground {
  claim every piece in result.pieces { piece.owner == :outside or piece.owner == :leftover }

  bounds = Bounds.around(field.corners())
  shape = Polygon.rectangle(bounds.middle(), point(1, 0), bounds.size().x, bounds.size().y)
  whole = Piece {
    owner: :outside,
    area: measure(shape),
    shape,
    sheet: proof_only(shape),
    cuts: proof_only([]),
  }

  var pieces: List<Piece> = [whole]
  for part in field.parts { transfer(edit pieces, part, :outside, :leftover) }
  field_area = pieces.sum(piece => piece.area_in_field())
  Ground { pieces, field_area }
}

// Gives an owner as much of some land as is still left over.
pub fn Ground.give(edit self, land: Region, owner: Owner) {
  proved require owner != :outside
  claim @field_area == old @field_area

  // Land that somebody already has is never cut or taken from them.
  claim keeps_all_but(:leftover, old @pieces, @pieces)
  claim passes_only_to(owner, :leftover, old @pieces, @pieces)

  for part in land.parts { transfer(edit @pieces, part, :leftover, owner) }
}

pub fn Ground.land_of(self, owner: Owner) -> Region {
  claim identical(
    result.parts,
    @pieces.filter(piece => piece.owner == owner).map(piece => piece.shape),
  )

  var land = Region {}
  for piece in @pieces {
    if piece.owner == owner { land.parts.push(piece.shape) }
  }

  land
}

pub spec fn area_held(ground: Ground, owner: Owner) -> Int {
  ground.pieces.sum(piece => if piece.owner == owner { Int(piece.area) } else { 0 })
}

pub fn Ground.area_of(self, owner: Owner) -> Int {
  claim result == area_held(self, owner)

  @pieces.sum(piece => if piece.owner == owner { Int(piece.area) } else { 0 })
}

pub spec fn keeps_all_but(owner: Owner, before: [Piece], after: [Piece]) -> Bool {
  before.size <= after.size
    and every i, piece in before { piece.owner == owner or identical(after[i], piece) }
}

// No third owner comes by a piece.
spec fn passes_only_to(to: Owner, from: Owner, before: [Piece], after: [Piece]) -> Bool {
  every i, piece in after {
    piece.owner == to or piece.owner == from or i < before.size and piece.owner == before[i].owner
  }
}

// Moves the land inside a shape from one owner to another.
fn transfer(edit pieces: List<Piece>, shape: Polygon, from: Owner, to: Owner) {
  claim every spot: Point { times_held(pieces, spot) == times_held(old pieces, spot) }
  claim if from != :outside and to != :outside { total_area(pieces) == total_area(old pieces) }
  claim keeps_all_but(from, old pieces, pieces)
  claim passes_only_to(to, from, old pieces, pieces)

  fences = shape.fences()
  for i in 0..pieces.size {
    if pieces[i].owner != from or not pieces[i].shape.bounds.is_within(0, shape.bounds) { continue }
    if pieces[i].shape.within(fences) is none { continue }
    for fence in fences {
      if pieces[i].shape.position(fence) != :across { continue }
      (inside, outside) = pieces[i].split(fence)
      pieces[i] = inside
      pieces.push(outside)
    }

    pieces[i].owner = to
  }
}

fn Piece.split(self, fence: HalfPlane) -> (Piece, Piece) {
  claim result.0.owner == @owner and result.1.owner == @owner
  claim result.0.area + result.1.area == @area
  claim every spot: Point {
    holds(result.0, spot) == (holds(self, spot) and fence.excess(spot) <= 0.0)
      and holds(result.1, spot) == (holds(self, spot) and not (fence.excess(spot) <= 0.0))
  }

  shape = @shape.trimmed(fence)
  inside = Piece {
    owner: @owner,
    area: min(measure(shape), @area),
    shape,
    sheet: @sheet,
    cuts: proof_only(@cuts + [Cut { fence, kept_inside: true }]),
  }

  outside = Piece {
    owner: @owner,
    area: @area - inside.area,
    shape: @shape.trimmed(fence.opposite()),
    sheet: @sheet,
    cuts: proof_only(@cuts + [Cut { fence, kept_inside: false }]),
  }

  (inside, outside)
}

fn measure(shape: Polygon) -> Size {
  (shape.area() * F64(square_metre)).round().to_int_clamped(0, 1 << 56)
}
