// Roads that meet the boundary near a corner. All of them are meant to be 9 m wide.
import ./geometry/point { point }
import ./helpers { points, road }
import ./layout/advice { warnings, width_words }
import ./layout/draft { Draft }
import ./plan/plan { Plan }

const plain_width = "Road A is 9.0 m wide."

// A field with one road, which starts at the entrance.
fn one_road(corners: [(F64, F64)], from: (F64, F64), to: (F64, F64)) -> Draft {
  Draft(Plan {
    corners: points(corners),
    entrance: point(from.0, from.1),
    roads: [road(from, to, width: 9)],
  })
}

const yard = [(0.0, 0.0), (150.0, 0.0), (150.0, 100.0), (0.0, 100.0)]

fn outcome(draft: Draft) -> (Int, Text) { (draft.plots().size, width_words(draft, 0)) }

test "a road goes straight in beside a slight bend in the boundary" {
  draft = one_road([(0, 3), (75, 0), (150, 3), (150, 100), (0, 100)], (73, 0.08), (73, 100))
  expect outcome(draft) == (14, plain_width) and draft.account.entries[1].area == 899
}

test "a road starts beside a corner, and both its sides cut it off" {
  draft = one_road(yard, (2, 0), (100, 80))
  expect outcome(draft) == (15, plain_width) and draft.account.entries[1].area == 1128
}

test "a road leaves beside a corner" {
  draft = one_road(yard, (48, 0), (158, 110))
  expect outcome(draft) == (16, plain_width) and warnings(draft) == []
}

test "a further side at under 30° still makes a road narrow" {
  expect outcome(one_road(yard, (0, 50), (150, 97)))
    == (19, "Road A has 7.6 m of its 9.0 m width in the field, at its narrowest.")
}

test "a lane that's narrower than the road is still no way in" {
  corners = [(0.0, 10.0), (73, 10), (73, 0), (77, 0), (77, 10), (150, 10), (150, 110), (0, 110)]
  expect outcome(one_road(corners, (75, 0), (75, 110)))
    == (0, "Road A has 4.0 m of its 9.0 m width in the field, at its narrowest.")
}
