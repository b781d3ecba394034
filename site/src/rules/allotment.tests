import ../geometry/point { point }
import ./network { Joins }

// Stretches 0 and 1 can be reached, and 2 can't.
fn streets() -> Network {
  Network([
    Joins { is_at_entrance: true, leads_to: [1] },
    Joins { is_at_entrance: false, leads_to: [0] },
    Joins { is_at_entrance: false, leads_to: [] },
  ])
}

fn parcel_on(frontages: [(Size, Metres)]) -> Parcel {
  Parcel {
    id: 0,
    land: Region {},
    area: 450 * square_metre,
    frontages: frontages.map(((stretch, length)) => Frontage { stretch, length }),
    house: Polygon.rectangle(point(0, 0), point(1, 0), 8, 10),
    has_tail: false,
    is_pinched: false,
  }
}

fn verdict_on(parcel: Parcel) -> Verdict { judge(parcel, streets(), Standards {}) }

expect verdict_on(parcel_on([(1, 10)])) == :counts(Frontage { stretch: 1, length: 10 }, [0, 1])
expect verdict_on(parcel_on([(1, 9.9)])) == :rejected(:short_frontage)
expect verdict_on(parcel_on([])) == :rejected(:no_way_in)
expect verdict_on(parcel_on([(2, 30)])) == :rejected(:no_way_in)
expect verdict_on(Parcel { ..parcel_on([(0, 15)]), house: none }) == :rejected(:no_room)
expect verdict_on(Parcel { ..parcel_on([(0, 15)]), has_tail: true }) == :rejected(:tail)
expect verdict_on(Parcel { ..parcel_on([(0, 15)]), is_pinched: true }) == :rejected(:pinched)
expect verdict_on(Parcel { ..parcel_on([(0, 15)]), area: 4_490_000 }) == :rejected(:wrong_size)

test "short frontages aren't added together, nor helped by a road that's cut off" {
  expect verdict_on(parcel_on([(0, 6), (1, 6), (2, 30)])) == :rejected(:short_frontage)
}

test "a corner plot goes by its longer frontage" {
  expect verdict_on(parcel_on([(0, 12), (1, 30)])) is :counts(Frontage { stretch: 1, .. }, _)
}
