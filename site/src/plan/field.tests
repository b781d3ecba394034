fn flaw_of(pairs: [(F64, F64)]) -> Flaw? { flaw_in(pairs.map(((x, y)) => point(x, y))) }

expect flaw_of([(0, 0), (50, 0), (50, 50), (0, 50)]) is none
expect flaw_of([(0, 50), (50, 50), (25, 25), (50, 0), (0, 0)]) is none
expect flaw_of([(0, 0), (50, 0)]) == :too_few_corners
expect flaw_of([(0, 0), (50, 0), (50, 0), (0, 50)]) == :repeated_corner
expect flaw_of([(0, 0), (90, 0), (0, 50), (20, 50)]) == :crossed_sides
expect flaw_of([(0, 0), (50, 0), (50, 50), (25, 0), (0, 50)]) == :crossed_sides
expect flaw_of([(0, 0), (50, 0), (30, 0), (30, 50)]) == :crossed_sides
expect flaw_of([(0, 0), (50, 0), (100, 0)]) == :too_small
expect flaw_of([(0, 0), (5001, 0), (0, 50)]) == :too_far
expect flaw_of([(0, 0), (F64.nan(), 0), (0, 50)]) == :too_far

expect nearest_on_boundary([point(0, 0), point(50, 0), point(0, 50)], point(-3, 20)) == point(0, 20)
