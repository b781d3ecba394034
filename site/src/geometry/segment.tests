import ./point { point }

const street = segment(point(0, 0), point(10, 0))

expect street.along(point(3, 4)) == 3.0 and street.leftward(point(3, 4)) == 4.0
expect street.distance_to(point(13, -4)) == 5.0
expect street.crossing(segment(point(4, -1), point(8, 3))) == point(5, 0)
expect street.crossing(segment(point(10, 0), point(10, 5))) == point(10, 0)
expect street.crossing(segment(point(11, -1), point(11, 1))) is none
expect street.crossing(segment(point(0, 1), point(10, 1))) is none
expect street.gap_to(segment(point(6, 9), point(4, 2))) == segment(point(4, 0), point(4, 2))
expect street.gap_to(segment(point(8, 0), point(20, 0))).length() == 0.0
