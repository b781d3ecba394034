// Rounding never moves a corner off a cut.
expect noise < hair

// Parts that were cut apart lie against each other, but a solid part doesn't lie against itself.
expect corner_gap < overlapping < solid_width

// Whatever fits exactly has somewhere to stand.
expect corner_gap < play and corner_gap < measuring_error

// The edges that an outline drops make no break in it.
expect 2.0 * touching < waver < least_break

// Land that's been parted stays apart.
expect touching < kerf
