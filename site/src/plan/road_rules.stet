// The measures that hold for every road, whether it's being drawn, paved, joined or charged for.

// Two lines meet steeply if the sine of their angle is at least this. Otherwise one runs along the
// other. It's that of 30°, less a twentieth of a degree since places are rounded.
pub const steep = 0.4993

// A road may have this many metres of its width outside the field, and not be narrow.
pub const allowance = 0.1

// A road that stops within this many metres of a side ends at that side, and is paved up to it.
pub const end_reach = 1.0

// A part of a road that's shorter than this isn't paved, and serves nothing.
pub const least_part = 1.0

// The metres of width that it takes to drive through: from a road to a house or to the water point,
// from one road to another, or in at the entrance.
pub const drive_width = 3
