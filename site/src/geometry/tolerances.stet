// How near is near enough, when land is cut up and measured. These are in metres, from the smallest
// to the largest, and tolerances.tests checks how they have to compare with each other.
//
// They all make up for arithmetic. Places are also kept to the centimetre, and `slack` in
// plan/field.stet makes up for that.

// Distances that differ by less than this differ only by rounding.
pub const noise = 1e-6

// A corner this close to a cut counts as on it, so that rounding doesn't shave off splinters.
pub const hair = 1e-5

// Two edges that meet at a cut may each end a hair off it, so a gap of up to this is only a corner.
// It's no larger, since a hairline that's just wider can hold two halves of a plot together.
pub const corner_gap = 2.0 * hair

// Two parts may overlap by this much, and still lie against each other. It's under `solid_width`,
// or a thin part's own two sides would seem to touch each other.
pub const overlapping = 0.0001

// The square that finds tails and the cart that finds pinches are this much too small, so that a
// way of just the right width leaves them a track. That has to be over a hair wide, to outlast the
// cuts that make it.
pub const play = 0.0001

// A part has to be wider than this to have an outline. See thinness.stet.
pub const solid_width = touching / 4.0

// A length may fall short by this much, and still count in full. Frontages, roads' widths and necks
// are all let off the same, so that they agree on what's just enough. So is the room for a house.
pub const measuring_error = 0.001

// Two parts are taken to touch across a gap this wide. So it's also the shortest edge that an
// outline keeps, and the shortest that two parts can share.
pub const touching = 0.002

// An outline may drop an edge from each of two sides that meet. So their ends may be this far
// apart, and a length round it may be out by as much. It's over twice `touching`.
pub const waver = 0.005

// A break in an outline or a frontage has to be longer than this, which is more than it may waver.
pub const least_break = 0.01

// Land is parted by a cut of this width, which is too wide for the pieces to seem to be touching.
pub const kerf = 0.01
