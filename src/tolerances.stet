// How far apart two things on the ground may be, and still count as the same.

// In meters. Anything smaller comes from rounding, since a survey is in millimeters.
pub const speck = 1e-5

// Edges whose heights are no further apart than this, in meters, count as level. It's above the
// noise of interpolation, and below the centimeter that heights are usually given in.
pub const level_limit = 0.005

// Falls are compared with this, which is a micrometer more. As floats, 4.105 - 4.1 is over 0.005.
pub const level_tolerance = 0.005001

// A ramp's or a label's side that has corners of its own is never exactly on an edge. It may be
// this many meters in front of it, which is a centimeter, however the floats are rounded.
pub const deepest_overlap = 0.0105
