// Places on the ground.
import vectors { Vec2, Vec3 }

// Meters east, meters north and, for a Point, the height in meters.
pub type Place = Vec2<F64>
pub type Point = Vec3<F64>

// The corners of a polygon, in order. The last one is joined to the first. It may touch itself, but
// only at points.
pub type Outline = List<Place>
