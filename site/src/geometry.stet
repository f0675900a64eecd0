// Points and poses in the shop window. Lengths are in centimeters, and y is up.
import vectors
import extra/space

pub type Point = vectors.Vec3<F64>

// A place and a way of facing, which together move a solid without bending it.
pub type Pose = space.Pose<F64>

pub const x_axis = point(1.0, 0.0, 0.0)
pub const y_axis = point(0.0, 1.0, 0.0)
pub const z_axis = point(0.0, 0.0, 1.0)

pub fn point(x: F64, y: F64, z: F64) -> Point { vectors.vec3(x, y, z) }

// `axis` has a length of 1. The turn is clockwise, looking along it.
pub fn rotation(axis: Point, degrees: F64) -> space.Quat<F64> {
  space.Quat.from_rotation_vector(axis * degrees.to_radians())
}

pub fn degrees_between(a: Point, b: Point) -> F64 { space.angle_between(a, b).to_degrees() }

// The part of a convex polygon that's on one side of a plane, given how far each corner is on that
// side.
pub fn clipped(corners: [Point], distances: [F64]) -> List<Point> {
  var kept = List<Point>()
  for i, corner in corners {
    next = (i + 1) % corners.size
    if distances[i] >= 0.0 { kept.push(corner) }
    if distances[i] * distances[next] < 0.0 {
      kept.push(corner.mix(corners[next], distances[i] / (distances[i] - distances[next])))
    }
  }

  kept
}

// Rounds to the nearest whole number.
pub fn whole(x: F64) -> Int {
  x.round().to_int() else panic("a measurement is out of range")
}
