// The bread around the center line: a cylinder with narrowing ends, which the cuts part into
// convex pieces.
import math { tau }
import ./geometry { Point, point, y_axis }
import ./loaf { Cut, Loaf }
import ./shape { Shape }
import ./solid { Solid }

pub const radius = F64(loaf.radius_mm) / 10.0
pub const taper = F64(loaf.taper_mm) / 10.0

// With this many sides, a piece's solid is within a quarter of a millimeter of round.
const sides = 24

// The distances from an end at which its outline is measured. They crowd where it curves most.
pub const taper_stations = [0.0, 0.1, 0.35, 0.8, 1.4, 2.2, 3.1, 4.0, taper]

// The bread's radius at `along` centimeters from the heel of a loaf of this length.
pub fn radius_at(along: F64, length: F64) -> F64 {
  narrowing = (1.0 - min(along, length - along) / taper).clamp(0.0, 1.0)
  radius * (1.0 - narrowing * narrowing).pow(0.6)
}

// A point of the straight loaf's crust. `around` is in radians, from the top toward the near edge.
pub fn crust_point(along: F64, around: F64, length: F64) -> Point {
  out = radius_at(along, length)
  point(along, out * around.cos(), out * around.sin())
}

// The point of the straight loaf that's on a cut's face, at this height and depth.
pub fn face_point(cut: Cut, y: F64, z: F64) -> Point {
  point(F64(cut.at) - z * F64(cut.slant.degrees).to_radians().tan(), y, z)
}

// The outline of a cut's face, `out` centimeters from the center line.
pub fn face_outline(cut: Cut, out: F64) -> List<Point> {
  ring(around => face_point(cut, out * around.cos(), out * around.sin()))
}

fn ring(place: fn(F64) -> Point) -> List<Point> {
  List.filled_by(sides, side => place(tau * F64(side) / F64(sides)))
}

fn corners(loaf: Loaf, piece: Size) -> List<Point> {
  length = F64(loaf.length)
  start = if piece == 0 {
    taper_stations.flat_map(along => ring(around => crust_point(along, around, length)))
  } else {
    face_outline(loaf.cuts[piece - 1], radius)
  }

  end = if piece == loaf.cuts.size {
    taper_stations.flat_map(back => ring(around => crust_point(length - back, around, length)))
  } else {
    face_outline(loaf.cuts[piece], radius)
  }

  start + end
}

// Each piece, where its twists have put it.
pub fn solids(shape: Shape) -> List<Solid> {
  claim result.size == shape.poses.size

  List.filled_by(shape.poses.size, piece => {
    Solid(corners(shape.loaf, piece).map(corner => shape.poses[piece].transform_point(corner)))
  })
}

// The height of a piece's lowest crust. A piece is convex, so that's at one of its two ends. It's
// measured on the round bread, which can reach a little lower than its solid does.
pub fn lowest(shape: Shape, piece: Size) -> F64 {
  (cuts, length) = (shape.loaf.cuts, F64(shape.loaf.length))
  up = shape.poses[piece].inverse().turn.rotate(y_axis)
  start = if piece == 0 {
    lowest_of_taper(0.0, taper, length, up)
  } else {
    lowest_of_face(cuts[piece - 1], up)
  }

  end = if piece == cuts.size {
    lowest_of_taper(length - taper, length, length, up)
  } else {
    lowest_of_face(cuts[piece], up)
  }

  shape.poses[piece].at.y + min(start, end)
}

// This and the next measure the straight loaf, in the direction `up`. A face is an ellipse.
fn lowest_of_face(cut: Cut, up: Point) -> F64 {
  middle = face_point(cut, 0.0, 0.0)
  (top, side) = (face_point(cut, radius, 0.0) - middle, face_point(cut, 0.0, radius) - middle)
  middle.dot(up) - top.dot(up).hypot(side.dot(up))
}

// The underside of an end has just one dip, so each round can rule out a third of what's left.
fn lowest_of_taper(from: F64, to: F64, length: F64, up: Point) -> F64 {
  var low = from, high = to
  for _ in 0..50 {
    third = (high - low) / 3.0
    if underside(low + third, length, up) < underside(high - third, length, up) {
      high -= third
    } else {
      low += third
    }
  }

  underside(low, length, up)
}

fn underside(along: F64, length: F64, up: Point) -> F64 {
  along * up.x - radius_at(along, length) * up.y.hypot(up.z)
}
