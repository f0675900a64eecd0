// How far bread goes around the picture or the bottle.
import math { tau }
import extra/space
import ./geometry { Point }
import ./props
import ./shape { Shape }

// Bread whose center line is farther than this from the bottle's axis isn't around the bottle.
const bottle_reach = 14.0

// Whether the bread, with its tip joined straight back to its heel, rings the picture's middle.
pub fn is_around_picture(shape: Shape) -> Bool {
  line = shape.center_line()
  var swept = 0.0
  for i, from in line {
    swept += space.signed_angle_between(from.xy(), line[(i + 1) % line.size].xy())
  }

  swept.abs() > tau / 2.0
}

// Both figures are rounded down, so that a goal is never met by rounding.
pub data Coil { tenths_of_a_turn: Int = 0, climb_cm: Int = 0 }

// The stretch of bread that goes farthest around the bottle without leaving its side.
pub fn coil(shape: Shape) -> Coil {
  coils = stretches_by_bottle(every_centimeter(shape)).map(stretch => coil_of(stretch))
  coils.max_by(coil => coil.tenths_of_a_turn) else Coil {}
}

// How many centimeters of the loaf are away from the bottle.
pub fn loose_cm(shape: Shape) -> Size {
  spec is_all_by_bottle = is_by_bottle(shape.heel()) and every piece in 0..shape.poses.size {
    every along in shape.loaf.piece_start(piece) + 1..=shape.loaf.piece_end(piece) {
      is_by_bottle(shape.center(piece, F64(along)))
    }
  }

  claim (result == 0) == is_all_by_bottle

  points = every_centimeter(shape)

  // Each point is the heel, or is on one of the pieces.
  prove if is_all_by_bottle {
    every along in 0..points.size {
      (along == 0 or is_in_a_piece(shape, along)) and is_by_bottle(points[along])
    }
  }

  points.count(at => not is_by_bottle(at))
}

fn is_by_bottle(at: Point) -> Bool {
  claim result == (at.y >= 0.0 and at.y <= 34.0 and at.xz().length() <= 14.0)

  0.0 <= at.y <= props.bottle_height and at.xz().length() <= bottle_reach
}

spec fn is_in_a_piece(shape: Shape, along: Int) -> Bool {
  any piece in 0..shape.poses.size {
    shape.loaf.piece_start(piece) < along <= shape.loaf.piece_end(piece)
  }
}

fn every_centimeter(shape: Shape) -> List<Point> {
  claim result.size == shape.loaf.length + 1 and identical(result[0], shape.heel())
  claim every piece in 0..shape.poses.size {
    every along in shape.loaf.piece_start(piece) + 1..=shape.loaf.piece_end(piece) {
      identical(result[along], shape.center(piece, F64(along)))
    }
  }

  claim every along in 1..result.size { is_in_a_piece(shape, along) }

  var points: List<Point> = [shape.heel()]
  for piece in 0..shape.poses.size {
    invariant points.size == 1 + if piece == 0 { 0 } else { shape.loaf.piece_end(piece - 1) }
    invariant every done in 0..piece { shape.loaf.piece_end(done) < points.size }
    invariant every along in 1..points.size { is_in_a_piece(shape, along) }

    for along in shape.loaf.piece_start(piece) + 1..=shape.loaf.piece_end(piece) {
      points.push(shape.center(piece, F64(along)))
    }
  }

  points
}

fn stretches_by_bottle(points: [Point]) -> List<List<Point>> {
  var stretches = List<List<Point>>(), stretch = List<Point>()
  for at in points {
    if is_by_bottle(at) {
      stretch.push(at)
    } else if not stretch.is_empty() {
      stretches.push(replace(edit stretch, []))
    }
  }

  if not stretch.is_empty() { stretches.push(stretch) }
  stretches
}

data Bearing { angle: F64, height: F64 }

// Bread that doubles back undoes its own turns, so this measures between the two extremes.
fn coil_of(stretch: [Point]) -> Coil {
  var least = Bearing { angle: 0.0, height: stretch[0].y }, most = least, angle = 0.0
  for i in 1..stretch.size {
    angle += space.signed_angle_between(stretch[i - 1].xz(), stretch[i].xz())
    if angle < least.angle { least = Bearing { angle, height: stretch[i].y } }
    if angle > most.angle { most = Bearing { angle, height: stretch[i].y } }
  }

  Coil {
    tenths_of_a_turn: geometry.whole(((most.angle - least.angle) / tau * 10.0).floor()),
    climb_cm: geometry.whole((most.height - least.height).abs().floor()),
  }
}
