import ./challenge { Challenge }
import ./geometry { Pose, point, rotation, x_axis, y_axis, z_axis }
import ./helpers { loaf_of }
import ./loaf { Loaf, Notches }

fn upright(length: Int, heel: Point) -> Shape {
  Shape(Loaf(length), Pose { turn: rotation(z_axis, 90.0), at: heel })
}

test "bread that's above or below the bottle isn't by it" {
  expect loose_cm(upright(33, point(7.0, 0.5, 0.0))) == 0
  expect loose_cm(upright(40, point(7.0, 0.5, 0.0))) == 7
  expect loose_cm(upright(36, point(7.0, -2.5, 0.0))) == 3
}

test "bread is by the bottle out to 14 cm from its axis, on every side" (degrees: u16) {
  out = rotation(y_axis, F64(degrees)).rotate(x_axis)
  expect loose_cm(upright(20, out * 13.99 + y_axis)) == 0
  expect loose_cm(upright(20, out * 14.01 + y_axis)) == 21
}

// A level square of 14 cm sides around the axis. It runs from just before the middle of its first
// side to just past the middle of its eighth, which is a little over a turn and three quarters.
fn level_coil(height: F64, slant: Int) -> Shape {
  cuts = List.filled_by(7, i => (8 + 14 * i, if i % 2 == 0 { slant } else { -slant }, 6))
  heel = point(-1.0, height, if slant > 0 { -7.0 } else { 7.0 })
  Shape(loaf_of(100, cuts), Pose { ..Pose.identity(), at: heel })
}

test "turns count either way around, but not above or below the bottle" {
  slant = each(45, -45)
  expect coil(level_coil(each(0.5, 33.5), slant)) == Coil { tenths_of_a_turn: 17, climb_cm: 0 }
  expect coil(level_coil(each(-0.5, 34.5), slant)) == Coil {}
}

test "the mirror image of the baker's spiral turns and climbs as far" {
  cuts = Challenge.spiral.recipe().map(cut => (Int(cut.at), -cut.slant.degrees, 12 - cut.twist))
  turn = rotation(z_axis, 10.545).times(rotation(x_axis, 10.729))
  mirrored = Shape(loaf_of(130, cuts), Pose { turn, at: point(-7.0, 2.6, -6.9) })
  expect coil(mirrored) == Coil { tenths_of_a_turn: 22, climb_cm: 23 }
}

// The model follows the bread's compass bearing from the axis, and tries every run of it that stays
// by the bottle. It returns the most turns of any.
fn most_turns(line: [Point]) -> F64 {
  var most = 0.0
  for from in 0..line.size {
    var turns = 0.0
    for to in from..line.size {
      at = line[to]
      if at.y < 0.0 or at.y > 34.0 or at.x.hypot(at.z) > 14.0 { break }
      if to == from { continue }
      step = (at.z.atan2(at.x) - line[to - 1].z.atan2(line[to - 1].x)) / tau
      turns += step - step.round()
      most = max(most, turns.abs())
    }
  }

  most
}

// The baker's spiral, with a few cuts twisted otherwise, leaves the bottle, returns and doubles
// back.
test "turns match a slow model" (changes: [(u8, Notches); 2]) {
  var made = Challenge.spiral.bakers_loaf()
  for (pick, twist) in changes { made.set_twist(Int(pick) % made.cuts.size, twist) }

  shape = Shape(made, Challenge.spiral.start())
  tenths = most_turns(every_centimeter(shape)) * 10.0
  expect -1e-6 < tenths - F64(coil(shape).tenths_of_a_turn) < 1.000_001
}

// A rectangle of 30 cm by 20 cm in the picture's plane, with its heel in the middle of a long side.
fn rectangle(heel: Point, slant: Int) -> Shape {
  cuts = [(15, slant, 6), (35, -slant, 6), (65, slant, 6), (85, -slant, 6)]
  Shape(loaf_of(100, cuts), Pose { turn: rotation(x_axis, 90.0), at: heel })
}

test "a loop is around the picture just when the picture's middle is inside it" {
  (x, y) = (each(-16.0, -14.0, 0.0, 14.0, 16.0), each(-21.0, -19.0, -1.0, 1.0, 19.0, 21.0))
  is_across = x.abs() < 15.0
  expect is_around_picture(rectangle(point(x, y, 0.0), 45)) == (is_across and 0.0 < y < 20.0)
  expect is_around_picture(rectangle(point(x, y, 0.0), -45)) == (is_across and -20.0 < y < 0.0)
}
