import ./challenge { Challenge }
import ./helpers { Step, is_near, loaf_from, shape_of }

test "a cut by itself moves nothing" (slant: Slant) {
  expect is_near(shape_of(100, [(40, slant.degrees, 0)]).tip(), point(100.0, 0.0, 0.0))
}

test "half a turn bends the loaf by twice the slant" (slant: Slant) {
  expect corner_degrees(Cut { at: 40, slant, twist: 6 }) == 2 * slant.degrees.abs()
}

test "a cut that leans right sends the loaf toward the near edge of the board" {
  expect is_near(shape_of(100, [(40, 45, 6)]).tip(), point(40.0, 0.0, 60.0))
}

// The loaf sweeps a cone around (1, 0, 1). It starts on the cone's left, as seen from the heel, so
// a quarter turn clockwise takes it to the top.
test "a twist goes clockwise as seen from the heel" {
  expect is_near(shape_of(100, [(40, 45, 3)]).tip(), point(70.0, 60.0 / 2.0.sqrt(), 30.0))
  expect corner_degrees(Cut { at: 40, slant: :right45, twist: 3 }) == 60
}

test "the center line is as long as the loaf, piece by piece" (steps: List<Step>) {
  made = loaf_from(steps)
  line = Shape(made, Pose.identity()).center_line()
  for piece, length in made.piece_lengths() {
    expect (line[piece + 1] - line[piece]).length().is_near(F64(length), 1e-6)
  }
}

test "the two faces of a cut stay flat against each other" (steps: List<Step>) {
  shape = Shape(loaf_from(steps), Pose.identity())
  for i, cut in shape.loaf.cuts {
    normal = face_normal(cut.slant)
    expect is_near(shape.center(i, F64(cut.at)), shape.center(i + 1, F64(cut.at)))
    expect is_near(shape.poses[i].turn.rotate(normal), shape.poses[i + 1].turn.rotate(normal))
  }
}

test "the bread beyond a twist moves as one" (steps: List<Step>, pick: u8, twist: Notches) {
  made = loaf_from(steps)
  if made.cuts.is_empty() { return }
  joint = Int(pick) % made.cuts.size
  before = Shape(made, Pose.identity()).center_line()
  after = Shape(twisted(made, joint, twist), Pose.identity()).center_line()
  for a in joint + 1..before.size {
    for b in a + 1..before.size {
      expect (after[a] - after[b]).length().is_near((before[a] - before[b]).length(), 1e-6)
    }
  }
}

test "a rectangle closes" {
  ends = shape_of(100, [(15, 45, 6), (35, -45, 6), (65, 45, 6), (85, -45, 6)]).ends()
  expect ends == Ends { gap_mm: 0, kink_degrees: 0 } and ends.are_closed()
}

test "ends that touch at a corner aren't closed" {
  ends = shape_of(100, [(25, 45, 6), (50, -45, 6), (75, 45, 6)]).ends()
  expect ends == Ends { gap_mm: 0, kink_degrees: 90 } and not ends.are_closed()
}

test "ends that point the same way from different places aren't closed" {
  ends = shape_of(101, [(15, 45, 6), (35, -45, 6), (65, 45, 6), (85, -45, 6)]).ends()
  expect ends == Ends { gap_mm: 10, kink_degrees: 0 } and not ends.are_closed()
  expect Shape(Loaf(100), Pose.identity()).ends() == Ends { gap_mm: 1000, kink_degrees: 0 }
}

// These loops were found by a search. The true figures are 4.86 mm and 3.47°, 5.67 mm and 3.47°,
// 2.04 mm and 3.71°, and 1.03 mm and 13.82°.
test "a loop is closed at 5 mm and 3°, and no further" {
  just = shape_of(95, [(10, -60, 6), (41, 45, 7), (55, -60, 3), (72, -45, 4), (83, 30, 4)]).ends()
  expect just == Ends { gap_mm: 5, kink_degrees: 3 } and just.are_closed()
  wide = shape_of(89, [(10, -60, 6), (39, 45, 7), (52, -60, 3), (68, -45, 4), (78, 30, 4)]).ends()
  expect wide == Ends { gap_mm: 6, kink_degrees: 3 } and not wide.are_closed()
  bent = shape_of(81, [(10, 60, 6), (20, -45, 4), (44, -60, 4), (60, 60, 7)]).ends()
  expect bent == Ends { gap_mm: 2, kink_degrees: 4 } and not bent.are_closed()
  askew = shape_of(91, [(24, 45, 4), (37, -60, 7), (70, 30, 6), (81, -60, 6)]).ends()
  expect askew == Ends { gap_mm: 1, kink_degrees: 14 } and not askew.are_closed()
}

test "ends that point opposite ways are 180° off" {
  expect shape_of(100, [(40, 45, 6), (60, -45, 6)]).ends()
    == Ends { gap_mm: 200, kink_degrees: 180 }
}

// The model knows nothing of poses. It walks along the bread, and keeps track of which way is
// ahead and which way is toward the edge that was nearest on the board.
data Walker { at: Point, ahead: Point, aside: Point }

// This is Rodrigues' formula.
fn turned(way: Point, axis: Point, radians: F64) -> Point {
  way * radians.cos()
    + axis.cross(way) * radians.sin()
    + axis * (axis.dot(way) * (1.0 - radians.cos()))
}

// The walker as it leaves the heel and each cut, and as it reaches the tip.
fn walk(made: Loaf, start: Pose) -> List<Walker> {
  var now = Walker {
    at: start.at,
    ahead: start.turn.rotate(point(1.0, 0.0, 0.0)),
    aside: start.turn.rotate(point(0.0, 0.0, 1.0)),
  }

  var stops: List<Walker> = [now], gone = 0
  for cut in made.cuts {
    (slant, twist) = (F64(cut.slant.degrees).to_radians(), (F64(cut.twist) * 30.0).to_radians())

    // Unless the axis is kept at a length of 1, rounding grows fivefold at each cut.
    leaning = now.ahead * slant.cos() + now.aside * slant.sin()
    axis = leaning / leaning.length()
    now = Walker {
      at: now.at + now.ahead * F64(cut.at - gone),
      ahead: turned(now.ahead, axis, twist),
      aside: turned(now.aside, axis, twist),
    }

    stops.push(now)
    gone = cut.at
  }

  stops + [Walker { ..now, at: now.at + now.ahead * F64(made.length - gone) }]
}

fn is_angle_between(degrees: Int, a: Walker, b: Walker) -> Bool {
  F64(degrees).is_near(a.ahead.dot(b.ahead).clamp(-1.0, 1.0).acos().to_degrees(), 0.500_001)
}

test "the pieces, corners and ends match a walk along the bread" (
  steps: List<Step>,
  challenge: Challenge,
) {
  made = loaf_from(steps)
  shape = Shape(made, challenge.start())
  stops = walk(made, challenge.start())
  expect shape.center_line().size == stops.size
  for i, at in shape.center_line() { expect is_near(at, stops[i].at) }
  for i, cut in made.cuts {
    expect is_angle_between(corner_degrees(cut), stops[i], stops[i + 1])
  }

  (heel, tip) = (stops[0], stops[stops.size - 1])
  expect F64(shape.ends().gap_mm).is_near((tip.at - heel.at).length() * 10.0, 0.500_001)
  expect is_angle_between(shape.ends().kink_degrees, heel, tip)
}

test "only half a turn at 45° makes a square corner, and any twist makes a corner" {
  for slant in Slant.all {
    for twist in 0..12 {
      degrees = corner_degrees(Cut { at: 40, slant, twist })
      expect (degrees == 90) == (slant.degrees.abs() == 45 and twist == 6)
      expect (degrees > 0) == (twist > 0)
    }
  }
}
