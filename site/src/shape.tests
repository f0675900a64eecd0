import ./helpers { Step, is_near, loaf_from, shape_of }

test "a cut by itself moves nothing" (slant: Slant) {
  expect is_near(shape_of(100, [(40, slant.degrees, 0)]).tip(), point(100.0, 0.0, 0.0))
}

test "half a turn bends the loaf by twice the slant" (slant: Slant) {
  expect corner_degrees(Cut { at: 40, slant, twist: 6 }) == 2 * slant.degrees.abs()
}

test "a cut that leans right sends the loaf toward the near edge of the board" {
  expect is_near(shape_of(100, [(40, 45, 6)]).tip(), point(40.0, 0.0, 60.0))
}

// The loaf sweeps a cone around (1, 0, 1). It starts on the cone's left, as seen from the heel, so
// a quarter turn clockwise takes it to the top.
test "a twist goes clockwise as seen from the heel" {
  expect is_near(shape_of(100, [(40, 45, 3)]).tip(), point(70.0, 60.0 / 2.0.sqrt(), 30.0))
  expect corner_degrees(Cut { at: 40, slant: :right45, twist: 3 }) == 60
}

test "the center line is as long as the loaf, piece by piece" (steps: List<Step>) {
  made = loaf_from(steps)
  line = Shape(made, Pose.identity()).center_line()
  for piece, length in made.piece_lengths() {
    expect (line[piece + 1] - line[piece]).length().is_near(F64(length), 1e-6)
  }
}

test "the two faces of a cut stay flat against each other" (steps: List<Step>) {
  shape = Shape(loaf_from(steps), Pose.identity())
  for i, cut in shape.loaf.cuts {
    normal = face_normal(cut.slant)
    expect is_near(shape.center(i, F64(cut.at)), shape.center(i + 1, F64(cut.at)))
    expect is_near(shape.poses[i].turn.rotate(normal), shape.poses[i + 1].turn.rotate(normal))
  }
}

test "the bread beyond a twist moves as one" (steps: List<Step>, pick: u8, twist: Notches) {
  made = loaf_from(steps)
  if made.cuts.is_empty() { return }
  joint = Int(pick) % made.cuts.size
  before = Shape(made, Pose.identity()).center_line()
  after = Shape(twisted(made, joint, twist), Pose.identity()).center_line()
  for a in joint + 1..before.size {
    for b in a + 1..before.size {
      expect (after[a] - after[b]).length().is_near((before[a] - before[b]).length(), 1e-6)
    }
  }
}

test "a rectangle closes" {
  ends = shape_of(100, [(15, 45, 6), (35, -45, 6), (65, 45, 6), (85, -45, 6)]).ends()
  expect ends == Ends { gap_mm: 0, kink_degrees: 0 } and ends.are_closed()
}

test "ends that touch at a corner aren't closed" {
  ends = shape_of(100, [(25, 45, 6), (50, -45, 6), (75, 45, 6)]).ends()
  expect ends == Ends { gap_mm: 0, kink_degrees: 90 } and not ends.are_closed()
}

test "ends that point the same way from different places aren't closed" {
  ends = shape_of(101, [(15, 45, 6), (35, -45, 6), (65, 45, 6), (85, -45, 6)]).ends()
  expect ends == Ends { gap_mm: 10, kink_degrees: 0 } and not ends.are_closed()
  expect Shape(Loaf(100), Pose.identity()).ends() == Ends { gap_mm: 1000, kink_degrees: 0 }
}
