// Where a loaf's twists put each of its pieces.
//
// The straight loaf runs along x from its heel, with y up and z toward the near edge of the board.
// A piece's pose carries it from there to its place in the sculpture.
import ./geometry { Point, Pose, point, rotation, whole, x_axis }
import ./loaf { Cut, Loaf, Notches, Slant }

// Bread gives a little, so two ends meet if they're this close.
pub const widest_gap_mm = 5
pub const widest_kink_degrees = 3

// The direction that stands straight out of a cut face, toward the tip.
pub fn face_normal(slant: Slant) -> Point {
  angle = F64(slant.degrees).to_radians()
  point(angle.cos(), 0.0, angle.sin())
}

pub fn degrees_of(notches: Notches) -> F64 { F64(notches * loaf.degrees_per_notch) }
pub fn twist_degrees(cut: Cut) -> F64 { degrees_of(cut.twist) }

// The pose of the piece after a cut. It turns about the middle of the cut, with the two faces flat
// against each other.
pub fn pose_beyond(before: Pose, cut: Cut, degrees: F64) -> Pose {
  turn = rotation(face_normal(cut.slant), degrees)
  middle = x_axis * F64(cut.at)
  before.times(Pose { turn, at: middle - turn.rotate(middle) })
}

// How far the loaf turns aside at a cut.
pub fn corner_degrees(cut: Cut) -> Int {
  turn = rotation(face_normal(cut.slant), twist_degrees(cut))
  whole(geometry.degrees_between(x_axis, turn.rotate(x_axis)))
}

pub type Shape { pub readonly loaf: Loaf, pub readonly poses: List<Pose> }
  claim @poses.size == @loaf.cuts.size + 1

// `start` is the pose of the heel.
pub fn Shape.new(loaf: Loaf, start: Pose) -> Shape {
  claim result.loaf == loaf and identical(result.poses[0], start)

  // Each joint is turned by a whole number of notches, of 30° each.
  claim every i, cut in loaf.cuts {
    identical(result.poses[i + 1], pose_beyond(result.poses[i], cut, F64(cut.twist * 30)))
  }

  Shape.mid_twist(loaf, start, loaf.cuts.map(twist_degrees))
}

// The shape with each joint at any angle, for drawing a twist that's on its way to a notch.
pub fn Shape.mid_twist(loaf: Loaf, start: Pose, degrees: [F64]) -> Shape {
  require degrees.size == loaf.cuts.size
  claim result.loaf == loaf and identical(result.poses[0], start)
  claim every i, cut in loaf.cuts {
    identical(result.poses[i + 1], pose_beyond(result.poses[i], cut, degrees[i]))
  }

  var poses: List<Pose> = [start]
  for i, cut in loaf.cuts { poses.push(pose_beyond(poses[i], cut, degrees[i])) }

  Shape { loaf, poses }
}

// Twisting a joint leaves every piece on the heel's side of it exactly where it was.
pub proof fn twist_moves_only_the_bread_beyond(
  before: Loaf,
  start: Pose,
  joint: Size,
  twist: Notches,
) {
  require joint < before.cuts.size
  claim every piece in 0..=joint {
    identical(
      Shape(twisted(before, joint, twist), start).poses[piece],
      Shape(before, start).poses[piece],
    )
  }
}

pub fn twisted(loaf: Loaf, joint: Size, twist: Notches) -> Loaf {
  require joint < loaf.cuts.size

  var after = loaf
  after.set_twist(joint, twist)
  after
}

// The point of a piece's center line that was `along` centimeters from the heel.
pub fn Shape.center(self, piece: Size, along: F64) -> Point {
  @poses[piece].transform_point(x_axis * along)
}

pub fn Shape.heading(self, piece: Size) -> Point { @poses[piece].turn.rotate(x_axis) }

pub fn Shape.heel(self) -> Point { @center(0, 0.0) }
pub fn Shape.tip(self) -> Point { @center(@loaf.cuts.size, F64(@loaf.length)) }

// The middle of each cut.
pub fn Shape.joints(self) -> List<Point> {
  List.filled_by(@loaf.cuts.size, i => @center(i, F64(@loaf.cuts[i].at)))
}

pub fn Shape.center_line(self) -> List<Point> { [@heel()] + @joints() + [@tip()] }

// How far the tip is from the heel, and how far it is from pointing the way that the heel does.
pub data Ends { gap_mm: Int, kink_degrees: Int }

pub fn Shape.ends(self) -> Ends {
  spec last = @poses[@loaf.cuts.size]
  spec gap =
    last.transform_point(x_axis * F64(@loaf.length)) - @poses[0].transform_point(x_axis * 0.0)
  spec kink = geometry.degrees_between(@poses[0].turn.rotate(x_axis), last.turn.rotate(x_axis))

  // Each is rounded to the nearest millimeter or degree, and no further.
  claim result.gap_mm == (gap.length() * 10.0).round().to_int()
  claim result.kink_degrees == kink.round().to_int()

  Ends {
    gap_mm: whole((@tip() - @heel()).length() * 10.0),
    kink_degrees: whole(geometry.degrees_between(@heading(0), @heading(@loaf.cuts.size))),
  }
}

pub fn Ends.touch(self) -> Bool { @gap_mm <= widest_gap_mm }
pub fn Ends.line_up(self) -> Bool { @kink_degrees <= widest_kink_degrees }

pub fn Ends.are_closed(self) -> Bool {
  claim result == (@gap_mm <= 5 and @kink_degrees <= 3)

  @touch() and @line_up()
}
