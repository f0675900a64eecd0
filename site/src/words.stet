// How cuts and measurements are put into words.
import ./challenge { Goal }
import ./loaf { Loaf, Notches, Slant }
import ./report { Report }

pub fn slant(of: Slant) -> Text {
  side = if of.degrees < 0 { "left" } else { "right" }
  "{of.degrees.abs()}° {side}"
}

pub fn twist(of: Notches) -> Text { Int(of).with_noun("notch", "notches") }

pub fn sum(lengths: [Int]) -> Text {
  if lengths is [whole] { return "One whole loaf, {whole} cm" }
  if lengths.size > 16 { return "{lengths.size} pieces, {lengths.sum()} cm in all" }
  terms = lengths.map(length => "{length}").join(" + ")
  "{terms} = {lengths.sum()} cm"
}

pub fn goal(of: Goal) -> Text {
  match of {
    :four_corners => "Four square corners"
    :around_picture => "Goes around the picture"
    :two_turns => "{report.spiral_turns} turns around the bottle"
    :climbs => "Climbs {report.spiral_climb_cm} cm on the way"
    :hugs_bottle => "Stays close to it"
    :ends_touch => "The ends meet"
    :ends_line_up => "The ends point the same way"
    :knotted => "Tied in a knot"
    :has_corner => "Turns a corner"
    :no_collisions => "Nothing collides"
  }
}

const open_loop = "close the loop first"

// What was measured for a goal.
pub fn reading(of: Goal, found: Report) -> Text {
  match of {
    :four_corners => corners(found.corners)
    :around_picture => if found.ends.are_closed() { "" } else { open_loop }
    :two_turns => "{tenths(found.coil.tenths_of_a_turn)} turns"
    :climbs => "{found.coil.climb_cm} cm"
    :hugs_bottle => "{found.loose_cm} cm sticks out"
    :ends_touch => "{tenths(found.ends.gap_mm)} cm apart"
    :ends_line_up => "{found.ends.kink_degrees}° off"
    :knotted => knot(found)
    :has_corner => found.corners.size.with_noun("corner", "corners")
    :no_collisions => collisions(found)
  }
}

fn tenths(count: Int) -> Text { "{count / 10}.{count % 10}" }

fn corners(degrees: [Int]) -> Text {
  square = degrees.count(corner => corner == 90)
  if square == degrees.size {
    "{square} square"
  } else {
    "{square} square, {degrees.size - square} not"
  }
}

fn knot(found: Report) -> Text {
  if not found.ends.are_closed() { return open_loop }
  if not found.collisions.is_empty() { return "clear the collisions first" }
  if found.is_knotted { "a true knot" } else { "only a ring" }
}

fn collisions(found: Report) -> Text {
  first = match found.collisions.first() else return "" {
    :pieces(earlier, later) => "piece {later + 1} hits piece {earlier + 1}"
    :prop(piece) => "piece {piece + 1} hits the {found.challenge.prop?.name else "prop"}"
    :table(piece) => "piece {piece + 1} hits the table"
  }

  if found.collisions.size == 1 { first } else { "{first}, +{found.collisions.size - 1}" }
}

pub fn summary(of: Loaf) -> Text {
  "{of.cuts.size.with_noun("cut", "cuts")} in a {of.length} cm loaf"
}
