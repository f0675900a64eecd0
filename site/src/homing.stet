// Every set of new cuts that brings a loaf's tip home to its heel, whatever is in the way.
//
// Where the tip points depends only on the slants and twists, so those are chosen first. Moving a
// cut along the loaf then moves the tip in a straight line, which leaves few places to try.
import extra/space
import ./geometry { Point, rotation, x_axis }
import ./loaf { Cut, Loaf, Notches, Slant }
import ./shape { Shape }

// The ends' figures are rounded, so they still meet at almost half a unit more than their limits.
// These allow a little beyond that, so that no error in the last digits can lose a way.
const farthest_cm = (F64(shape.widest_gap_mm) + 0.51) / 10.0
const least_alignment = (F64(shape.widest_kink_degrees) + 0.51).to_radians().cos()

// A cut that has no place yet. It turns the bread beyond it by `spin`, which then heads `ahead`.
pub data Turn { slant: Slant, twist: Notches, spin: space.Quat<F64>, ahead: Point }

pub fn Turn.new(slant: Slant, twist: Notches) -> Turn {
  spin = rotation(shape.face_normal(slant), shape.degrees_of(twist))
  Turn { slant, twist, spin, ahead: spin.rotate(x_axis) }
}

pub fn all_turns() -> List<Turn> {
  Slant.all.flat_map(slant => List.filled_by(loaf.notches_per_turn - 1, i => Turn(slant, i + 1)))
}

// Each run of `count` turns that leaves the tip pointing as the heel does, as indexes into `turns`.
pub fn routes(made: Shape, turns: [Turn], count: Size) -> List<List<Size>> {
  require count >= 1

  home = made.poses[made.loaf.cuts.size].turn.inverse().rotate(made.heading(0))
  var found = List<List<Size>>(), route = List<Size>()
  add_routes(edit found, edit route, turns, count, home)
  found
}

// `home` is the heel's heading, as it's seen from the piece after the turns in `route`.
fn add_routes(
  edit found: List<List<Size>>,
  edit route: List<Size>,
  turns: [Turn],
  count: Size,
  home: Point,
) {
  if route.size + 1 == count {
    for i, turn in turns {
      if turn.ahead.dot(home) >= least_alignment { found.push(route + [i]) }
    }
  } else {
    for i, turn in turns {
      route.push(i)
      add_routes(edit found, edit route, turns, count, turn.spin.inverse().rotate(home))
      _ = route.pop()
    }
  }
}

// Each centimeter that a cut moves toward the tip moves the tip by `pull`. `axis` is the direction
// of that part of the pull which no later cut can undo, and is zero if they can undo all of it.
data Lever { turn: Turn, pull: Point, axis: Point = nowhere, latest: Int = 0 }

const nowhere = geometry.point(0.0, 0.0, 0.0)

// Each set of places in the tail at which a route's cuts fit, and leave the tip at the heel.
pub fn placings(made: Shape, route: [Turn]) -> List<List<Cut>> {
  require not route.is_empty()

  var facing = made.poses[made.loaf.cuts.size].turn, levers = List<Lever>()
  for turn in route {
    levers.push(Lever { turn, pull: facing.rotate(x_axis - turn.ahead) })
    facing = facing.times(turn.spin)
  }

  // This is how far the tip would be from the heel if every new cut were at 0 cm.
  miss = made.center(made.loaf.cuts.size, 0.0)
    + facing.rotate(x_axis) * F64(made.loaf.length)
    - made.heel()

  for i in reverse 0..levers.size {
    own = beyond_reach(levers[i].pull, levers[i + 1..])
    if own.length() > 1e-6 { levers[i].axis = own / own.length() }
    slant = route[i].slant
    levers[i].latest = if levers.get(i + 1) is some(next) {
      next.latest - slant.least_spacing(next.turn.slant)
    } else {
      made.loaf.length - slant.least_margin()
    }
  }

  var found = List<List<Cut>>(), cuts = List<Cut>()
  slack = farthest_cm * farthest_cm - beyond_reach(miss, levers).length_squared()
  add_placings(edit found, edit cuts, levers, earliest(made.loaf, route[0].slant), miss, slack)
  found
}

fn earliest(of: Loaf, slant: Slant) -> Int {
  last = of.cuts.last() else return slant.least_margin()
  last.at + last.slant.least_spacing(slant)
}

// The part of a move that these cuts can't undo, wherever they're made.
fn beyond_reach(move: Point, levers: [Lever]) -> Point {
  var rest = move
  for lever in levers { rest -= lever.axis * rest.dot(lever.axis) }

  rest
}

// Places the next cut, at `from` or later. The axes are square to each other, so what each cut
// leaves along its own comes out of `slack`, the square of the gap that's still allowed.
fn add_placings(
  edit found: List<List<Cut>>,
  edit cuts: List<Cut>,
  levers: [Lever],
  from: Int,
  miss: Point,
  slack: F64,
) {
  if slack < 0.0 { return }
  lever = levers[cuts.size]
  var low = F64(from), high = F64(lever.latest)
  if lever.axis != nowhere {
    (off, rate) = (miss.dot(lever.axis), lever.pull.dot(lever.axis))
    low = max(low, ((-off - slack.sqrt()) / rate).ceil())
    high = min(high, ((-off + slack.sqrt()) / rate).floor())
  }

  if low > high { return }
  for at in geometry.whole(low)..=geometry.whole(high) {
    cuts.push(Cut { at, slant: lever.turn.slant, twist: lever.turn.twist })
    if levers.get(cuts.size) is some(next) {
      moved = miss + lever.pull * F64(at)
      left = moved.dot(lever.axis)
      after = at + lever.turn.slant.least_spacing(next.turn.slant)
      add_placings(edit found, edit cuts, levers, after, moved, slack - left * left)
    } else {
      found.push(cuts)
    }

    _ = cuts.pop()
  }
}
