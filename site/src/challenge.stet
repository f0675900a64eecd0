// What the baker asks for, and one way to make each thing.
import ./geometry { Pose, point, rotation, x_axis, z_axis }
import ./loaf { Centimeters, Cut, Loaf }
import ./props { Prop }

pub table Challenge | title: Str      | length: Centimeters | prop: Prop? {
  frame             | "Picture frame" | 100                 | :picture
  spiral            | "Bottle spiral" | 130                 | :bottle
  knot              | "Closed knot"   | 180                 | none
  free              | "Free play"     | 150                 | none
}

pub table Challenge.order(self) -> Str {
  :frame  => "“A frame for my painting, please. Four square corners, and no gap.”"
  :spiral => "“Now wind one up the wine bottle, and mind that you don't touch the glass.”"
  :knot   => "“They say that nobody can tie a baguette in a knot. Prove them wrong.”"
  :free   => "“There's a loaf left over. Surprise me.”"
}

pub type Goal =
  | four_corners
  | around_picture
  | two_turns
  | climbs
  | hugs_bottle
  | ends_touch
  | ends_line_up
  | knotted
  | has_corner
  | no_collisions

pub fn Challenge.goals(self) -> List<Goal> {
  match self {
    :frame => [:four_corners, :around_picture, :ends_touch, :ends_line_up, :no_collisions]
    :spiral => [:two_turns, :climbs, :hugs_bottle, :no_collisions]
    :knot => [:ends_touch, :ends_line_up, :knotted, :no_collisions]
    :free => [:has_corner, :no_collisions]
  }
}

pub table Challenge.next(self) -> Challenge? {
  :frame  => :spiral
  :spiral => :knot
  :knot   => :free
  :free   => none
}

// Where the heel is held. It never moves, since there's no joint before it.
pub fn Challenge.start(self) -> Pose {
  match self {
    // The heel is above the middle of the picture, with its top crust toward the street.
    :frame => Pose { turn: rotation(x_axis, 90.0), at: point(0.0, 10.0, 0.0) }
    // It's beside the foot of the bottle, and tilted to the slope of the baker's spiral.
    :spiral => Pose {
      turn: rotation(z_axis, 10.545).times(rotation(x_axis, -10.729)),
      at: point(-7.0, 2.6, 6.9),
    }
    // It's turned so that the baker's knot shows its three lobes to the street.
    :knot => Pose { turn: rotation(x_axis, 35.264), at: point(0.0, 0.0, 0.0) }
    :free => Pose.identity()
  }
}

// The baker's own cuts. They're only for hints, and any loaf that meets the goals will do.
pub fn Challenge.recipe(self) -> List<Cut> {
  match self {
    :frame => repeated(2, 50, [
      Cut { at: 15, slant: :right45, twist: 6 },
      Cut { at: 35, slant: :left45, twist: 6 },
    ])
    :spiral => repeated(4, 28, [
      Cut { at: 14, slant: :left45, twist: 7 },
      Cut { at: 28, slant: :right45, twist: 6 },
    ])
    :knot => repeated(3, 60, [
      Cut { at: 9, slant: :left45, twist: 6 },
      Cut { at: 23, slant: :right45, twist: 8 },
      Cut { at: 38, slant: :left45, twist: 3 },
      Cut { at: 51, slant: :right30, twist: 6 },
    ])
    :free => []
  }
}

pub fn Challenge.bakers_loaf(self) -> Loaf {
  Loaf.with_cuts(@length, @recipe()) else panic("the baker's cuts fit")
}

fn repeated(times: Size, spacing: Centimeters, cuts: [Cut]) -> List<Cut> {
  var all = List<Cut>()
  for time in 0..times {
    for cut in cuts { all.push(Cut { ..cut, at: cut.at + time * spacing }) }
  }

  all
}
