// Measures a sculpture, and judges it against its challenge.
import ./challenge { Challenge, Goal }
import ./collisions { Collision }
import ./knot
import ./loaf { Loaf }
import ./shape { Ends, Shape }
import ./winding { Coil }

pub const spiral_turns = 2
pub const spiral_climb_cm = 15

pub type Report {
  pub readonly challenge: Challenge,
  pub readonly ends: Ends,
  pub readonly collisions: List<Collision>,
  // In degrees, for each joint at which the loaf turns aside.
  pub readonly corners: List<Int>,
  pub readonly is_around_picture: Bool,
  pub readonly coil: Coil,
  pub readonly loose_cm: Size,
  pub readonly is_knotted: Bool,
}
  // Only a closed loop that doesn't pass through itself is ever called a knot.
  claim if @is_knotted { @ends.are_closed() and @collisions.is_empty() }

pub fn Report.new(challenge: Challenge, loaf: Loaf) -> Report {
  claim result.challenge == challenge and result.ends == Shape(loaf, challenge.start()).ends()

  made = Shape(loaf, challenge.start())
  ends = made.ends()
  found = collisions.find(made, challenge.prop?.solids() else [])
  Report {
    challenge,
    ends,
    // The heel and the tip of a closed loop are in line, so the joints are all of its corners.
    is_knotted: ends.are_closed() and found.is_empty() and knot.is_knotted(made.joints()),
    collisions: found,
    corners: loaf.cuts.map(shape.corner_degrees).filter(degrees => degrees > 0),
    is_around_picture: challenge == :frame and winding.is_around_picture(made),
    coil: if challenge == :spiral { winding.coil(made) } else { Coil {} },
    loose_cm: if challenge == :spiral { winding.loose_cm(made) } else { 0 },
  }
}

pub fn Report.meets(self, goal: Goal) -> Bool {
  match goal {
    :four_corners => @corners == [90, 90, 90, 90]
    :around_picture => @is_around_picture
    :two_turns => @coil.tenths_of_a_turn >= spiral_turns * 10
    :climbs => @coil.climb_cm >= spiral_climb_cm
    :hugs_bottle => @loose_cm == 0
    :ends_touch => @ends.touch()
    :ends_line_up => @ends.line_up()
    :knotted => @is_knotted
    :has_corner => not @corners.is_empty()
    :no_collisions => @collisions.is_empty()
  }
}

pub fn Report.is_finished(self) -> Bool {
  claim if result { @collisions.is_empty() }
  claim if result and @challenge is :frame | :knot { @ends.are_closed() }
  claim if @challenge == :knot { result == @is_knotted }

  @challenge.goals().all(goal => @meets(goal))
}
