// Measures a sculpture, and judges it against its challenge.
import ./challenge { Challenge, Goal }
import ./collisions { Collision }
import ./knot
import ./loaf { Loaf }
import ./props { Prop }
import ./shape { Ends, Shape }
import ./winding { Coil }

pub const spiral_turns = 2
pub const spiral_climb_cm = 15

pub type Report {
  pub readonly challenge: Challenge,
  pub readonly ends: Ends,
  pub readonly collisions: List<Collision>,
  // In degrees, for each joint at which the loaf turns aside.
  pub readonly corners: List<Int>,
  pub readonly is_around_picture: Bool,
  pub readonly coil: Coil,
  pub readonly loose_cm: Size,
  pub readonly is_knotted: Bool,
}
  // Only a closed loop that doesn't pass through itself is ever called a knot.
  claim if @is_knotted { @ends.are_closed() and @collisions.is_empty() }
  // Bread with a gap in it doesn't go around anything.
  claim if @is_around_picture { @ends.are_closed() }

pub fn Report.new(challenge: Challenge, loaf: Loaf) -> Report {
  spec sculpture = Shape(loaf, challenge.start())
  claim result.challenge == challenge and result.ends == sculpture.ends()

  // Every figure is measured on this loaf, with its own challenge's prop and table in the way.
  claim result.collisions == match challenge {
    :frame => collisions.find(sculpture, Prop.picture.solids())
    :spiral => collisions.find(sculpture, Prop.bottle.solids(), has_table: true)
    :knot | :free => collisions.find(sculpture, [])
  }

  claim result.is_knotted
    == (result.ends.are_closed()
      and result.collisions.is_empty()
      and knot.is_knotted(sculpture.joints()))
  claim result.corners == loaf.cuts.map(shape.corner_degrees).filter(degrees => degrees > 0)
  claim if challenge == :frame {
    result.is_around_picture == (result.ends.are_closed() and winding.is_around_picture(sculpture))
  }

  claim if challenge == :spiral {
    result.coil == winding.coil(sculpture) and result.loose_cm == winding.loose_cm(sculpture)
  }

  made = Shape(loaf, challenge.start())
  ends = made.ends()
  found = collisions.find(made, challenge.prop?.solids() else [], props.has_table(challenge.prop))
  Report {
    challenge,
    ends,
    // The heel and the tip of a closed loop are in line, so the joints are all of its corners.
    is_knotted: ends.are_closed() and found.is_empty() and knot.is_knotted(made.joints()),
    collisions: found,
    corners: corners_of(loaf),
    is_around_picture: challenge == :frame
      and ends.are_closed()
      and winding.is_around_picture(made),
    coil: if challenge == :spiral { winding.coil(made) } else { Coil {} },
    loose_cm: if challenge == :spiral { winding.loose_cm(made) } else { 0 },
  }
}

fn corners_of(loaf: Loaf) -> List<Int> {
  loaf.cuts.map(shape.corner_degrees).filter(degrees => degrees > 0)
}

fn are_four_square(corners: [Int]) -> Bool { corners == [90, 90, 90, 90] }

pub fn Report.meets(self, goal: Goal) -> Bool {
  // The figures are spelled out, so that a slip in a constant can't change the claim as well.
  claim result == match goal {
    :four_corners => @corners.size == 4 and every degrees in @corners { degrees == 90 }
    :around_picture => @is_around_picture
    :two_turns => @coil.tenths_of_a_turn >= 20
    :climbs => @coil.climb_cm >= 15
    :hugs_bottle => @loose_cm == 0
    :ends_touch => @ends.gap_mm <= 5
    :ends_line_up => @ends.kink_degrees <= 3
    :knotted => @is_knotted
    :has_corner => @corners.size >= 1
    :no_collisions => @collisions.size == 0
  }

  match goal {
    :four_corners => are_four_square(@corners)
    :around_picture => @is_around_picture
    :two_turns => @coil.tenths_of_a_turn >= spiral_turns * 10
    :climbs => @coil.climb_cm >= spiral_climb_cm
    :hugs_bottle => @loose_cm == 0
    :ends_touch => @ends.touch()
    :ends_line_up => @ends.line_up()
    :knotted => @is_knotted
    :has_corner => not @corners.is_empty()
    :no_collisions => @collisions.is_empty()
  }
}

pub fn Report.is_finished(self) -> Bool {
  // Each challenge asks for all of this, and for no more.
  claim result
    == (@collisions.is_empty() and match @challenge {
      :frame => @meets(:four_corners) and @is_around_picture and @ends.are_closed()
      :spiral => @meets(:two_turns) and @meets(:climbs) and @loose_cm == 0
      :knot => @is_knotted
      :free => @meets(:has_corner)
    })

  @challenge.goals().all(goal => @meets(goal))
}

// Tries just two of the goals, which rule out many loops. That spares the search for collisions,
// which takes far longer.
pub fn may_be_finished(challenge: Challenge, made: Shape) -> Bool {
  challenge.goals().all(goal => match goal {
    :four_corners => are_four_square(corners_of(made.loaf))
    :knotted => knot.is_knotted(made.joints())
    else => true
  })
}

// So the search loses no way by it, whatever a challenge's goals come to be.
pub proof fn no_finished_piece_is_ruled_out(challenge: Challenge, loaf: Loaf) {
  claim if Report(challenge, loaf) returns report
      and may_be_finished(challenge, Shape(loaf, challenge.start())) returns is_possible {
    is_possible or not report.is_finished()
  }
}
