// The twists as they're drawn, which swing to each new notch instead of jumping there. No rule
// looks at these.
import ./geometry { Pose }
import ./loaf { Loaf }
import ./shape { Shape, twist_degrees }

pub type Swing { loaf: Loaf, degrees: List<F64> }
  claim @degrees.size == @loaf.cuts.size

pub fn Swing.at_rest(loaf: Loaf) -> Swing { Swing { loaf, degrees: loaf.cuts.map(twist_degrees) } }

pub fn Swing.is_at_rest(self) -> Bool { @degrees == @loaf.cuts.map(twist_degrees) }

pub fn Swing.shape(self, start: Pose) -> Shape { Shape.mid_twist(@loaf, start, @degrees) }

// Goes `share` of the way to this loaf's twists.
pub fn Swing.toward(self, loaf: Loaf, share: F64) -> Swing {
  degrees = List.filled_by(loaf.cuts.size, i => {
    goal = twist_degrees(loaf.cuts[i])
    short_way = (@degrees_for(loaf, i) - goal + 180.0).floor_mod(360.0) - 180.0
    remaining = short_way * (1.0 - share)
    if remaining.abs() < 0.2 { goal } else { goal + remaining }
  })

  Swing { loaf, degrees }
}

// Where a cut of `loaf` was last drawn. If cuts have come or gone, each is known by its place, and
// a new one starts untwisted.
fn Swing.degrees_for(self, loaf: Loaf, index: Size) -> F64 {
  if loaf.cuts.size == @loaf.cuts.size { return @degrees[index] }
  same = @loaf.cuts.find_where(cut => cut.at == loaf.cuts[index].at) else return 0.0
  @degrees[same]
}
