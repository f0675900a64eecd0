// A show that goes around forever: a finished piece is held up, shaken out straight, and twisted
// together again one joint at a time.
import ./geometry { Pose }
import ./loaf { Loaf }
import ./shape { Shape, twist_degrees }

const hold_seconds = 3.0
const shake_seconds = 1.5
const pause_seconds = 0.7
const seconds_per_joint = 0.55

pub fn shape_at(loaf: Loaf, start: Pose, seconds: F64) -> Shape {
  straight_at = hold_seconds + shake_seconds + pause_seconds
  now = seconds.floor_mod(straight_at + seconds_per_joint * F64(loaf.cuts.size))
  degrees = List.filled_by(loaf.cuts.size, i => {
    share = if now < straight_at {
      1.0 - eased((now - hold_seconds) / shake_seconds)
    } else {
      eased((now - straight_at) / seconds_per_joint - F64(i))
    }

    full = twist_degrees(loaf.cuts[i])
    share * if full > 180.0 { full - 360.0 } else { full }
  })

  Shape.mid_twist(loaf, start, degrees)
}

// Goes from 0 to 1, starting and stopping gently.
fn eased(progress: F64) -> F64 {
  x = progress.clamp(0.0, 1.0)
  x * x * (3.0 - 2.0 * x)
}
