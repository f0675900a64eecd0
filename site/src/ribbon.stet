// The ribbon that's tied around the ends of a closed loop.
import math { tau }
import ./color { rgb }
import ./crust { Patch }
import ./geometry { point }

const radius = 2.15

const stripes = [
  (-2.1, -0.7, rgb(40.0, 84.0, 180.0)),
  (-0.7, 0.7, rgb(255.0, 252.0, 245.0)),
  (0.7, 2.1, rgb(220.0, 44.0, 50.0)),
]

// It lies around the heel of the straight loaf, so it moves with the first piece.
pub fn patches() -> List<Patch> {
  stripes.flat_map(((from, to, color)) => List.filled_by(24, side => {
    (a, b) = (tau * F64(side) / 24.0, tau * F64(side + 1) / 24.0)
    corners = [(from, a), (to, a), (to, b), (from, b)].map(((along, around)) => {
      point(along, radius * around.cos(), radius * around.sin())
    })

    Patch(corners, point(0.0, ((a + b) / 2.0).cos(), ((a + b) / 2.0).sin()), color, 0.8)
  }))
}
