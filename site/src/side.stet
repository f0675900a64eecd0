// One side of a line's picture, in which x and y are on the page and z is toward the viewer.
import ./geometry { Point }

pub data Side { from: Point, span: Point }

pub fn Side.of(corners: [Point], index: Size) -> Side {
  Side { from: corners[index], span: corners[(index + 1) % corners.size] - corners[index] }
}

pub fn Side.height(self, share: F64) -> F64 { @from.z + share * @span.z }

// How far along each side their pictures cross, from 0 to 1.
pub fn Side.crossing(self, other: Side) -> (F64, F64)? {
  spread = @span.xy().cross(other.span.xy())
  if spread.abs() < 1e-9 { return none }
  between = (other.from - @from).xy()
  on_self = between.cross(other.span.xy()) / spread
  on_other = between.cross(@span.xy()) / spread
  if 0.0 <= on_self < 1.0 and 0.0 <= on_other < 1.0 { (on_self, on_other) } else { none }
}
