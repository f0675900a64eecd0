// Which pieces run into each other, or into the thing that they're built around.
import ./body
import ./shape { Shape }
import ./solid { Solid }

pub type Collision = pieces(earlier: Size, later: Size) | prop(piece: Size)

pub fn Collision.involves(self, piece: Size) -> Bool {
  match self {
    :pieces(earlier, later) => piece == earlier or piece == later
    :prop(one) => piece == one
  }
}

// Neighbors touch at their joint, and can do no more than touch, since they lie on opposite sides
// of its plane. The heel and the tip of a closed loop are neighbors too.
fn are_neighbors(earlier: Size, later: Size, last: Size, is_closed: Bool) -> Bool {
  later == earlier + 1 or (is_closed and earlier == 0 and later == last)
}

// The collisions are in order of the later piece, since that's the order in which to mend them.
pub fn find(shape: Shape, prop: [Solid]) -> List<Collision> {
  pieces = body.solids(shape)
  is_closed = shape.ends().are_closed()
  var found = List<Collision>()
  for later, piece in pieces {
    if prop.any(part => part.overlaps(piece)) { found.push(:prop(later)) }
    for earlier in 0..later {
      if are_neighbors(earlier, later, pieces.size - 1, is_closed) { continue }
      if pieces[earlier].overlaps(piece) { found.push(:pieces(earlier, later)) }
    }
  }

  found
}
