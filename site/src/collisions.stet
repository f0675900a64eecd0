// Which pieces run into each other, or into the thing that they're built around.
import ./body
import ./shape { Shape }
import ./solid { Solid }

pub type Collision = pieces(earlier: Size, later: Size) | prop(piece: Size)

pub fn Collision.involves(self, piece: Size) -> Bool {
  match self {
    :pieces(earlier, later) => piece == earlier or piece == later
    :prop(one) => piece == one
  }
}

// Neighbors touch at their joint, and can do no more than touch, since they lie on opposite sides
// of its plane. The heel and the tip of a closed loop are neighbors too.
fn are_neighbors(earlier: Size, later: Size, last: Size, is_closed: Bool) -> Bool {
  later == earlier + 1 or (is_closed and earlier == 0 and later == last)
}

// Any overlap counts, unless it's at a joint or between the ends of a closed loop.
spec fn Collision.happens(self, shape: Shape, prop: [Solid]) -> Bool {
  pieces = body.solids(shape)
  match self {
    :prop(piece) => piece < pieces.size and any part in prop { part.overlaps(pieces[piece]) }
    :pieces(earlier, later) => earlier + 1 < later < pieces.size
      and not (earlier == 0 and later == shape.loaf.cuts.size and shape.ends().are_closed())
      and pieces[earlier].overlaps(pieces[later])
  }
}

// Whether the search tries this before it tries piece `later` against piece `earlier`.
spec fn Collision.comes_before(self, earlier: Int, later: Int) -> Bool {
  match self {
    :prop(piece) => piece <= later
    :pieces(first, second) => second < later or (second == later and first < earlier)
  }
}

// Only neighbors may touch, and the ends of a closed loop are neighbors.
pub spec fn is_clear_of_itself(shape: Shape) -> Bool {
  pieces = body.solids(shape)
  every later in 2..pieces.size {
    every earlier in 0..later - 1 {
      not pieces[earlier].overlaps(pieces[later])
        or (earlier == 0 and later == pieces.size - 1 and shape.ends().are_closed())
    }
  }
}

pub spec fn is_clear_of(shape: Shape, prop: [Solid]) -> Bool {
  every piece in body.solids(shape) {
    every part in prop { not part.overlaps(piece) }
  }
}

// The collisions are in order of the later piece, since that's the order in which to mend them.
pub fn find(shape: Shape, prop: [Solid]) -> List<Collision> {
  claim every one: Collision { result.has(one) == one.happens(shape, prop) }
  claim if result.is_empty() { is_clear_of_itself(shape) and is_clear_of(shape, prop) }

  pieces = body.solids(shape)
  is_closed = shape.ends().are_closed()
  var found = List<Collision>()
  for later, piece in pieces {
    invariant every one: Collision {
      found.has(one) == (one.happens(shape, prop) and one.comes_before(later, later - 1))
    }

    if prop.any(part => part.overlaps(piece)) { found.push(:prop(later)) }
    for earlier in 0..later {
      invariant every one: Collision {
        found.has(one) == (one.happens(shape, prop) and one.comes_before(earlier, later))
      }

      if are_neighbors(earlier, later, pieces.size - 1, is_closed) { continue }
      if pieces[earlier].overlaps(piece) { found.push(:pieces(earlier, later)) }
    }
  }

  prove if found.is_empty() {
    every later in 0..pieces.size {
      not Collision.prop(later).happens(shape, prop)
        and every earlier in 0..later { not Collision.pieces(earlier, later).happens(shape, prop) }
    }
  }

  found
}
