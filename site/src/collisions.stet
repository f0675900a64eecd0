// Which pieces run into each other, into the thing that they're built around, or into its table.
import ./body
import ./props
import ./shape { Shape }
import ./solid { Solid }

pub type Collision = pieces(earlier: Size, later: Size) | prop(piece: Size) | table(piece: Size)

pub fn Collision.involves(self, piece: Size) -> Bool {
  match self {
    :pieces(earlier, later) => piece == earlier or piece == later
    :prop(one) | :table(one) => piece == one
  }
}

// Neighbors touch at their joint, and can do no more than touch, since they lie on opposite sides
// of its plane. The heel and the tip of a closed loop are neighbors too.
fn are_neighbors(earlier: Size, later: Size, last: Size, is_closed: Bool) -> Bool {
  later == earlier + 1 or (is_closed and earlier == 0 and later == last)
}

// The table has no edge, so it's a height and not a solid.
pub fn is_above_table(shape: Shape, piece: Size) -> Bool {
  body.lowest(shape, piece) >= props.table_height
}

// Any overlap counts, unless it's at a joint or between the ends of a closed loop.
spec fn Collision.happens(self, shape: Shape, prop: [Solid], has_table: Bool) -> Bool {
  pieces = body.solids(shape)
  match self {
    :prop(piece) => piece < pieces.size and any part in prop { part.overlaps(pieces[piece]) }
    :table(piece) => has_table and piece < pieces.size and not is_above_table(shape, piece)
    :pieces(earlier, later) => earlier + 1 < later < pieces.size
      and not (earlier == 0 and later == shape.loaf.cuts.size and shape.ends().are_closed())
      and pieces[earlier].overlaps(pieces[later])
  }
}

// Whether the search tries this before it tries piece `later` against piece `earlier`.
spec fn Collision.comes_before(self, earlier: Int, later: Int) -> Bool {
  match self {
    :prop(piece) | :table(piece) => piece <= later
    :pieces(first, second) => second < later or (second == later and first < earlier)
  }
}

// Only neighbors may touch, and the ends of a closed loop are neighbors.
pub spec fn is_clear_of_itself(shape: Shape) -> Bool {
  pieces = body.solids(shape)
  every later in 2..pieces.size {
    every earlier in 0..later - 1 {
      not pieces[earlier].overlaps(pieces[later])
        or (earlier == 0 and later == pieces.size - 1 and shape.ends().are_closed())
    }
  }
}

pub spec fn is_clear_of(shape: Shape, prop: [Solid]) -> Bool {
  every piece in body.solids(shape) {
    every part in prop { not part.overlaps(piece) }
  }
}

// The collisions are in order of the later piece, since that's the order in which to mend them.
// Each piece's begin with the prop, and then the table.
pub fn find(shape: Shape, prop: [Solid], has_table: Bool = false) -> List<Collision> {
  claim every one: Collision { result.has(one) == one.happens(shape, prop, has_table) }
  claim if result.is_empty() { is_clear_of_itself(shape) and is_clear_of(shape, prop) }
  claim if result.is_empty() and has_table {
    every piece in 0..shape.poses.size { is_above_table(shape, piece) }
  }

  pieces = body.solids(shape)
  is_closed = shape.ends().are_closed()
  var found = List<Collision>()
  for later, piece in pieces {
    invariant every one: Collision {
      found.has(one) == (one.happens(shape, prop, has_table) and one.comes_before(later, later - 1))
    }

    if prop.any(part => part.overlaps(piece)) { found.push(:prop(later)) }
    if has_table and not is_above_table(shape, later) { found.push(:table(later)) }
    for earlier in 0..later {
      invariant every one: Collision {
        found.has(one) == (one.happens(shape, prop, has_table) and one.comes_before(earlier, later))
      }

      if are_neighbors(earlier, later, pieces.size - 1, is_closed) { continue }
      if pieces[earlier].overlaps(piece) { found.push(:pieces(earlier, later)) }
    }
  }

  prove if found.is_empty() {
    every later in 0..pieces.size {
      not Collision.prop(later).happens(shape, prop, has_table)
        and not Collision.table(later).happens(shape, prop, has_table)
        and every earlier in 0..later {
          not Collision.pieces(earlier, later).happens(shape, prop, has_table)
        }
    }
  }

  found
}
