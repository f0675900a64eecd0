import random
import ./geometry { point }

fn tetrahedron(edit rng: random.Rng, reach: Point) -> List<Point> {
  List.filled_by(4, _ => point(rng.float() * reach.x, rng.float() * reach.y, rng.float() * reach.z))
}

fn edges(corners: [Point]) -> List<Point> {
  [(0, 1), (0, 2), (0, 3), (1, 2), (1, 3), (2, 3)].map(((a, b)) => corners[b] - corners[a])
}

fn gap_along(way: Point, from: [Point], to: [Point]) -> F64 {
  (to.map(at => at.dot(way)).min() else 0.0) - (from.map(at => at.dot(way)).max() else 0.0)
}

// Two tetrahedra are apart just when there's a gap along some direction that's square to two of
// their edges, so the model tries them all. A negative answer is how deeply they overlap.
fn widest_gap(a: [Point], b: [Point]) -> F64 {
  all_edges = edges(a) + edges(b)
  var widest = -99.0
  for first in all_edges {
    for second in all_edges {
      way = first.cross(second)
      if way.length() > 1e-9 { widest = max(widest, gap_along(way, a, b) / way.length()) }
    }
  }

  widest
}

// One is long and one is flat, like a piece of bread and the picture.
test "solids overlap just when a model finds no gap, to a tenth of a millimeter" (seed: u32) {
  var rng = random.new(seed)
  long = tetrahedron(edit rng, point(20.0, 5.0, 5.0))
  flat = tetrahedron(edit rng, point(1.0, 8.0, 8.0)).map(at => at + point(10.0, 0.0, 0.0))
  gap = widest_gap(long, flat)
  found = (Solid(long).overlaps(Solid(flat)), Solid(flat).overlaps(Solid(long)))
  if gap < 0.0 { expect found == (true, true) }
  if gap > 0.01 { expect found == (false, false) }
}
