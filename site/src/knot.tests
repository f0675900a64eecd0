import math { tau }
import random
import ./geometry { point, rotation, x_axis, y_axis }

fn sampled(curve: fn(F64) -> Point) -> List<Point> {
  List.filled_by(60, i => curve(tau * F64(i) / 60.0))
}

// This goes `around` times around a doughnut and `through` times through its hole.
fn on_doughnut(around: F64, through: F64) -> List<Point> {
  sampled(t => {
    out = 2.0 + (through * t).cos()
    point(out * (around * t).cos(), out * (around * t).sin(), (through * t).sin())
  })
}

fn figure_eight() -> List<Point> {
  sampled(t => {
    out = 2.0 + (2.0 * t).cos()
    point(out * (3.0 * t).cos(), out * (3.0 * t).sin(), (4.0 * t).sin())
  })
}

test "well-known knots have their published determinants, from any side" (tip: u8, spin: u8) {
  turn = rotation(x_axis, F64(tip) * 1.5).times(rotation(y_axis, F64(spin) * 1.5))
  expect determinant(on_doughnut(2.0, 3.0).map(p => turn.rotate(p))) == 3.0
  expect determinant(on_doughnut(2.0, 7.0).map(p => turn.rotate(p))) == 7.0
  expect determinant(figure_eight().map(p => turn.rotate(p))) == 5.0
}

test "a ring isn't knotted, however tangled it looks" (tip: u8, spin: u8) {
  turn = rotation(x_axis, F64(tip) * 1.5).times(rotation(y_axis, F64(spin) * 1.5))
  expect not is_knotted(on_doughnut(4.0, 1.0).map(p => turn.rotate(p)))
  expect not is_knotted(on_doughnut(1.0, 5.0).map(p => turn.rotate(p)))
}

// Five bars run across five others, on a grid. Seen along an axis, its corners and sides hide
// behind each other.
test "a trefoil that's all right angles is a knot, whichever face is in front" {
  turn = rotation(x_axis, F64(each(0..4) * 90)).times(rotation(y_axis, F64(each(0..4) * 90)))
  trefoil = [0, 2, 4, 1, 3].flat_map(bar => {
    (from, to) = (F64(bar), F64((bar + 2) % 5))
    [point(from, from, 0.0), point(from, from, 1.0), point(from, to, 1.0), point(from, to, 0.0)]
  })

  expect determinant(trefoil.map(corner => turn.rotate(corner))) == 3.0
}

fn tangle(edit rng: random.Rng, sides: Size) -> List<Point> {
  List.filled_by(sides, _ => point(rng.float(), rng.float(), rng.float()) * 40.0)
}

// It's a theorem that five straight sides can't tie a knot, and that six can only tie a trefoil.
test "five sides are never a knot, and six are a ring or a trefoil" {
  var rng = random.new(1), trefoils = 0
  for _ in 0..3000 {
    expect not is_knotted(tangle(edit rng, 5))
    found = determinant(tangle(edit rng, 6))
    expect found == 1.0 or found == 3.0
    if found == 3.0 { trefoils += 1 }
  }

  expect trefoils > 0
}

test "a tangle's determinant is odd, and doesn't depend on how it's looked at" (seed: u32) {
  var rng = random.new(seed)
  corners = tangle(edit rng, 14)
  found = determinant(corners)
  expect found.floor_mod(2.0) == 1.0 and is_knotted(corners) == (found > 1.0)
  turn = rotation(x_axis, rng.float() * 360.0).times(rotation(y_axis, rng.float() * 360.0))
  expect determinant(corners.map(corner => turn.rotate(corner))) == found
  expect determinant(corners[5..] + corners[..5]) == found
  expect determinant(corners.reversed()) == found

  // A cut that isn't twisted adds a corner in the middle of a side.
  expect determinant(corners + [(corners[13] + corners[0]) / 2.0]) == found
}

expect not is_knotted([])
expect not is_knotted([point(0.0, 0.0, 0.0), point(1.0, 0.0, 0.0), point(0.0, 1.0, 0.0)])
