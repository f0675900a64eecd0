import ./helpers { loaf_of }

fn area(patch: Patch) -> F64 {
  var twice = point(0.0, 0.0, 0.0)
  for i in 2..patch.corners.size {
    twice += (patch.corners[i - 1] - patch.corners[0]).cross(patch.corners[i] - patch.corners[0])
  }

  twice.length() / 2.0
}

fn skin_area(patches: [Patch]) -> F64 { patches.filter(patch => patch.lift == 0.0).sum(area) }

// A slanted cut through the center line takes as much crust from one side as it adds to the other.
test "each piece gets the crust of its center length, and none is lost" {
  baked = bake(100)
  pieces = slice(baked, loaf_of(100, [(20, 60, 0), (21, 60, 3), (31, -60, 6), (55, 15, 0)]))
  girth = 2.0 * body.radius * F64(sides) * (pi / F64(sides)).sin()
  for (piece, length) in [(1, 1.0), (2, 10.0), (3, 24.0)] {
    expect skin_area(pieces[piece]).is_near(girth * length, 1e-6)
  }

  expect pieces.sum(piece => skin_area(piece)).is_near(skin_area(baked), 1e-6)
}
