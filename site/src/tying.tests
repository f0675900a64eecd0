import ./challenge { Challenge }

test "the show starts tied, goes straight and ends tied" {
  knot = Challenge.knot
  gaps = [0.0, 5.0, 11.799].map(at => shape_at(knot.bakers_loaf(), knot.start(), at).ends().gap_mm)
  expect gaps == [0, 1800, 0]
}
