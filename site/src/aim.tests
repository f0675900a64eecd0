import vectors { vec2 }
import ./geometry { point }
import ./helpers { shape_of }

// From straight above, with the heel at the top left corner and ten pixels to a centimeter.
fn overhead() -> Camera {
  framing = Framing { focus: point(0.0, 0.0, 0.0), scale: 10.0 }
  Camera(Viewpoint { turn: 0.0, tilt: 90.0 }, framing, vec2(0.0, 0.0))
}

test "a pointer finds the place on the loaf, even around a corner" {
  bent = shape_of(100, [(40, 45, 6)])
  expect target(bent, overhead(), none, vec2(122.0, 20.0)) == :bread(0, 12)
  expect target(bent, overhead(), none, vec2(390.0, 250.0)) == :bread(1, 65)
  expect target(bent, overhead(), none, vec2(403.0, 4.0)) == :joint(0)
  expect target(bent, overhead(), none, vec2(122.0, 30.0)) == :nothing
}

test "only the selected joint has notches to point at" {
  bent = shape_of(100, [(40, 45, 6)])
  expect target(bent, overhead(), 0, vec2(460.0, 0.0)) == :notch(0, 0)
  expect target(bent, overhead(), none, vec2(460.0, 0.0)) == :nothing
}

test "of two pieces that cross, the pointer finds the one on top" {
  // Piece 3 comes back over the first at x = 20 cm, tilted up or down by its twist.
  over = shape_of(100, [(30, 45, 6), (40, -45, 6), (50, 45, 5)])
  under = shape_of(100, [(30, 45, 6), (40, -45, 6), (50, 45, 7)])
  expect target(over, overhead(), none, vec2(200.0, 0.0)) is :bread(3, _)
  expect target(under, overhead(), none, vec2(200.0, 0.0)) is :bread(0, _)
}

test "dragging to a notch's dot chooses that notch" (notch: Notches) {
  bent = shape_of(100, [(40, 45, 6), (60, -30, 2)])
  camera = Camera(Viewpoint { turn: 25.0, tilt: 35.0 }, overhead().framing, vec2(0.0, 0.0))
  expect notch_toward(bent, camera, 1, camera.spot(ring(bent, camera, 1)[notch])) == notch
}

expect notch_toward(shape_of(100, [(40, 45, 0)]), overhead(), 0, vec2(400.0, 500.0)) == 6
