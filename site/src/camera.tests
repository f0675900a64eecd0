import ./geometry { Pose, rotation, x_axis }

const size = vectors.vec2(800.0, 600.0)
const life_size = Framing { focus: point(0.0, 0.0, 0.0), scale: 10.0 }

fn is_at(spot: Spot, x: F64, y: F64) -> Bool { (spot - vectors.vec2(x, y)).length() < 1e-6 }

test "from the street, x is to the right, y is up and z is near" {
  camera = Camera(Viewpoint { turn: 0.0, tilt: 0.0 }, life_size, size)
  expect is_at(camera.spot(point(3.0, 2.0, 5.0)), 430.0, 280.0)
  expect camera.nearness(point(3.0, 2.0, 5.0)) == 5.0
}

test "from above, what was near is low on the canvas" {
  camera = Camera(Viewpoint { turn: 0.0, tilt: 90.0 }, life_size, size)
  expect is_at(camera.spot(point(3.0, 2.0, 5.0)), 430.0, 350.0)
}

test "moving the camera to a piece is the same as moving the piece" (turn: u8, tilt: u8) {
  camera = Camera(Viewpoint { turn: F64(turn), tilt: F64(tilt) }, life_size, size)
  pose = Pose { turn: rotation(x_axis, 70.0), at: point(4.0, 5.0, 6.0) }
  moved = camera.spot(pose.transform_point(point(1.0, 2.0, 3.0)))
  expect is_at(camera.relative_to(pose).spot(point(1.0, 2.0, 3.0)), moved.x, moved.y)
}

test "a fitted camera shows every point" (turn: u8, tilt: u8, places: [(i8, i8, i8); 5]) {
  viewpoint = Viewpoint { turn: F64(turn), tilt: F64(tilt) }
  points = places.map(((x, y, z)) => point(F64(x), F64(y), F64(z)))
  camera = Camera(viewpoint, fit(points, viewpoint, size), size)
  for at in points {
    expect 0.0 < camera.spot(at).x < 800.0 and 0.0 < camera.spot(at).y < 600.0
  }
}

test "a fitted camera shows a halo too, and is no farther off than it has to be" (
  turn: u8,
  places: [(i8, i8, i8); 4],
  dots: [(i8, i8, i8); 3],
) {
  viewpoint = Viewpoint { turn: F64(turn), tilt: 30.0 }
  points = places.map(((x, y, z)) => point(F64(x), F64(y), F64(z)))
  halo = Halo { middle: points[0], reaches: dots.map(((x, y, z)) => point(F64(x), F64(y), F64(z))) }
  camera = Camera(viewpoint, fit(points, viewpoint, size, halo), size)
  scale = camera.framing.scale

  // This is how many pixels each has to spare, beyond its margin.
  spare = points.map(at => to_edge(camera.spot(at)) - 8.0 * scale)
    + halo.reaches.map(reach => to_edge(camera.spot(halo.middle + reach / scale)) - 10.0)
  expect spare.all(pixels => pixels > -1e-6) and spare.any(pixels => pixels < 1e-6)
}

fn to_edge(spot: Spot) -> F64 {
  min(min(spot.x, 800.0 - spot.x), min(spot.y, 600.0 - spot.y))
}
