import ./geometry { Pose, rotation, x_axis }

const size = vectors.vec2(800.0, 600.0)
const life_size = Framing { focus: point(0.0, 0.0, 0.0), scale: 10.0 }

fn is_at(spot: Spot, x: F64, y: F64) -> Bool { (spot - vectors.vec2(x, y)).length() < 1e-6 }

test "from the street, x is to the right, y is up and z is near" {
  camera = Camera(Viewpoint { turn: 0.0, tilt: 0.0 }, life_size, size)
  expect is_at(camera.spot(point(3.0, 2.0, 5.0)), 430.0, 280.0)
  expect camera.nearness(point(3.0, 2.0, 5.0)) == 5.0
}

test "from above, what was near is low on the canvas" {
  camera = Camera(Viewpoint { turn: 0.0, tilt: 90.0 }, life_size, size)
  expect is_at(camera.spot(point(3.0, 2.0, 5.0)), 430.0, 350.0)
}

test "moving the camera to a piece is the same as moving the piece" (turn: u8, tilt: u8) {
  camera = Camera(Viewpoint { turn: F64(turn), tilt: F64(tilt) }, life_size, size)
  pose = Pose { turn: rotation(x_axis, 70.0), at: point(4.0, 5.0, 6.0) }
  moved = camera.spot(pose.transform_point(point(1.0, 2.0, 3.0)))
  expect is_at(camera.relative_to(pose).spot(point(1.0, 2.0, 3.0)), moved.x, moved.y)
}

test "a fitted camera shows every point" (turn: u8, tilt: u8, places: [(i8, i8, i8); 5]) {
  viewpoint = Viewpoint { turn: F64(turn), tilt: F64(tilt) }
  points = places.map(((x, y, z)) => point(F64(x), F64(y), F64(z)))
  camera = Camera(viewpoint, fit(points, viewpoint, size), size)
  for at in points {
    expect 0.0 < camera.spot(at).x < 800.0 and 0.0 < camera.spot(at).y < 600.0
  }
}
