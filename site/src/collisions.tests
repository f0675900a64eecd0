import random
import ./geometry { Point, Pose, point, x_axis }
import ./helpers { Step, loaf_from, shape_of }
import ./loaf { Cut }

fn cube(middle: Point) -> Solid {
  Solid([-1.0, 1.0].flat_map(x => [-1.0, 1.0].flat_map(y => {
    [-1.0, 1.0].map(z => middle + point(x, y, z))
  })))
}

test "thin slices of a straight loaf don't collide" {
  expect find(shape_of(100, [(20, 60, 0), (21, 60, 0), (22, 60, 0), (23, 60, 0)]), []) == []
}

test "a loaf that turns back across itself collides" {
  shape = shape_of(100, [(30, 45, 6), (40, -45, 6), (50, 45, 6)])
  expect find(shape, []) == [:pieces(0, 3)]
}

test "the ends of a closed loop don't collide, but ends that overshoot do" {
  expect find(shape_of(100, [(15, 45, 6), (35, -45, 6), (65, 45, 6), (85, -45, 6)]), []) == []
  overshot = shape_of(102, [(15, 45, 6), (35, -45, 6), (65, 45, 6), (85, -45, 6)])
  expect find(overshot, []) == [:pieces(0, 4)]
}

// In both, the tip runs about 2 mm into the heel. The first is 3° off, and the second is 4° off.
test "ends that press together collide, unless they line up" {
  in_line = shape_of(126, [(19, 60, 4), (48, -45, 8), (74, 30, 4), (91, -45, 8), (114, 45, 3)])
  askew = shape_of(110, [(10, -45, 7), (45, 60, 4), (60, -45, 8), (76, 30, 9), (99, 60, 7)])
  expect in_line.ends().touch() and find(in_line, []) == []
  expect askew.ends().touch() and find(askew, []) == [:pieces(0, 5)]
}

test "a closed loop can still collide, where it crosses itself" {
  eight = shape_of(180, [
    (10, 45, 6), (60, 45, 6), (80, -45, 6), (110, 45, 6), (150, 45, 6), (170, -45, 6),
  ])
  expect eight.ends().are_closed() and find(eight, []) == [:pieces(1, 4)]
}

test "a collision involves its own pieces, and no others" {
  expect [0, 1, 2, 3, 4].filter(piece => Collision.pieces(1, 3).involves(piece)) == [1, 3]
  expect [0, 1, 2, 3, 4].filter(piece => Collision.prop(2).involves(piece)) == [2]
  expect [0, 1, 2, 3, 4].filter(piece => Collision.table(4).involves(piece)) == [4]
}

// At 2.5 cm from an end, the bread's radius is 2.1 cm.
test "the bread reaches both of its ends, and narrows toward them" {
  shape = shape_of(100, [(40, 45, 0)])
  for (piece, x, y) in [(0, -0.95, 0.0), (1, 100.95, 0.0), (0, 1.5, 3.05), (1, 98.5, 3.05)] {
    expect find(shape, [cube(point(x, y, 0.0))]) == [:prop(piece)]
  }

  for (x, y) in [(-1.05, 0.0), (101.05, 0.0), (1.5, 3.15), (98.5, 3.15)] {
    expect find(shape, [cube(point(x, y, 0.0))]) == []
  }
}

test "a prop collides with the piece that it reaches, and not from a millimeter away" {
  shape = shape_of(100, [(40, 45, 6)])
  expect find(shape, [cube(point(43.4, 0.0, 30.0))]) == [:prop(1)]
  expect find(shape, [cube(point(43.6, 0.0, 30.0))]) == []
}

test "a piece is round to within a quarter of a millimeter" {
  shape = shape_of(100, [(40, 60, 0), (60, -60, 0)])
  around = F64(each(0..72) * 5).to_radians()
  out = point(0.0, around.cos(), around.sin())
  expect find(shape, [Solid([x_axis * 50.0 + out * 2.475])]) == [:prop(1)]
  expect find(shape, [Solid([x_axis * 50.0 + out * 2.501])]) == []
}

// The slow model knows nothing of solids. It fills each piece with points, and asks how deep each
// is in another piece. A negative depth is outside, and is never more than the true distance.
fn depth_in_straight(shape: Shape, piece: Size, at: Point) -> F64 {
  length = F64(shape.loaf.length)
  past = shape.loaf.cuts.map(cut => (at - x_axis * F64(cut.at)).dot(normal_of(cut)))
  from_start = if piece == 0 { at.x } else { past[piece - 1] }
  to_end = if piece == past.size { length - at.x } else { -past[piece] }
  min(min(from_start, to_end), body.radius_at(at.x, length) - at.y.hypot(at.z))
}

fn normal_of(cut: Cut) -> Point {
  angle = F64(cut.slant.degrees).to_radians()
  point(angle.cos(), 0.0, angle.sin())
}

fn points_in(shape: Shape, piece: Size) -> List<Point> {
  var points = List<Point>()
  for step in (shape.loaf.piece_start(piece) - 5) * 2..=(shape.loaf.piece_end(piece) + 5) * 2 {
    for side in 0..24 {
      crust = body.crust_point(F64(step) / 2.0, F64(side * 15).to_radians(), 150.0)
      if depth_in_straight(shape, piece, crust) > -0.001 { points.push(crust) }
    }
  }

  points.map(inside => shape.poses[piece].transform_point(inside))
}

fn deepest(shape: Shape, points: [Point], piece: Size) -> F64 {
  back = shape.poses[piece].inverse()
  points.map(at => depth_in_straight(shape, piece, back.transform_point(at))).max() else -99.0
}

// Returns how many pairs of pieces clearly overlap.
fn expect_as_model(shape: Shape) -> Int {
  found = find(shape, [])
  points = List.filled_by(shape.poses.size, piece => points_in(shape, piece))
  var overlaps = 0
  for later in 2..points.size {
    for earlier in 0..later - 1 {
      depth = max(deepest(shape, points[earlier], later), deepest(shape, points[later], earlier))
      if depth > 0.1 {
        expect found.has(:pieces(earlier, later))
        overlaps += 1
      }

      if depth < -0.5 { expect not found.has(:pieces(earlier, later)) }
    }
  }

  overlaps
}

test "collisions match a slow model" (steps: [Step; 7]) {
  set_time_limit(120s)
  _ = expect_as_model(Shape(loaf_from(steps), Pose.identity()))
}

// Hardly any loaf that's cut at random collides, so these have sharp corners that are close
// together.
test "collisions match a slow model in tightly curled loaves" {
  set_time_limit(120s)
  var rng = random.new(1), overlaps = 0
  for _ in 0..60 {
    steps = List.filled_by(7, i => Step {
      skip: 8 + rng.below(5),
      slant: if i % 2 == 0 { :left60 } else { :right45 },
      twist: 5 + rng.below(3),
    })

    overlaps += expect_as_model(Shape(loaf_from(steps), Pose.identity()))
  }

  expect overlaps >= 100
}
