import ./challenge { Challenge }
import ./helpers { Step, loaf_from, loaf_of }

// The slow model walks along 360 lines of the crust, from one end of the piece to the other. It
// takes very short steps near the heel and the tip, where the crust curves most.
fn lowest_by_walking(shape: Shape, piece: Size) -> F64 {
  length = F64(shape.loaf.length)
  tapers = List.filled_by(101, i => 5.0 * (F64(i) / 100.0).powi(3))
  places = tapers
    + List.filled_by(shape.loaf.length - 10, i => F64(i + 5))
    + tapers.map(back => length - back)
  var least = F64.infinity()
  for degrees in 0..360 {
    around = F64(degrees).to_radians()
    ends = [0.0]
      + shape.loaf.cuts.map(cut => {
        F64(cut.at) - 2.5 * around.sin() * F64(cut.slant.degrees).to_radians().tan()
      })
      + [length]
    (from, to) = (ends[piece], ends[piece + 1])
    for along in [from, to] + places.filter(along => from < along < to) {
      least = min(least, shape.poses[piece].transform_point(crust_point(along, around, length)).y)
    }
  }

  least
}

test "a piece's lowest crust matches a slow model, to a hundredth of a millimeter" (
  steps: [Step; 4],
) {
  set_time_limit(120s)
  shape = Shape(loaf_from(steps), Challenge.spiral.start())
  for piece in 0..shape.poses.size {
    expect -1e-6 < lowest_by_walking(shape, piece) - lowest(shape, piece) < 0.001
  }
}

test "a loaf that stands on its heel or its tip is lowest there" {
  (degrees, height) = each((90.0, 0.0), (-90.0, -100.0))
  turn = geometry.rotation(geometry.z_axis, degrees)
  shape = Shape(Loaf(100), geometry.Pose { turn, at: point(0.0, 0.0, 0.0) })
  expect (lowest(shape, 0) - height).abs() < 1e-6
}

fn clearance_mm(cuts: [(Int, Int, Int)]) -> Int {
  shape = Shape(loaf_of(130, cuts), Challenge.spiral.start())
  heights = List.filled_by(shape.poses.size, piece => lowest(shape, piece))
  geometry.whole(10.0 * (heights.min() else panic("there's a piece")))
}

test "the baker's spiral clears the table by 9 mm, and one twisted slice can sink it" {
  bakers = [14, 42, 70, 98].flat_map(at => [(at, -45, 7), (at + 14, 45, 6)])
  expect clearance_mm(bakers) == 9
  expect clearance_mm([(9, -45, 2), (11, -45, 10)] + bakers) == 2
  expect clearance_mm([(10, -60, 3), (11, -60, 9)] + bakers) == -13
  expect clearance_mm([(14, 45, 7)]) / 10 == -15
}
