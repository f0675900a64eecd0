import vectors
import ./camera { Framing, Viewpoint }
import ./helpers { is_near }

// From the street if `turn` is 0, and from behind if it's 180, at ten pixels to a centimeter.
fn seen_from(turn: F64, corners: [(F64, F64, F64)]) -> ChalkLine {
  framing = Framing { focus: point(0.0, 0.0, 0.0), scale: 10.0 }
  lens = Camera(Viewpoint { turn, tilt: 0.0 }, framing, vectors.vec2(800.0, 600.0))
  ChalkLine(corners.map(((x, y, z)) => point(x, y, z)), lens)
}

fn runs(stretch: [Point], from: Point, to: Point) -> Bool {
  is_near(stretch[0], from) and is_near(stretch[stretch.size - 1], to)
}

// Its last side comes down across its first, 6 cm nearer to the street.
const looped = [
  (-10.0, 0.0, 0.0), (10.0, 0.0, 0.0), (10.0, 10.0, 6.0), (0.0, 10.0, 6.0), (0.0, -10.0, 6.0),
]

test "the farther strand breaks off, and the nearer one bridges it" {
  line = seen_from(0.0, looped)
  ([before, after], [bridge]) = (line.unbroken(0, 4), line.bridges()) else panic("one crossing")
  expect runs(before, line.corners[0], point(-1.0, 0.0, 0.0))
  expect runs(after, point(1.0, 0.0, 0.0), line.corners[4]) and after.size == 5
  expect runs(bridge, point(0.0, 1.0, 6.0), point(0.0, -1.0, 6.0))
}

test "seen from behind, the strand that bridged a crossing is the one that breaks off" {
  line = seen_from(180.0, looped)
  ([before, _], [bridge]) = (line.unbroken(0, 4), line.bridges()) else panic("one crossing")
  expect runs(before, line.corners[0], point(0.0, 1.0, 6.0))
  expect runs(bridge, point(-1.0, 0.0, 0.0), point(1.0, 0.0, 0.0))
}

test "a break carries on around a corner, and hides it" {
  line = seen_from(0.0, [looped[0], (0.5, 0.0, 0.0), (10.0, 0.0, 0.0)] + looped[2..])
  expect line.hides(1) and not line.hides(0) and not line.hides(2)
  expect runs(line.unbroken(0, 1)[0], line.corners[0], point(-1.0, 0.0, 0.0))
  expect runs(line.unbroken(1, 2)[0], point(1.0, 0.0, 0.0), line.corners[2])
}

test "a line that doesn't cross itself is left whole" {
  line = seen_from(0.0, looped[..4])
  [whole] = line.unbroken(1, 3) else panic("one stretch")
  expect runs(whole, line.corners[1], line.corners[3]) and line.bridges().is_empty()
}
