import ./challenge { Challenge }
import ./helpers { Step, loaf_from, loaf_of }

test "a twist swings the short way around, and comes to rest on its notch" {
  before = Swing.at_rest(loaf_of(100, [(20, 45, 11)]))
  after = loaf_of(100, [(20, 45, 1)])
  expect before.toward(after, 0.75).degrees == [15.0]
  expect not before.toward(after, 0.75).is_at_rest() and before.toward(after, 0.999).is_at_rest()
}

test "a new cut swings from straight, and the others stay still" {
  before = Swing.at_rest(loaf_of(100, [(50, 45, 6)]))
  expect before.toward(loaf_of(100, [(20, 45, 4), (50, 45, 6)]), 0.5).degrees == [60.0, 180.0]
}

test "once it's at rest, the shape that's drawn is the one that's judged" (
  from: List<Step>,
  to: List<Step>,
  challenge: Challenge,
) {
  var swing = Swing.at_rest(loaf_from(from))
  for _ in 0..12 { swing = swing.toward(loaf_from(to), 0.5) }

  expect swing.is_at_rest()
  expect swing.shape(challenge.start()) == Shape(loaf_from(to), challenge.start())
}
