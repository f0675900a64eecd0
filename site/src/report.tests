import ./body
import ./helpers { loaf_of }
import ./loaf { Cut, Notches, Slant }
import ./words

fn unmet(challenge: Challenge, cuts: [(Int, Int, Int)]) -> List<Goal> {
  report = Report(challenge, loaf_of(challenge.length, cuts))
  challenge.goals().filter(goal => not report.meets(goal))
}

fn by_the_baker(challenge: Challenge) -> Report { Report(challenge, challenge.bakers_loaf()) }

test "the baker's recipes finish their challenges" {
  expect by_the_baker(each(:frame, :spiral, :knot)).is_finished()
}

test "the baker's loops close with nothing to spare for rounding" {
  expect by_the_baker(each(:frame, :knot)).ends == Ends { gap_mm: 0, kink_degrees: 0 }
}

test "a straight loaf finishes nothing, and collides with nothing" (challenge: Challenge) {
  report = Report(challenge, Loaf(challenge.length))
  expect not report.is_finished() and report.collisions == []
}

test "a frame that's built away from the picture doesn't frame it" {
  expect unmet(:frame, [(15, -45, 6), (35, 45, 6), (65, -45, 6), (85, 45, 6)]) == [:around_picture]
}

test "a frame that's too narrow runs through the picture" {
  expect unmet(:frame, [(13, 45, 6), (37, -45, 6), (63, 45, 6), (87, -45, 6)]) == [:no_collisions]
}

test "a cut that isn't twisted isn't a corner" {
  expect unmet(:frame, [(15, 45, 6), (35, -45, 6), (50, 15, 0), (65, 45, 6), (85, -45, 6)]) == []
}

test "a closed loop with four corners isn't a frame unless they're square" {
  leaning = [(20, 60, 6), (42, -30, 6), (70, 60, 6), (92, -30, 6)]
  expect Report(:frame, loaf_of(100, leaning)).corners == [120, 60, 120, 60]
  expect unmet(:frame, leaning) == [:four_corners, :no_collisions]
}

test "a frame has four corners, and not three or five" {
  three = [(15, 45, 6), (35, -45, 6), (65, 45, 6)]
  expect unmet(:frame, three).has(:four_corners)
  expect unmet(:frame, three + [(85, -45, 6), (92, each(45, 15), 6)]).has(:four_corners)
}

// The baker's first four cuts, and then these.
fn spiral_ending(cuts: [(Int, Int, Int)]) -> List<(Int, Int, Int)> {
  [(14, -45, 7), (28, 45, 6), (42, -45, 7), (56, 45, 6)] + cuts
}

test "a spiral that runs through the glass isn't finished" {
  tight = spiral_ending([(70, -45, 7), (84, 45, 6), (98, -45, 7), (112, 60, 6)])
  expect unmet(:spiral, tight) == [:no_collisions]
  expect Report(:spiral, loaf_of(130, tight)).collisions == [:prop(8)]
}

// The baker's spiral, with one slice of its first side turned where it lies.
fn spiral_with_slice(from: Int, to: Int, degrees: Int, twist: Int) -> List<(Int, Int, Int)> {
  [(from, degrees, twist), (to, degrees, 12 - twist)]
    + spiral_ending([(70, -45, 7), (84, 45, 6), (98, -45, 7), (112, 45, 6)])
}

// The first is 0.07 mm under, though its solid of 24 sides is clear. The second is 0.02 mm over.
test "a spiral with the least crust below the bottle's base isn't finished" {
  expect unmet(:spiral, spiral_with_slice(7, 11, -30, 2)) == [:no_collisions]
  expect unmet(:spiral, spiral_with_slice(8, 10, -45, 2)) == []
}

test "only the piece that's in the table collides" {
  expect Report(:spiral, loaf_of(130, spiral_with_slice(10, 11, -60, 3))).collisions == [:table(1)]
}

test "a piece that hits the bottle and the table has two collisions, and the bottle comes first" {
  found = Report(:spiral, loaf_of(130, [(8, -45, 5)]))
  expect found.collisions == [:prop(1), :table(1)]
  expect words.reading(:no_collisions, found) == "piece 2 hits the bottle, +1"
}

test "only the spiral has a table to hit" (challenge: Challenge) {
  hanging = loaf_of(challenge.length, [(30, 45, 8)])
  expect body.lowest(Shape(hanging, challenge.start()), 1) < -30.0
  expect Report(challenge, hanging).collisions.has(:table(1)) == (challenge == :spiral)
}

// They make 1.98 and 2.08 turns.
test "a spiral needs all of its two turns" {
  short = spiral_ending([(70, -45, 7), (85, 45, 5), (99, -45, 8), (113, 45, 7)])
  enough = spiral_ending([(70, -45, 7), (84, 45, 5), (99, -45, 8), (113, 45, 6)])
  expect unmet(:spiral, short) == [:two_turns] and unmet(:spiral, enough) == []
}

// They climb 14.9 cm and 15.5 cm.
test "a spiral needs all of its 15 cm" {
  short = spiral_ending([(70, -45, 7), (84, 45, 6), (101, -45, 7), (115, 45, 4)])
  enough = spiral_ending([(70, -45, 7), (84, 45, 6), (101, -45, 7), (116, 45, 4)])
  expect unmet(:spiral, short) == [:climbs] and unmet(:spiral, enough) == []
}

// It has nine sides of 14 cm, and 4 cm more, and rises about 2.6 cm along each.
test "the baker's spiral makes two and a quarter turns" {
  expect by_the_baker(:spiral).coil == Coil { tenths_of_a_turn: 22, climb_cm: 23 }
}

test "one turn around the bottle isn't a spiral" {
  expect unmet(:spiral, [(14, -45, 7), (28, 45, 6), (42, -45, 7)])
    == [:two_turns, :climbs, :hugs_bottle]
}

// The last side passes 7 cm from the axis, so it's within 14 cm for the first 19 of its 32 cm.
test "two turns with a tail sticking out aren't finished" {
  report =
    Report(:spiral, Loaf.with_cuts(130, Challenge.spiral.recipe()[..7]) else panic("it fits"))
  expect report.meets(:two_turns) and report.loose_cm == 13 and not report.is_finished()
}

test "a coil beside the bottle isn't around it" {
  beside = [22, 50, 78, 106].flat_map(at => [(at, -45, 7), (at + 14, 45, 6)])
  expect unmet(:spiral, beside).has(:two_turns)
}

test "a closed loop isn't always a knot" {
  expect unmet(:knot, [(20, 45, 6), (70, -45, 6), (110, 45, 6), (160, -45, 6)]) == [:knotted]
}

test "a closed loop that passes through itself is neither a knot nor finished" {
  eight = [(10, 45, 6), (60, 45, 6), (80, -45, 6), (110, 45, 6), (150, 45, 6), (170, -45, 6)]
  expect unmet(:knot, eight) == [:knotted, :no_collisions]
}

test "a knot's mirror image is a knot" {
  mirrored =
    Challenge.knot.recipe().map(cut => (Int(cut.at), cut.slant.degrees, (12 - cut.twist) % 12))
  expect unmet(:knot, mirrored) == []
}

test "a cut that isn't twisted neither ties a knot nor undoes one" (at: u8, slant: Slant) {
  var tied = Challenge.knot.bakers_loaf()
  var ring = loaf_of(180, [(20, 45, 6), (70, -45, 6), (110, 45, 6), (160, -45, 6)])
  _ = tied.add(Cut { at, slant })
  _ = ring.add(Cut { at, slant })
  expect Report(:knot, tied).is_knotted and not Report(:knot, ring).is_knotted
}

test "a loaf with as many cuts as will fit can be judged" (twist: Notches) {
  cuts = List.filled_by(169, i => (i + 6, 15, Int(twist)))
  expect not Report(:knot, loaf_of(180, cuts)).is_finished()
}

test "a knot with loose ends isn't finished" {
  loose = Challenge.knot.recipe()[..11].map(cut => (Int(cut.at), cut.slant.degrees, Int(cut.twist)))
  expect unmet(:knot, loose) == [:ends_touch, :ends_line_up, :knotted]
}
