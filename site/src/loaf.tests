fn two_cuts() -> Loaf {
  cuts = [Cut { at: 35, slant: :left45, twist: 6 }, Cut { at: 15, slant: :right45 }]
  Loaf.with_cuts(100, cuts) else panic("these cuts fit")
}

test "cuts are kept in order, whatever order they're made in" {
  expect two_cuts().cuts.map(cut => cut.at) == [15, 35]
  expect two_cuts().piece_lengths() == [15, 20, 65]
  expect Loaf(100).piece_lengths() == [100]
}

test "a slant's reach is the true reach of the knife, rounded" (slant: Slant) {
  true_reach = F64(radius_mm * tenths_per_mm) * F64(slant.degrees).to_radians().tan()
  expect F64(slant.reach_tenth_mm) == true_reach.round()
}

test "parallel cuts can be closer than cuts that lean toward each other" {
  expect two_cuts().has_room_for(Cut { at: 16, slant: :right45 })
  expect not two_cuts().has_room_for(Cut { at: 15, slant: :right45 })
  expect not two_cuts().has_room_for(Cut { at: 20, slant: :left45 })
  expect two_cuts().has_room_for(Cut { at: 21, slant: :left45 })
}

// At 2 cm they'd leave 9.4 mm.
test "cuts of 45° and 30° that lean the same way need 3 cm" {
  expect not two_cuts().has_room_for(Cut { at: each(13, 17), slant: :right30 })
  expect two_cuts().has_room_for(Cut { at: each(12, 18), slant: :right30 })
}

test "a cut keeps out of the narrow ends" {
  places = [7, 8, 92, 93].filter(at => Loaf(100).has_room_for(Cut { at, slant: :left45 }))
  expect places == [8, 92]
}

test "a sliding cut stops at its neighbor, and at the end" {
  var loaf = two_cuts()
  loaf.slide(0, 90)
  expect loaf.cuts[0] == Cut { at: 29, slant: :right45 }
  loaf.slide(0, -5)
  expect loaf.cuts[0].at == 8
  loaf.slide(1, 50)
  expect loaf.cuts[1] == Cut { at: 50, slant: :left45, twist: 6 }
}

expect Loaf.with_cuts(100, [Cut { at: 20, slant: :left45 }, Cut { at: 22, slant: :right45 }])
  is none

expect twisted_by(11, 1) == 0 and twisted_by(0, -1) == 11 and twisted_by(3, 6) == 9

// Where the knife really meets the far and near edges, in millimeters from the heel.
fn true_edges(cut: Cut) -> List<F64> {
  reach = 25.0 * F64(cut.slant.degrees).to_radians().tan()
  [F64(cut.at * 10) + reach, F64(cut.at * 10) - reach]
}

test "two cuts fit just when they leave 1 cm of crust between them" (first: Slant, second: Slant) {
  earlier = Cut { at: 50, slant: first }
  for at in 50..=62 {
    later = Cut { at, slant: second }
    (from, to) = (true_edges(earlier), true_edges(later))
    thinnest = min(to[0] - from[0], to[1] - from[1])
    fits = Loaf.with_cuts(100, [earlier, later]) is not none
    expect fits == (thinnest > 9.999_999)
  }
}

test "a cut fits just when it keeps out of the last 5 cm of each end" (slant: Slant) {
  for at in 0..=100 {
    cut = Cut { at, slant }
    expect Loaf(100).has_room_for(cut) == true_edges(cut).all(edge => 49.999 < edge < 950.001)
  }
}
