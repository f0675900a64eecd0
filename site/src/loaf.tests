fn two_cuts() -> Loaf {
  cuts = [Cut { at: 35, slant: :left45, twist: 6 }, Cut { at: 15, slant: :right45 }]
  Loaf.with_cuts(100, cuts) else panic("these cuts fit")
}

test "cuts are kept in order, whatever order they're made in" {
  expect two_cuts().cuts.map(cut => cut.at) == [15, 35]
  expect two_cuts().piece_lengths() == [15, 20, 65]
  expect Loaf(100).piece_lengths() == [100]
}

test "a slant's reach covers the true reach of the knife" (slant: Slant) {
  true_reach = F64(radius_mm) * F64(slant.degrees).to_radians().tan()
  expect F64(slant.reach_mm).sign() == true_reach.sign()
  expect -0.001 < F64(slant.reach_mm).abs() - true_reach.abs() < 1.0
}

test "parallel cuts can be closer than cuts that lean toward each other" {
  expect two_cuts().has_room_for(Cut { at: 16, slant: :right45 })
  expect not two_cuts().has_room_for(Cut { at: 15, slant: :right45 })
  expect not two_cuts().has_room_for(Cut { at: 20, slant: :left45 })
  expect two_cuts().has_room_for(Cut { at: 21, slant: :left45 })
}

test "a cut keeps out of the narrow ends" {
  places = [7, 8, 92, 93].filter(at => Loaf(100).has_room_for(Cut { at, slant: :left45 }))
  expect places == [8, 92]
}

test "a sliding cut stops at its neighbor, and at the end" {
  var loaf = two_cuts()
  loaf.slide(0, 90)
  expect loaf.cuts[0] == Cut { at: 29, slant: :right45 }
  loaf.slide(0, -5)
  expect loaf.cuts[0].at == 8
  loaf.slide(1, 50)
  expect loaf.cuts[1] == Cut { at: 50, slant: :left45, twist: 6 }
}

expect Loaf.with_cuts(100, [Cut { at: 20, slant: :left45 }, Cut { at: 22, slant: :right45 }])
  is none

expect twisted_by(11, 1) == 0 and twisted_by(0, -1) == 11 and twisted_by(3, 6) == 9
