import ./helpers { Step, loaf_from }

fn cut_at(places: [Int]) -> Bench {
  var bench = Bench(:frame)
  for at in places { bench.cut(at) }

  bench
}

test "each new cut leans against the one before, and is selected" {
  bench = cut_at([15, 65, 35])
  expect bench.loaf.cuts.map(cut => cut.slant) == [:right45, :left45, :left45]
  expect bench.selected == 1
}

test "the knife takes another slant where the usual one doesn't fit" {
  expect cut_at([6]).loaf.cuts == [Cut { at: 6, slant: :right15 }]
  expect cut_at([20, 22]).loaf.cuts.map(cut => cut.slant) == [:right45, :right30]
}

test "there's no cutting an end, another cut or the air" {
  expect cut_at([20, each(-3, 5, 20, 95, 104, 5000)]) == cut_at([20])
}

test "the tools do nothing when no cut is selected" {
  var bench = cut_at([20])
  bench.select(7)
  bench.slide_by(1)
  bench.twist_by(1)
  bench.set_slant(:left15)
  bench.remove_cut()
  expect bench.loaf == cut_at([20]).loaf
}

expect [12, 13, 17, 18, 36].map(at => cut_at([35]).chalk_mark_near(at))
  == [none, 15, 15, none, none]

expect cut_at([20, 80]).roomiest_place() == 50 and cut_at([20]).roomiest_place() == 60

test "following the hints finishes a challenge, from any loaf" (steps: List<Step>) {
  var bench = Bench(each(:frame, :spiral, :knot))
  for cut in loaf_from(steps).cuts {
    bench.cut(cut.at)
    bench.set_slant(cut.slant)
    bench.set_twist(cut.twist)
  }

  for _ in bench.challenge.recipe() { bench.follow_hint() }
  expect bench.loaf.cuts == bench.challenge.recipe() and bench.hint() is none
}

test "a hint keeps the later cuts that are in the baker's places" {
  var bench = cut_at([15, 25, 65])
  bench.follow_hint()
  expect bench.selected == 0
  expect bench.loaf.cuts
    == [Cut { at: 15, slant: :right45, twist: 6 }, Cut { at: 65, slant: :right45 }]
}
