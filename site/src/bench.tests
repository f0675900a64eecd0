import ./helpers { Step, loaf_from }

fn cut_at(places: [Int]) -> Bench {
  var bench = Bench(:frame)
  for at in places { bench.cut(at) }

  bench
}

test "each new cut leans against the one before, and is selected" {
  bench = cut_at([15, 65, 35])
  expect bench.loaf.cuts.map(cut => cut.slant) == [:right45, :left45, :left45]
  expect bench.selected == 1
}

test "the knife takes another slant where the usual one doesn't fit" {
  expect cut_at([6]).loaf.cuts == [Cut { at: 6, slant: :right15 }]
  expect cut_at([20, 22]).loaf.cuts.map(cut => cut.slant) == [:right45, :right45]
  expect cut_at([20, 23]).loaf.cuts.map(cut => cut.slant) == [:right45, :right15]
}

// At 23 cm, 15° right would fit too, and is nearer to what's asked for.
test "the knife picks its own slant where the one that's asked for doesn't fit" {
  var bench = Bench.with_cuts(:frame, [Cut { at: 26, slant: :right45 }]) else panic("it fits")
  bench.cut(23, :left45)
  expect bench.selected_cut() == Cut { at: 23, slant: :right45 }
}

test "there's no cutting an end, another cut or the air" {
  expect cut_at([20, each(-3, 5, 20, 95, 104, 5000)]) == cut_at([20])
}

test "the tools do nothing when no cut is selected" {
  var bench = cut_at([20])
  bench.select(7)
  bench.slide_by(1)
  bench.twist_by(1)
  bench.set_slant(:left15)
  bench.remove_cut()
  expect bench.loaf == cut_at([20]).loaf
}

expect [12, 13, 17, 18, 36].map(at => cut_at([35]).chalk_mark_near(at)?.at)
  == [none, 15, 15, none, none]

expect cut_at([20, 80]).roomiest_place() == 50 and cut_at([20]).roomiest_place() == 60

test "the next cut is found from any cut or from none, and around at the ends" {
  (from, step, to) = each((none, 1, 0), (none, -1, 2), (0, 1, 1), (2, 1, 0), (2, -1, 1), (0, -1, 2))
  var bench = cut_at([20, 50, 80])
  bench.select(from)
  bench.select_next(step)
  expect bench.selected == to
}

fn cut_by_hand(challenge: Challenge, steps: [Step]) -> Bench {
  var bench = Bench(challenge)
  for cut in loaf_from(steps).cuts {
    bench.cut(cut.at)
    bench.set_slant(cut.slant)
    bench.set_twist(cut.twist)
  }

  bench
}

test "a hint makes the cut that it names, and removes only stray ones" (steps: List<Step>) {
  before = cut_by_hand(each(:frame, :spiral, :knot), steps)
  hinted = before.hint() else return
  var after = copy before
  after.follow_hint()
  expect after.selected_cut() == hinted and after.stray_cuts() == []
  for cut in before.loaf.cuts {
    is_in_bakers_place = before.challenge.recipe().any(bakers => bakers.at == cut.at)
    if cut.at != hinted.at { expect after.loaf.cuts.has(cut) == is_in_bakers_place }
  }
}

test "following the hints finishes a challenge, from any loaf" (steps: List<Step>) {
  var bench = cut_by_hand(each(:frame, :spiral, :knot), steps)
  for _ in bench.challenge.recipe() { bench.follow_hint() }
  expect bench.loaf.cuts == bench.challenge.recipe() and bench.hint() is none
}

test "a hint keeps the later cuts that are in the baker's places" {
  var bench = cut_at([15, 25, 65])
  bench.follow_hint()
  expect bench.selected == 0
  expect bench.loaf.cuts
    == [Cut { at: 15, slant: :right45, twist: 6 }, Cut { at: 65, slant: :right45 }]
}
