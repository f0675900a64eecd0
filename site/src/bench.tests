import ./helpers { Step, bench_of, cuts_of, loaf_from }

fn frame_cut_at(places: [Int]) -> Bench {
  var bench = Bench(:frame)
  for at in places { bench.make_cut(at) }

  bench
}

test "each new cut leans against the one before, and is selected" {
  bench = frame_cut_at([15, 65, 35])
  expect bench.loaf.cuts.map(cut => cut.slant) == [:right45, :left45, :left45]
  expect bench.selected == 1
}

test "the knife takes another slant where the usual one doesn't fit" {
  expect frame_cut_at([6]).loaf.cuts == [Cut { at: 6, slant: :right15 }]
  expect frame_cut_at([20, 22]).loaf.cuts.map(cut => cut.slant) == [:right45, :right45]
  expect frame_cut_at([20, 23]).loaf.cuts.map(cut => cut.slant) == [:right45, :right15]
}

// At 23 cm, 15° right would fit too, and is nearer to what's asked for.
test "the knife picks its own slant where the one that's asked for doesn't fit" {
  var bench = Bench.with_cuts(:frame, [Cut { at: 26, slant: :right45 }]) else panic("it fits")
  bench.make_cut(23, :left45)
  expect bench.selected_cut() == Cut { at: 23, slant: :right45 }
}

test "there's no cutting an end, another cut or the air" {
  expect frame_cut_at([20, each(-3, 5, 20, 95, 104, 5000)]) == frame_cut_at([20])
}

test "the tools do nothing when no cut is selected" {
  var bench = frame_cut_at([20])
  bench.select(7)
  bench.slide_by(1)
  bench.twist_by(1)
  bench.set_slant(:left15)
  bench.repeat()
  bench.remove_cut()
  expect bench.loaf == frame_cut_at([20]).loaf
}

expect [12, 13, 17, 18, 36].map(at => frame_cut_at([35]).chalk_mark_near(at)?.at)
  == [none, 15, 15, none, none]

expect frame_cut_at([20, 80]).roomiest_place() == 50 and frame_cut_at([20]).roomiest_place() == 60

test "the next cut is found from any cut or from none, and around at the ends" {
  (from, step, to) = each((none, 1, 0), (none, -1, 2), (0, 1, 1), (2, 1, 0), (2, -1, 1), (0, -1, 2))
  var bench = frame_cut_at([20, 50, 80])
  bench.select(from)
  bench.select_next(step)
  expect bench.selected == to
}

fn cut_by_hand(challenge: Challenge, steps: [Step]) -> Bench {
  var bench = Bench(challenge)
  for cut in loaf_from(steps).cuts {
    bench.make_cut(cut.at)
    bench.set_slant(cut.slant)
    bench.set_twist(cut.twist)
  }

  bench
}

test "a hint makes the cut that it names, and removes only stray ones" (steps: List<Step>) {
  before = cut_by_hand(each(:frame, :spiral, :knot), steps)
  hinted = before.hint() else return
  var after = copy before
  after.follow_hint()
  expect after.selected_cut() == hinted and after.stray_cuts() == []
  for cut in before.loaf.cuts {
    is_in_bakers_place = before.challenge.recipe().any(bakers => bakers.at == cut.at)
    if cut.at != hinted.at { expect after.loaf.cuts.has(cut) == is_in_bakers_place }
  }
}

test "following the hints finishes a challenge, from any loaf" (steps: List<Step>) {
  var bench = cut_by_hand(each(:frame, :spiral, :knot), steps)
  for _ in bench.challenge.recipe() { bench.follow_hint() }
  expect bench.loaf.cuts == bench.challenge.recipe() and bench.hint() is none
}

test "a hint keeps the later cuts that are in the baker's places" {
  var bench = frame_cut_at([15, 25, 65])
  bench.follow_hint()
  expect bench.selected == 0
  expect bench.loaf.cuts
    == [Cut { at: 15, slant: :right45, twist: 6 }, Cut { at: 65, slant: :right45 }]
}

// The cuts that a loaf gains from Repeat. `number` counts from 1, as the page does.
fn gains(text: Str, number: Int) -> List<Cut> {
  var bench = bench_of(text)
  bench.select(number - 1)
  own = bench.loaf.cuts.size
  bench.repeat()
  bench.loaf.cuts[own..]
}

test "the run begins at the selected cut's piece, and the last one may be only part of it" {
  expect gains("free_20.45.0_55.-30.3", 1) == cuts_of("75.45.0_110.-30.3_130.45.0")
  expect gains("free_20.45.0_55.-30.3", 2) == cuts_of("90.-30.3_125.-30.3")
}

// A cut of 45° needs 8 cm beyond it, and one of 60° needs 10.
test "a copy keeps out of the narrow end" {
  expect gains("frame_46.45.6", 1) == cuts_of("92.45.6")
  expect gains("frame_46.60.6", 1) == [] and gains("frame_47.45.6", 1) == []
}

test "a copy that's too long isn't skipped for a shorter one" {
  expect gains("free_80.45.6_90.45.3", 1) == []
}

// Cuts of 45° that lean toward each other need 6 cm.
test "nothing is repeated if the first copy would cross the last cut" {
  expect gains("free_20.45.0_25.45.1_50.-45.2", 2) == []
  expect gains("free_20.45.0_26.45.1_50.-45.2", 2)[..2] == cuts_of("56.45.1_80.-45.2")
}

test "the thinnest slices fill the longest loaf" {
  expect gains("knot_6.15.0_7.15.1", 2)
    == List.filled_by(167, i => Cut { at: 8 + i, slant: :right15, twist: 1 })
}

// The model moves the whole run along by its own length, again and again, and keeps as many of
// those cuts as make a loaf.
fn repeated_slowly(own: Loaf, first: Size) -> List<Cut> {
  run = own.cuts[first..]
  run_length = own.piece_lengths()[first..own.cuts.size].sum()
  var cuts = own.cuts, moved = run_length
  loop {
    for cut in run {
      longer = cuts + [Cut { ..cut, at: cut.at + moved }]
      if Loaf.with_cuts(own.length, longer) is none { return cuts }
      cuts = longer
    }

    moved += run_length
  }
}

test "Repeat agrees with a slow model, from every cut" (steps: List<Step>) {
  var before = cut_by_hand(each(Challenge.all), steps)
  for first in 0..before.loaf.cuts.size {
    before.select(first)
    var after = copy before
    after.repeat()
    expect after.loaf.cuts == repeated_slowly(before.loaf, first) and after.selected == first
    expect before.can_repeat() == (after != before)
  }
}
