import ./helpers { bench_of, cuts_of }

fn answer_for(text: Str) -> Answer {
  bench = bench_of(text)
  answer(bench.challenge, bench.loaf)
}

fn ways_for(text: Str) -> List<Way> {
  :ways(ways) = answer_for(text) else return []
  ways
}

fn offered(text: Str) -> List<(List<Cut>, Bool)> {
  ways_for(text).map(one => (one.cuts, one.fills_order))
}

fn turns_of(cuts: [Cut]) -> List<(Int, Int)> {
  cuts.map(cut => (cut.slant.degrees, Int(cut.twist)))
}

fn are_five_different(ways: [Way], count: Size) -> Bool {
  Set.of(ways.map(one => turns_of(one.cuts))).size == 5
    and ways.size == 5
    and ways.all(one => one.cuts.size == count)
}

test "a frame that's been begun as the baker's has one way, which fills the order" {
  expect offered("frame_15.45.6_35.-45.6_65.45.6") == [(cuts_of("85.-45.6"), true)]
  expect offered("frame_15.45.6") == [(cuts_of("35.-45.6_65.45.6_85.-45.6"), true)]
  expect offered("frame") == [(Challenge.frame.recipe(), true)]
}

test "a way that doesn't fill the order is offered if no way does" {
  set_time_limit(120s)
  expect offered("frame_15.-45.6_35.45.6_65.-45.6") == [(cuts_of("85.45.6"), false)]
}

test "a fresh loaf in free play makes two triangles" {
  expect offered("free")
    == [(cuts_of("25.-60.6_75.60.6_125.-60.6"), true), (cuts_of("25.60.6_75.-60.6_125.60.6"), true)]
}

test "a way counts even if its ends only just meet" {
  [one] = ways_for("free_22.45.6_60.-45.9") else panic("there should be one way")
  expect one.cuts == cuts_of("77.-30.8_83.45.7_137.-60.5")
  expect Report(:free, one.after).ends == shape.Ends { gap_mm: 4, kink_degrees: 2 }
}

test "a knot that isn't the baker's is closed" {
  own = "knot_10.-45.6_25.45.8_37.-45.3_53.30.6_68.-45.6_82.45.8_97.-45.3_109.30.6_128.-45.6"
  expect offered(own) == [(cuts_of("144.45.8_158.-45.3_173.30.6"), true)]
}

test "of many ways, five different ones are offered, and none is a sliver" {
  ways = ways_for("free_25.-45.9_37.45.2")
  expect are_five_different(ways, 4) and ways == ways_for("free_25.-45.9_37.45.2")
  expect ways.all(one => one.after.piece_lengths().all(length => length >= 10))
}

test "a tail that's too short or too far away has no way" {
  expect answer_for(each("free_45.-15.4_68.60.5", "free_80.45.6", "free_144.15.6")) == :no_way
}

test "a collision has to be mended first, unless it involves the tail" {
  expect answer_for("frame_10.45.6_35.-45.6") == :mend_first
  expect answer_for("free_30.45.6_40.-45.6_50.45.6_80.45.6") == :mend_first
  expect are_five_different(ways_for("free_40.60.6_70.-60.6"), 3)
}
