import ./helpers { bench_of, cuts_of }

fn judged(text: Str, cuts: Str) -> Way? {
  bench = bench_of(text)
  Way.of(bench.challenge, bench.loaf, cuts_of(cuts))
}

test "a way closes the loop, and says whether it fills the order" {
  expect judged("frame_15.45.6_35.-45.6_65.45.6", "85.-45.6")?.fills_order == true
  expect judged("frame_15.-45.6_35.45.6_65.-45.6", "85.45.6")?.fills_order == false
}

test "cuts that leave a gap, or that close the loop through the picture, aren't a way" {
  expect judged("frame_15.45.6_35.-45.6_65.45.6", "84.-45.6") is none
  expect judged("frame_15.45.6", "30.-45.6_65.45.6_80.-45.6") is none
}

test "a way's cuts are twisted, in order and in the tail" {
  expect judged("frame_15.45.6_35.-45.6", "65.45.6_85.-45.6") is not none
  expect judged("frame_15.45.6_35.-45.6", "50.45.0_65.45.6_85.-45.6") is none
  expect judged("frame_15.45.6_35.-45.6", "85.-45.6_65.45.6") is none
  expect judged("frame_15.45.6_65.45.6", "35.-45.6_85.-45.6") is none
}

test "five cuts are too many for a way" {
  rest = "129.-45.6_143.45.8_158.-45.3_171.30.6"
  start = "knot_9.-45.6_23.45.8_38.-45.3_51.30.6_69.-45.6_83.45.8_98.-45.3"
  expect judged("{start}_111.30.6", rest)?.fills_order == true
  expect judged(start, "111.30.6_{rest}") is none
}

test "a way is made only in the loaf that it was found for" {
  way = judged("frame_15.45.6_35.-45.6", "65.45.6_85.-45.6") else panic("it's a way")
  var own = bench_of("frame_15.45.6_35.-45.6"), other = bench_of("frame_15.45.6_35.-45.5")
  own.close_by(way)
  other.close_by(way)
  expect own == bench_of("frame_15.45.6_35.-45.6_65.45.6_85.-45.6")
  expect other == bench_of("frame_15.45.6_35.-45.5")
}
