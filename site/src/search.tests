import random
import ./bench { Bench }
import ./code
import ./helpers { bench_of, cuts_of, hook }
import ./loaf { twisted_by }

fn answer_for(text: Str) -> Answer {
  bench = bench_of(text)
  answer(bench.challenge, bench.loaf)
}

fn ways_for(text: Str) -> List<Way> {
  :ways(ways) = answer_for(text) else return []
  ways
}

fn offered(text: Str) -> List<(List<Cut>, Bool)> {
  ways_for(text).map(one => (one.cuts, one.fills_order))
}

fn turns_of(cuts: [Cut]) -> List<(Int, Int)> {
  cuts.map(cut => (cut.slant.degrees, Int(cut.twist)))
}

fn are_five_different(ways: [Way], count: Size) -> Bool {
  Set.of(ways.map(one => turns_of(one.cuts))).size == 5
    and ways.size == 5
    and ways.all(one => one.cuts.size == count)
}

test "a frame that's been begun as the baker's has one way, which fills the order" {
  expect offered("frame_15.45.6_35.-45.6_65.45.6") == [(cuts_of("85.-45.6"), true)]
  expect offered("frame_15.45.6") == [(cuts_of("35.-45.6_65.45.6_85.-45.6"), true)]
  expect offered("frame") == [(Challenge.frame.recipe(), true)]
}

test "a way that doesn't fill the order is offered if no way does" {
  set_time_limit(120s)
  expect offered("frame_15.-45.6_35.45.6_65.-45.6") == [(cuts_of("85.45.6"), false)]
}

test "four cuts that tie a knot are offered in place of fewer that only make a ring" {
  own = bench_of("knot_8.-45.6_23.45.8_37.-45.3_50.30.6_67.-45.6_80.45.8_96.-45.3_109.30.8")
  search = Search { challenge: :knot, loaf: own.loaf }
  expect not shortlist(search.routes(3), cuts => search.closing_way(cuts)).is_empty()
  [(cuts, fills_order)] = offered(code.write(:knot, own.loaf)) else panic("there's one way")
  expect cuts.size == 4 and fills_order
}

test "a fresh loaf in free play makes two triangles" {
  expect offered("free")
    == [(cuts_of("25.-60.6_75.60.6_125.-60.6"), true), (cuts_of("25.60.6_75.-60.6_125.60.6"), true)]
}

test "a way counts even if its ends only just meet" {
  [one] = ways_for("free_22.45.6_60.-45.9") else panic("there should be one way")
  expect one.cuts == cuts_of("77.-30.8_83.45.7_137.-60.5")
  expect Report(:free, one.after).ends == shape.Ends { gap_mm: 4, kink_degrees: 2 }
}

test "a knot that isn't the baker's is closed" {
  own = "knot_10.-45.6_25.45.8_37.-45.3_53.30.6_68.-45.6_82.45.8_97.-45.3_109.30.6_128.-45.6"
  expect offered(own) == [(cuts_of("144.45.8_158.-45.3_173.30.6"), true)]
}

test "of many ways, five different ones are offered, and none is a sliver" {
  ways = ways_for("free_25.-45.9_37.45.2")
  expect are_five_different(ways, 4) and ways == ways_for("free_25.-45.9_37.45.2")
  expect ways.all(one => one.after.piece_lengths().all(length => length >= 10))
}

test "a tail that's too short or too far away has no way" {
  expect answer_for(each("free_45.-15.4_68.60.5", "free_80.45.6", "free_144.15.6")) == :no_way
}

test "a collision has to be mended first, unless it involves the tail" {
  expect answer_for("frame_10.45.6_35.-45.6") == :mend_first
  expect answer_for("free_30.45.6_40.-45.6_50.45.6_80.45.6") == :mend_first
  expect are_five_different(ways_for(hook), 3)
}

// The slow model judges every placing in full. If any way fills the order it keeps only those, and
// then only the ones with the fewest cuts.
fn plain_ways(bench: Bench) -> List<Way> {
  (made, turns) = (Shape(bench.loaf, bench.challenge.start()), homing.all_turns())
  var ways = List<Way>()
  for count in 1..=4 {
    for route in homing.routes(made, turns, count) {
      for cuts in homing.placings(made, route.map(i => turns[i])) {
        if Way.of(bench.challenge, bench.loaf, cuts) is some(found) { ways.push(found) }
      }
    }
  }

  if ways.any(one => one.fills_order) { ways.retain(one => one.fills_order) }
  fewest = ways.map(one => one.cuts.size).min()
  ways.filter(one => one.cuts.size == fewest)
}

fn agrees_with_plain_ways(text: Str) -> Bool {
  (all, ways) = (plain_ways(bench_of(text)), ways_for(text))
  different = Set.of(all.map(one => turns_of(one.cuts))).size
  ways.size == min(different, 5)
    and Set.of(ways.map(one => turns_of(one.cuts))).size == ways.size
    and ways.all(one => all.has(one))
}

// Some of these are knots, some only rings, some can't be closed, and some have a tail that
// collides.
test "the search offers what judging every placing would, near each of the baker's loops" {
  set_time_limit(120s)
  (challenge, kept) = each((Challenge.frame, 2), (:knot, 7), (:knot, 8), (:knot, 9))
  var rng = random.new(each(1..=3)), made = challenge.bakers_loaf()
  while made.cuts.size > kept { made.remove(kept) }

  for i in 0..kept { made.slide(i, made.cuts[i].at + rng.below(3) - 1) }

  made.set_twist(kept - 1, twisted_by(made.cuts[kept - 1].twist, rng.below(3) - 1))
  expect agrees_with_plain_ways(code.write(challenge, made))
}

test "the search offers what judging every placing would, where only an early cut saves the tail" {
  set_time_limit(120s)
  expect agrees_with_plain_ways(each("free_20.45.6_35.60.6_44.-45.6", "frame_15.45.6_30.-45.6"))
}

test "a way may begin with a cut that leaves exactly 1 cm of crust" {
  set_time_limit(120s)
  ways = ways_for("free_30.60.6_64.15.10_83.-15.8")
  expect ways.map(one => one.cuts[0]).sorted_by(cut => cut.twist) == cuts_of("89.60.5_89.60.6")
  for one in ways {
    expect one.cuts.size == 4 and one.cuts[3..] == cuts_of("142.45.5")
    expect Report(:free, one.after).ends.are_closed() and Report(:free, one.after).is_finished()
  }
}
