import random
import ./body
import ./challenge { Challenge }
import ./helpers { Step, bench_of, loaf_from }
import ./loaf { Loaf, Slant }
import ./report { Report }
import ./solid { Solid }

fn is_hit(text: Str, first: Size) -> Bool {
  bench = bench_of(text)
  surely_collides(Shape(bench.loaf, bench.challenge.start()), bench.challenge.prop, first)
}

test "bread that runs through bread or the picture is seen to collide" {
  expect is_hit("free_30.45.6_40.-45.6_50.45.6_80.45.6", 3) and is_hit("frame_10.45.6", 1)
  expect not is_hit("free_30.45.6_40.-45.6_50.45.6_80.45.6", 4) and not is_hit("free_10.45.6", 1)
}

test "none of the baker's loops is seen to collide" {
  challenge = each(Challenge.frame, :knot)
  expect not surely_collides(Shape(challenge.bakers_loaf(), challenge.start()), challenge.prop, 0)
}

// Sharp corners that take turns to lean curl the loaf up, which makes for many near misses.
fn crumpled(edit rng: random.Rng, length: Int) -> Loaf {
  var made = Loaf(length), at = 5
  widest_step = 4 + rng.below(24)
  for i in 0..2 + rng.below(8) {
    at += 1 + rng.below(widest_step)
    slant = Slant.all[if i % 2 == 0 { rng.below(3) } else { 7 - rng.below(3) }]
    _ = made.add(Cut { at, slant, twist: 4 + rng.below(5) })
  }

  made
}

test "the quick check is never wrong about a hit, and sees most hits" {
  set_time_limit(120s)
  challenge = each(Challenge.frame, :free)
  var rng = random.new(5), hits = 0, seen = 0
  for _ in 0..4000 {
    made = Shape(crumpled(edit rng, 120), challenge.start())
    last = made.loaf.cuts.size
    found = Report(challenge, made.loaf).collisions.filter(one => one != :pieces(0, last))
    if not found.is_empty() { hits += 1 }
    if surely_collides(made, challenge.prop, 0) {
      expect not found.is_empty()
      seen += 1
    }
  }

  expect hits > 200 and seen * 2 > hits
}

// A solid is convex, so it holds a rod if it holds the balls at the rod's ends.
test "every rod is inside its piece's solid" (steps: [Step; 4], seed: u32) {
  var rng = random.new(seed)
  made = Shape(loaf_from(steps), Challenge.knot.start())
  for piece, bread in body.solids(made) {
    for rod in rods(made, piece) {
      for _ in 0..10 {
        out = geometry.point(rng.float() - 0.5, rng.float() - 0.5, rng.float() - 0.5)
        for end in [rod.from, rod.to] {
          expect bread.overlaps(Solid([end + out.normalize_or_zero() * rod.radius]))
        }
      }
    }
  }
}
