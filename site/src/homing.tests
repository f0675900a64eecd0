import random
import ./helpers { Step, bench_of, loaf_from, tied_knot }

// Closed loops, both flat and not. The last one only just meets, at 4 mm and 2°.
const loops: List<Text> = [
  "frame_15.45.6_35.-45.6_65.45.6_85.-45.6",
  "free_25.60.6_75.-60.6_125.60.6",
  "free_15.-30.6_30.30.6_45.-30.6_60.-30.6_75.-30.6_90.30.6_105.-30.6_135.30.6",
  "free_25.-45.9_37.45.2_48.-60.1_54.-60.8_94.45.4_128.-60.7",
  tied_knot,
  "free_22.45.6_60.-45.9_77.-30.8_83.45.7_137.-60.5",
]

// One of those loops without its last few cuts, and the turns that they made.
fn opened(text: Str, count: Size) -> (Shape, List<Turn>) {
  bench = bench_of(text)
  kept = max(bench.loaf.cuts.size - count, 0)
  open = Loaf.with_cuts(bench.loaf.length, bench.loaf.cuts[..kept]) else panic("they fitted")
  (
    Shape(open, bench.challenge.start()),
    bench.loaf.cuts[kept..].map(cut => Turn(cut.slant, cut.twist)),
  )
}

fn closes(made: Shape, cuts: [Cut]) -> Bool {
  made.loaf.extended(cuts) is some(longer) and Shape(longer, made.poses[0]).ends().are_closed()
}

// The slow model walks along the bread from `tip`, and tries the next cut at every centimeter.
fn plain_placings(
  made: Shape,
  route: [Turn],
  pose: geometry.Pose,
  cuts: [Cut],
  tip: Point,
) -> List<List<Cut>> {
  from = (cuts.last() else made.loaf.cuts.last() else Cut { at: 0, slant: :left15 }).at
  heading = pose.turn.rotate(x_axis)
  left = F64(made.loaf.length - from)
  var found = List<List<Cut>>()
  if (tip - made.heel()).length() > left + 1.0 { return found }
  turn = route.get(cuts.size) else {
    is_near = (tip + heading * left - made.heel()).length() < 1.0
    if is_near and closes(made, cuts) { found.push(cuts) }
    return found
  }

  unplaced = Cut { at: 0, slant: turn.slant, twist: turn.twist }
  beyond = shape.pose_beyond(pose, unplaced, shape.twist_degrees(unplaced))
  for at in from + 1..made.loaf.length {
    more = cuts + [Cut { ..unplaced, at }]
    found.append(plain_placings(made, route, beyond, more, tip + heading * F64(at - from)))
  }

  found
}

fn has_every_placing(made: Shape, route: [Turn]) -> Bool {
  tail = made.loaf.cuts.size
  start = made.center(tail, F64(made.loaf.piece_start(tail)))
  found = placings(made, route)
  found.all(cuts => made.loaf.extended(cuts) is not none)
    and found.filter(cuts => closes(made, cuts))
      == plain_placings(made, route, made.poses[tail], [], start)
}

test "a loop's last cuts are found at just the places that trying every one finds" {
  set_time_limit(120s)
  (made, route) = opened(each(loops), each(1..=4))
  expect has_every_placing(made, route) and not placings(made, route).is_empty()
}

test "any four cuts that point the tip home are found at just the places that trying every one finds" {
  set_time_limit(120s)
  (made, _) = opened(each(loops[0], loops[2], loops[4]), 3)
  turns = all_turns()
  var rng = random.new(1), all = routes(made, turns, 4).map(route => route.map(i => turns[i]))
  rng.shuffle(edit all)
  placed = all.filter(route => not placings(made, route).is_empty())
  for route in all[..20] + placed[..20] { expect has_every_placing(made, route) }
}

// The slow model makes the cuts, and measures the ends.
fn lines_up(made: Shape, route: [Turn]) -> Bool {
  var pose = made.poses[made.loaf.cuts.size]
  for turn in route {
    cut = Cut { at: 0, slant: turn.slant, twist: turn.twist }
    pose = shape.pose_beyond(pose, cut, shape.twist_degrees(cut))
  }

  geometry.degrees_between(made.heading(0), pose.turn.rotate(x_axis)).round() <= 3.0
}

test "no route of one or two turns is missed" (steps: [Step; 3]) {
  (made, turns) = (Shape(loaf_from(steps), geometry.Pose.identity()), all_turns())
  (ones, twos) = (routes(made, turns, 1), routes(made, turns, 2))
  for i, first in turns {
    if lines_up(made, [first]) { expect ones.has([i]) }
    for j, second in turns {
      if lines_up(made, [first, second]) { expect twos.has([i, j]) }
    }
  }
}

test "no route of three or four turns is missed, of those that begin with turns drawn at random" {
  set_time_limit(120s)
  (made, _) = opened(each(loops), 2)
  (turns, count) = (all_turns(), each(3, 4))
  found = Set.of(routes(made, turns, count))
  var rng = random.new(2), seen = 0
  for _ in 0..1000 {
    start = List.filled_by(count - 1, _ => Size(rng.below(turns.size)))
    for last in 0..turns.size {
      route = start + [last]
      if lines_up(made, route.map(i => turns[i])) {
        expect found.has(route)
        seen += 1
      }
    }
  }

  expect seen > 20
}

test "there's a turn for every slant and every twist but none" {
  pairs = Set.of(all_turns().map(turn => (turn.slant, turn.twist)))
  expect pairs.size == 8 * 11 and all_turns().size == 8 * 11 and not pairs.has((Slant.left15, 0))
}
