// Looks for the ways to close a loaf, and picks the few that are offered.
import ./challenge { Challenge }
import ./clearance
import ./geometry { Point }
import ./homing
import ./loaf { Cut, Loaf }
import ./report { Report }
import ./shape { Shape }
import ./way { Way }

const most_offered = 5

// The ways that are offered are picked for variety from this many.
const shortlist_size = 30

pub type Answer = ways(List<Way>) | mend_first | no_way

pub fn answer(challenge: Challenge, loaf: Loaf) -> Answer {
  claim (result is :mend_first)
    == any one in Report(challenge, loaf).collisions { not one.involves(loaf.cuts.size) }

  claim if result is :ways(ways) {
    1 <= ways.size <= 5 and every one in ways { one.challenge == challenge and one.before == loaf }
  }

  if needs_mending(challenge, loaf) { return :mend_first }
  search = Search { challenge, loaf }
  var unfinished = List<Way>()
  for count in 1..=way.most_cuts {
    routes = search.routes(count)
    finished = shortlist(routes, cuts => search.finishing_way(cuts))
    if not finished.is_empty() { return :ways(varied(finished)) }
    if unfinished.is_empty() {
      unfinished = shortlist(routes, cuts => search.closing_way(cuts))
    }
  }

  if unfinished.is_empty() { :no_way } else { :ways(varied(unfinished)) }
}

// Whether there's a collision that no cut in the tail could mend.
fn needs_mending(challenge: Challenge, loaf: Loaf) -> Bool {
  Report(challenge, loaf).collisions.any(one => not one.involves(loaf.cuts.size))
}

// The loaf that's to be closed.
data Search { challenge: Challenge, loaf: Loaf }

fn Search.loaf_with(self, cuts: [Cut]) -> Loaf { @loaf.extended(cuts) else panic("a placing fits") }

fn Search.shape_with(self, cuts: [Cut]) -> Shape { Shape(@loaf_with(cuts), @challenge.start()) }

// The places at which one run of slants and twists brings the tip home.
data Route { placings: List<List<Cut>> }

// Routes, and each one's placings, are in order of their shortest piece, with the slivers last.
fn Search.routes(self, count: Size) -> List<Route> {
  (made, turns) = (Shape(@loaf, @challenge.start()), homing.all_turns())
  var routes = List<Route>(), verdicts = Map<Cut, Bool>()
  for route in homing.routes(made, turns, count) {
    var placings = homing.placings(made, route.map(i => turns[i]))
    placings.retain(cuts => not @is_too_late(cuts[0], edit verdicts))
    if placings.is_empty() { continue }
    routes.push(Route { placings: placings.sorted_by(cuts => -shortest_piece(@loaf, cuts)) })
  }

  routes.sorted_by(route => -shortest_piece(@loaf, route.placings[0]))
}

// Whether the tail has hit something before it gets to this first cut. Thousands of placings can
// begin with the same cut, so each verdict is kept.
fn Search.is_too_late(self, first: Cut, edit verdicts: Map<Cut, Bool>) -> Bool {
  untwisted = Cut { ..first, twist: 0 }
  if verdicts.get(untwisted) is some(verdict) { return verdict }
  verdict = needs_mending(@challenge, @loaf_with([untwisted]))
  verdicts[untwisted] = verdict
  verdict
}

// Of the pieces that these cuts would make of the tail.
fn shortest_piece(loaf: Loaf, cuts: [Cut]) -> Int {
  var shortest: Int = loaf.length, from: Int = loaf.piece_start(loaf.cuts.size)
  for cut in cuts {
    shortest = min(shortest, cut.at - from)
    from = cut.at
  }

  min(shortest, loaf.length - from)
}

fn Search.closing_way(self, cuts: [Cut]) -> Way? { @judge(cuts, @shape_with(cuts)) }

fn Search.finishing_way(self, cuts: [Cut]) -> Way? {
  after = @shape_with(cuts)
  if not report.may_be_finished(@challenge, after) { return none }
  found = try @judge(cuts, after)
  if found.fills_order { found } else { none }
}

// `after` is the shape that these cuts make.
fn Search.judge(self, cuts: [Cut], after: Shape) -> Way? {
  if clearance.surely_collides(after, @challenge.prop, @loaf.cuts.size) { return none }
  Way.of(@challenge, @loaf, cuts)
}

// One way from each of the first routes that have any.
fn shortlist(routes: [Route], way_from: fn([Cut]) -> Way?) -> List<Way> {
  claim every one in result {
    any route in routes {
      any cuts in route.placings { way_from(cuts) == one }
    }
  }

  var ways = List<Way>()
  for route in routes {
    if ways.size == shortlist_size { break }
    for cuts in route.placings {
      ways.push(way_from(cuts) else continue)
      break
    }
  }

  ways
}

// Each way that's picked is the one that's least like those before it, and least of a sliver.
fn varied(take ways: List<Way>) -> List<Way> {
  claim result.size == min(ways.size, 5) and every one in result { ways.has(one) }

  var rest = ways, picked = List<Way>()
  while picked.size < most_offered and not rest.is_empty() {
    merits = rest.map(one => merit(one, picked))
    var best = 0
    for i in 0..rest.size {
      if merits[i] > merits[best] { best = i }
    }

    picked.push(rest.remove(best))
  }

  picked
}

fn merit(one: Way, picked: [Way]) -> F64 {
  unlikeness = picked.map(other => distance(one, other)).min() else 1.0
  unlikeness * F64(shortest_piece(one.before, one.cuts))
}

// How far apart two ways put their new corners.
fn distance(one: Way, other: Way) -> F64 {
  (these, those) = (new_corners(one), new_corners(other))
  List.filled_by(these.size, i => (these[i] - those[i]).length()).sum()
}

fn new_corners(of: Way) -> List<Point> {
  Shape(of.after, of.challenge.start()).joints()[of.before.cuts.size..]
}
