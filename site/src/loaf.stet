// A loaf and its cuts, all in whole numbers.
//
// The loaf lies on a board with its heel on the left and its tip on the right, and the knife comes
// straight down. Places along it are in centimeters from the heel, measured along its center line.
// The room between cuts is in tenths of a millimeter, since whole ones would let some cuts come too
// close, and those names end in _tenth_mm.

const tenths_per_mm = 10
const tenths_per_cm = 100

pub const radius_mm = 25

// Each end narrows over this length, and no cut may reach into it.
pub const taper_mm = 50
const taper_tenth_mm = taper_mm * tenths_per_mm

// A piece that's thinner than this on one side would crumble.
const thinnest_mm = 10
const thinnest_tenth_mm = thinnest_mm * tenths_per_mm

pub const notches_per_turn = 12
pub const degrees_per_notch = 30

pub type Centimeters = Int where 0 <= it <= 1000

// A twist is counted clockwise, looking along the loaf from the heel.
pub type Notches = Int where 0 <= it < notches_per_turn

// Seen from above, a cut leans left like \ or right like /. Its reach is how far it strays along
// the loaf between the center line and the far edge.
pub table Slant | degrees: Int | reach_tenth_mm: Int {
  left60        | -60          | -433
  left45        | -45          | -250
  left30        | -30          | -144
  left15        | -15          | -67
  right15       | 15           | 67
  right30       | 30           | 144
  right45       | 45           | 250
  right60       | 60           | 433
}

pub data Cut { at: Centimeters, slant: Slant, twist: Notches = 0 }

fn Cut.far_edge_tenth_mm(self) -> Int { @at * tenths_per_cm + @slant.reach_tenth_mm }
fn Cut.near_edge_tenth_mm(self) -> Int { @at * tenths_per_cm - @slant.reach_tenth_mm }

// So many centimeters, in tenths of a millimeter. The claims have this in place of the constants
// above, so that a slip in one of those can't change its claim as well.
spec fn cm(count: Int) -> Int { count * 100 }

// Whether there's bread between the two cuts, on both sides of the loaf.
fn Cut.is_before(self, later: Cut) -> Bool {
  claim result
    == (cm(later.at - @at) - (later.slant.reach_tenth_mm - @slant.reach_tenth_mm).abs() >= cm(1))

  later.far_edge_tenth_mm() - @far_edge_tenth_mm() >= thinnest_tenth_mm
    and later.near_edge_tenth_mm() - @near_edge_tenth_mm() >= thinnest_tenth_mm
}

pub fn Cut.spares_the_ends(self, length: Centimeters) -> Bool {
  claim result == (cm(min(@at, length - @at)) - @slant.reach_tenth_mm.abs() >= cm(5))

  min(@far_edge_tenth_mm(), @near_edge_tenth_mm()) >= taper_tenth_mm
    and max(@far_edge_tenth_mm(), @near_edge_tenth_mm()) <= length * tenths_per_cm - taper_tenth_mm
}

pub type Loaf { pub readonly length: Centimeters, pub readonly cuts: List<Cut> }
  claim every cut in @cuts { cut.spares_the_ends(@length) }
  // The cuts are in order, and no two of them cross inside the bread.
  claim every later in 0..@cuts.size {
    every earlier in 0..later { @cuts[earlier].is_before(@cuts[later]) }
  }

pub fn Loaf.new(length: Centimeters) -> Loaf {
  claim result.length == length and result.cuts.is_empty()

  Loaf { length, cuts: [] }
}

// Whether all of these cuts can be made in one loaf. They may be in any order.
pub spec fn all_fit(length: Centimeters, cuts: [Cut]) -> Bool {
  every later, cut in cuts {
    cut.spares_the_ends(length)
      and every earlier in 0..later { cuts[earlier].is_before(cut) or cut.is_before(cuts[earlier]) }
  }
}

pub spec fn are_in_order(cuts: [Cut]) -> Bool {
  every later in 0..cuts.size {
    every earlier in 0..later { cuts[earlier].is_before(cuts[later]) }
  }
}

// Returns none if any of the cuts doesn't fit.
pub fn Loaf.with_cuts(length: Centimeters, cuts: [Cut]) -> Loaf? {
  claim (result is not none) == all_fit(length, cuts)

  // No cut is lost, added or altered.
  claim if result is some(made) { made.length == length and is_permutation(made.cuts, cuts) }
  claim if result is some(made) and are_in_order(cuts) { made.cuts == cuts }

  var loaf = Loaf(length)
  for done, cut in cuts {
    invariant is_permutation(loaf.cuts, cuts[..done]) and all_fit(length, cuts[..done])
    invariant if are_in_order(cuts) { loaf.cuts == cuts[..done] }

    _ = try loaf.add(cut)
  }

  loaf
}

pub fn Loaf.has_room_for(self, cut: Cut) -> Bool {
  cut.spares_the_ends(@length) and @cuts.all(other => other.is_before(cut) or cut.is_before(other))
}

// Returns the new cut's index, or none if there's no room for it.
pub fn Loaf.add(edit self, cut: Cut) -> Size? {
  claim (result is not none) == old @has_room_for(cut)
  claim @length == old @length
  claim match result {
    some(index) => @cuts == (old @cuts)[..index] + [cut] + (old @cuts)[index..]
    none => identical(self, old self)
  }

  if not @has_room_for(cut) { return none }
  index = @cuts.find_where(other => cut.is_before(other)) else @cuts.size
  @cuts.insert(index, cut)
  index
}

// This loaf with more cuts after its last. Returns none unless they fit there, in this order.
pub fn Loaf.extended(self, more: [Cut]) -> Loaf? {
  claim (result is not none)
    == (are_in_order(@cuts + more) and every cut in more { cut.spares_the_ends(@length) })
  claim if result is some(made) { made.length == @length and made.cuts == @cuts + more }

  made = try Loaf.with_cuts(@length, @cuts + more)
  if made.cuts == @cuts + more { made } else { none }
}

// Whether `cut` can take the place of the one at `index`, without meeting or passing another.
pub fn Loaf.can_recut(self, index: Size, cut: Cut) -> Bool {
  require index < @cuts.size

  // Nothing is refused that would leave a loaf that keeps the rules.
  claim result == (cut.spares_the_ends(@length) and are_in_order(@cuts.with_item_at(index, cut)))

  cut.spares_the_ends(@length)
    and @cuts[..index].all(earlier => earlier.is_before(cut))
    and @cuts[index + 1..].all(later => cut.is_before(later))
}

// Moves a cut or changes its slant. Returns false if there's no room.
pub fn Loaf.recut(edit self, index: Size, cut: Cut) -> ignorable Bool {
  require index < @cuts.size
  claim result == old @can_recut(index, cut)
  claim @length == old @length and @cuts.size == old @cuts.size
  claim every i, was in old @cuts {
    @cuts[i] == if result and i == index { cut } else { was }
  }

  if not @can_recut(index, cut) { return false }
  @cuts[index] = cut
  true
}

// Moves a cut toward `to`, and stops where something is in its way.
pub fn Loaf.slide(edit self, index: Size, to: Int) {
  require index < @cuts.size
  spec before = old self
  spec from = before.cuts[index].at
  claim @length == before.length and @cuts.size == before.cuts.size

  // Nothing changes but this cut's place.
  claim every i, was in before.cuts {
    @cuts[i] == if i == index { Cut { ..was, at: @cuts[index].at } } else { was }
  }

  // It never goes the wrong way or too far, and no place on the way that has room is farther.
  claim min(from, to) <= @cuts[index].at <= max(from, to)
  claim every at: Centimeters {
    if min(from, to) <= at <= max(from, to)
        and before.can_recut(index, Cut { ..before.cuts[index], at }) {
      (at - from).abs() <= (@cuts[index].at - from).abs()
    }
  }

  while @cuts[index].at != to {
    cut = @cuts[index]
    at = Centimeters.of(if to > cut.at { cut.at + 1 } else { cut.at - 1 }) else return
    if not @recut(index, Cut { ..cut, at }) { return }
  }
}

pub fn Loaf.set_twist(edit self, index: Size, twist: Notches) {
  require index < @cuts.size
  claim @length == old @length and @cuts.size == old @cuts.size
  claim every i, was in old @cuts {
    @cuts[i] == if i == index { Cut { ..was, twist } } else { was }
  }

  @cuts[index].twist = twist
}

pub fn Loaf.remove(edit self, index: Size) {
  require index < @cuts.size
  claim @length == old @length
  claim @cuts == (old @cuts)[..index] + (old @cuts)[index + 1..]

  _ = @cuts.remove(index)
}

// Where a piece begins. Piece 0 has the heel, and piece n follows the cut at index n - 1.
pub fn Loaf.piece_start(self, piece: Size) -> Centimeters {
  require piece <= @cuts.size

  if piece == 0 { 0 } else { @cuts[piece - 1].at }
}

pub fn Loaf.piece_end(self, piece: Size) -> Centimeters {
  require piece <= @cuts.size

  if piece == @cuts.size { @length } else { @cuts[piece].at }
}

// The cut that would take a copy of this piece off the tail, or none if there's no room for it.
pub fn Loaf.cut_to_copy(self, piece: Size) -> Cut? {
  require piece < @cuts.size

  length = @piece_end(piece) - @piece_start(piece)
  cut = Cut { ..@cuts[piece], at: try Centimeters.of(@piece_start(@cuts.size) + length) }
  if @has_room_for(cut) { cut } else { none }
}

// Whether `cut` ends a piece of `length` that's a true copy of the one that's due after `made`
// others, when this loaf's pieces from `first` up to its tail are copied run after run.
spec fn Loaf.is_next_copy(self, first: Size, made: Int, length: Int, cut: Cut) -> Bool {
  require first < @cuts.size and made >= 0

  original = first + made % (@cuts.size - first)
  length == @piece_end(original) - @piece_start(original)
    and cut.slant == @cuts[original].slant
    and cut.twist == @cuts[original].twist
}

// Whether this is `before` with its pieces from `first` on repeated down its tail.
pub spec fn Loaf.is_repeated(self, before: Loaf, first: Size) -> Bool {
  require first < before.cuts.size

  own = before.cuts.size
  keeps_own_cuts = @length == before.length and before.cuts.is_prefix_of(@cuts)
  follows_the_run = every piece in own..@cuts.size {
    before.is_next_copy(first, piece - own, @piece_end(piece) - @piece_start(piece), @cuts[piece])
  }

  keeps_own_cuts and follows_the_run and every cut: Cut {
    // It doesn't stop while there's room for the next copy.
    if before.is_next_copy(first, @cuts.size - own, cut.at - @piece_start(@cuts.size), cut) {
      not @has_room_for(cut)
    }
  }
}

// Cuts the tail into copies of the pieces from `first` on, until one doesn't fit.
pub fn Loaf.repeat_from(edit self, first: Size) {
  require first < @cuts.size
  spec before = old self
  claim @is_repeated(before, first)

  // Past the end of the run it comes to its own copies, which are the run over again.
  var piece = first
  while @cut_to_copy(piece) is some(cut) {
    invariant piece - first == @cuts.size - before.cuts.size
    invariant every done in first..@cuts.size {
      before.is_next_copy(first, done - first, @piece_end(done) - @piece_start(done), @cuts[done])
    }

    @cuts.push(cut)
    piece += 1
  }
}

// The length of each piece along its center line, from the heel to the tip.
pub fn Loaf.piece_lengths(self) -> List<Int> {
  claim result.size == @cuts.size + 1
  claim result.sum() == @length
  claim every piece, length in result { length == @piece_end(piece) - @piece_start(piece) }

  // No piece is made of nothing, or makes up for another by having a negative length.
  claim @length == 0 or every length in result { length > 0 }

  var lengths = List<Int>()
  for piece in 0..=@cuts.size { lengths.push(@piece_end(piece) - @piece_start(piece)) }

  lengths
}

pub fn twisted_by(twist: Notches, notches: Int) -> Notches {
  claim (twist + notches - result) % 12 == 0

  (twist + notches.floor_mod(notches_per_turn)) % notches_per_turn
}

// How far after a cut of this slant the next one has to be, in centimeters.
pub fn Slant.least_spacing(self, next: Slant) -> Int {
  claim every earlier: Cut {
    every later: Cut {
      if earlier.slant == self and later.slant == next {
        earlier.is_before(later) == (later.at - earlier.at >= result)
      }
    }
  }

  (thinnest_tenth_mm + (next.reach_tenth_mm - @reach_tenth_mm).abs()).ceil_div(tenths_per_cm)
}

// How far from each end a cut of this slant has to be, in centimeters.
pub fn Slant.least_margin(self) -> Int {
  claim every cut: Cut {
    every length: Centimeters {
      if cut.slant == self {
        cut.spares_the_ends(length) == (result <= cut.at <= length - result)
      }
    }
  }

  (taper_tenth_mm + @reach_tenth_mm.abs()).ceil_div(tenths_per_cm)
}

// The rest is a proof that the rule for crust is exact, though the table of slants is rounded.

// Three times a slant's tangent is exactly a + b√3, for this pair of whole numbers.
spec fn tripled_tangent(slant: Slant) -> (Int, Int) {
  way = if slant.degrees > 0 { 1 } else { -1 }
  match slant.degrees.abs() {
    15 => (6 * way, -3 * way)
    30 => (0, way)
    45 => (3 * way, 0)
    else => (0, 3 * way)
  }
}

// Whether a + b√3 is 0 or more.
spec fn is_not_negative(a: Int, b: Int) -> Bool {
  if b >= 0 { a >= 0 or a * a <= 3 * b * b } else { a >= 0 and a * a >= 3 * b * b }
}

// Whether cuts that are `apart` centimeters apart leave 1 cm of crust on both sides, with nothing
// rounded. The crust is apart ± 2.5 × the difference of their tangents. This takes 1 cm from that,
// and multiplies by six to leave whole numbers.
spec fn leaves_crust(earlier: Slant, later: Slant, apart: Int) -> Bool {
  (from, to) = (tripled_tangent(earlier), tripled_tangent(later))
  (spare, a, b) = (6 * (apart - 1), 5 * (to.0 - from.0), 5 * (to.1 - from.1))
  is_not_negative(spare + a, b) and is_not_negative(spare - a, -b)
}

// The table's rounding lets no pair of cuts through, and keeps none out.
pub proof fn fit_just_when_they_leave_crust(earlier: Cut, later: Cut) {
  claim earlier.is_before(later) == leaves_crust(earlier.slant, later.slant, later.at - earlier.at)

  // Near enough to be in doubt, there are few enough pairs to try them all.
  prove every first in Slant.all {
    every second in Slant.all {
      every apart in 0..=10 {
        leaves_crust(first, second, apart)
          == (cm(apart) - (second.reach_tenth_mm - first.reach_tenth_mm).abs() >= cm(1))
      }
    }
  }
}
