// The loaf that's being worked on, and the cut that's in hand.
import ./challenge { Challenge }
import ./loaf { Centimeters, Cut, Loaf, Notches, Slant }
import ./shape
import ./way { Way }

pub type Bench {
  pub readonly challenge: Challenge,
  pub readonly loaf: Loaf,
  pub readonly selected: Size?,
}
  // No tool adds bread or takes any away.
  claim @loaf.length == @challenge.length
  claim if @selected is some(index) { index < @loaf.cuts.size }

pub fn Bench.new(challenge: Challenge) -> Bench {
  claim result.challenge == challenge and result.loaf.cuts.is_empty() and result.selected is none

  Bench { challenge, loaf: Loaf(challenge.length), selected: none }
}

// Returns none if any of the cuts doesn't fit.
pub fn Bench.with_cuts(challenge: Challenge, cuts: [Cut]) -> Bench? {
  claim (result is not none) == loaf.all_fit(challenge.length, cuts)
  claim if result is some(made) {
    made.challenge == challenge and is_permutation(made.loaf.cuts, cuts) and made.selected is none
  }

  claim if result is some(made) and loaf.are_in_order(cuts) { made.loaf.cuts == cuts }

  Bench { challenge, loaf: try Loaf.with_cuts(challenge.length, cuts), selected: none }
}

pub fn Bench.selected_cut(self) -> Cut? { @loaf.cuts[try @selected] }

pub fn Bench.select(edit self, index: Size?) {
  claim self == Bench { ..old self, selected: @selected }
  claim @selected == if index is some(i) and i < @loaf.cuts.size { index } else { none }

  @selected = if index is some(i) and i < @loaf.cuts.size { i } else { none }
}

// Goes to the next cut if `step` is 1, or the one before if it's -1, and around at the ends.
pub fn Bench.select_next(edit self, step: Int) {
  claim self == Bench { ..old self, selected: @selected }
  claim (@selected is none) == @loaf.cuts.is_empty()

  if @loaf.cuts.is_empty() { return }
  from: Int = @selected else if step > 0 { -1 } else { 0 }
  @select((from + step).floor_mod(@loaf.cuts.size))
}

// The cut that the knife would make here, or none if there's no room for any.
//
// Corners that turn the same way need slants that take turns, so the knife leans against the cut
// before. Where that doesn't fit, it takes the nearest slant that does.
pub fn Bench.proposed_cut(self, along: Int) -> Cut? {
  claim match result {
    some(cut) => cut.at == along and cut.twist == 0 and @loaf.has_room_for(cut)
    none => every cut: Cut { cut.at != along or not @loaf.has_room_for(cut) }
  }

  at = try Centimeters.of(along)
  wanted = if @loaf.cuts.last_where(cut => cut.at < at) is some(cut) {
    -cut.slant.degrees
  } else {
    45
  }

  fitting = Slant.all.filter(slant => @loaf.has_room_for(Cut { at, slant }))
  Cut { at, slant: try fitting.min_by(slant => (slant.degrees - wanted).abs()) }
}

// The same, but with the slant that a chalk mark asks for, if one does and that fits.
fn Bench.proposed_cut_leaning(self, along: Int, asked: Slant?) -> Cut? {
  claim if asked is some(slant)
      and Centimeters.of(along) is some(at)
      and @loaf.has_room_for(Cut { at, slant }) {
    result == Cut { at, slant, twist: 0 }
  } else {
    result == @proposed_cut(along)
  }

  knifes = try @proposed_cut(along)
  wanted = Cut { ..knifes, slant: asked else knifes.slant }
  if @loaf.has_room_for(wanted) { wanted } else { knifes }
}

// Makes a cut and selects it. Returns false if there's no room.
pub fn Bench.make_cut(edit self, along: Int, slant: Slant? = none) -> ignorable Bool {
  spec before = old self
  claim result == (before.proposed_cut(along) is not none)
  claim if not result { self == before }

  // There's one more cut, and the others are as they were.
  claim if result {
    @challenge == before.challenge
      and @selected is some(index)
      and @loaf.cuts[index] == before.proposed_cut_leaning(along, slant)
      and @loaf.cuts.without(index) == before.loaf.cuts
  }

  cut = @proposed_cut_leaning(along, slant) else return false
  @selected = @loaf.add(cut)
  true
}

// Of the places where a cut fits, the one that's farthest from any cut or end.
pub fn Bench.roomiest_place(self) -> Int? {
  // The knife is never turned away while there's room for it somewhere.
  claim match result {
    some(along) => @proposed_cut(along) is not none
    none => every cut: Cut { not @loaf.has_room_for(cut) }
  }

  var roomiest: Int? = none
  for along in 0..=@loaf.length {
    invariant if roomiest is none {
      every cut: Cut { cut.at >= along or not @loaf.has_room_for(cut) }
    }

    if @proposed_cut(along) is none { continue }
    if roomiest is some(best) and @room_around(best) >= @room_around(along) { continue }
    roomiest = along
  }

  roomiest
}

fn Bench.room_around(self, along: Centimeters) -> Int {
  var room: Int = min(along, @loaf.length - along)
  for cut in @loaf.cuts { room = min(room, (cut.at - along).abs()) }

  room
}

// The tools from here on work on the selected cut, and do nothing if there's none.

// Whether this is `before` with its selected cut changed to `cut`, and all else left alone.
spec fn Bench.is_recut(self, before: Bench, cut: Cut) -> Bool {
  index = before.selected else return false
  @challenge == before.challenge
    and @selected == index
    and @loaf.cuts == before.loaf.cuts.with_item_at(index, cut)
}

// Whether this is `before` with its selected cut as near to `along` as there's room for.
spec fn Bench.is_slid(self, before: Bench, along: Int) -> Bool {
  index = before.selected else return self == before
  was = before.loaf.cuts[index]
  now = @selected_cut() else return false
  @is_recut(before, Cut { ..was, at: now.at }) and every at: Centimeters {
    if before.loaf.can_recut(index, Cut { ..was, at }) {
      (now.at - along).abs() <= (at - along).abs()
    }
  }
}

// Whether this is `before` with its selected cut at this slant, unless there's no room for that.
spec fn Bench.is_slanted(self, before: Bench, slant: Slant) -> Bool {
  was = before.selected_cut() else return self == before
  if before.can_slant(slant) { @is_recut(before, Cut { ..was, slant }) } else { self == before }
}

pub fn Bench.slide_to(edit self, along: Int) {
  claim @is_slid(old self, along)

  if @selected is some(index) { @loaf.slide(index, along) }
}

pub fn Bench.slide_by(edit self, centimeters: Int) {
  claim match old @selected_cut() {
    some(was) => @is_slid(old self, was.at + centimeters)
    none => self == old self
  }

  if @selected_cut() is some(cut) { @slide_to(cut.at + centimeters) }
}

pub fn Bench.can_slant(self, slant: Slant) -> Bool {
  @selected is some(index) and @loaf.can_recut(index, Cut { ..@loaf.cuts[index], slant })
}

pub fn Bench.set_slant(edit self, slant: Slant) {
  claim @is_slanted(old self, slant)

  if @selected is some(index) { @loaf.recut(index, Cut { ..@loaf.cuts[index], slant }) }
}

pub fn Bench.lean_by(edit self, steps: Int) {
  claim if old @selected_cut() is some(was) and 0 <= Int(was.slant) + steps < Slant.all.size {
    @is_slanted(old self, Slant.all[Int(was.slant) + steps])
  } else {
    self == old self
  }

  cut = @selected_cut() else return
  if Slant.all.get(Int(cut.slant) + steps) is some(slant) { @set_slant(slant) }
}

pub fn Bench.set_twist(edit self, twist: Notches) {
  claim @loaf
    == if old @selected is some(index) { shape.twisted(old @loaf, index, twist) } else { old @loaf }
  claim match old @selected_cut() {
    some(was) => @is_recut(old self, Cut { ..was, twist })
    none => self == old self
  }

  if @selected is some(index) { @loaf.set_twist(index, twist) }
}

pub fn Bench.twist_by(edit self, notches: Int) {
  claim match old @selected_cut() {
    some(was) => @is_recut(old self, Cut { ..was, twist: loaf.twisted_by(was.twist, notches) })
    none => self == old self
  }

  if @selected_cut() is some(cut) { @set_twist(loaf.twisted_by(cut.twist, notches)) }
}

pub fn Bench.remove_cut(edit self) {
  claim @challenge == old @challenge and @selected is none
  claim @loaf.cuts == match old @selected {
    some(index) => (old @loaf.cuts).without(index)
    none => old @loaf.cuts
  }

  index = @selected else return
  @loaf.remove(index)
  @selected = none
}

pub fn Bench.can_repeat(self) -> Bool {
  @selected is some(index) and @loaf.cut_to_copy(index) is not none
}

// The run begins with the piece that ends at the selected cut.
pub fn Bench.repeat(edit self) {
  spec before = old self
  claim @challenge == before.challenge and @selected == before.selected
  claim match before.selected {
    some(index) => @loaf.is_repeated(before.loaf, index)
    none => @loaf == before.loaf
  }

  claim before.can_repeat() == (@loaf.cuts.size > before.loaf.cuts.size)

  // Every piece up to the first new cut stays exactly where it was.
  claim every piece in 0..=before.loaf.cuts.size {
    identical(
      shape.Shape(@loaf, @challenge.start()).poses[piece],
      shape.Shape(before.loaf, @challenge.start()).poses[piece],
    )
  }

  if @selected is some(index) { @loaf.repeat_from(index) }
}

// Makes a way's cuts. It does nothing to any loaf but the one that the way was found for.
pub fn Bench.close_by(edit self, way: Way) {
  spec is_its_loaf = way.challenge == old @challenge and way.before == old @loaf
  claim @challenge == old @challenge and @selected == old @selected
  claim if is_its_loaf {
    @loaf == way.after and @loaf.cuts == old @loaf.cuts + way.cuts
  } else {
    @loaf == old @loaf
  }

  if way.challenge == @challenge and way.before == @loaf { @loaf = way.after }
}

// How many cuts, from the heel on, are just as the baker would make them.
pub fn Bench.cuts_as_bakers(self) -> Size {
  spec bakers = @challenge.recipe()
  claim result <= bakers.size and bakers[..result].is_prefix_of(@loaf.cuts)
  claim result == bakers.size or @loaf.cuts.get(result) != bakers[result]

  recipe = @challenge.recipe()
  var count = 0
  while count < recipe.size and @loaf.cuts.get(count) == recipe[count] { count += 1 }

  count
}

// The first of the baker's cuts that this loaf lacks.
pub fn Bench.hint(self) -> Cut? {
  // It never asks for a cut that's been made, and never runs out while one is missing.
  claim match result {
    some(cut) => @challenge.recipe().has(cut) and not @loaf.cuts.has(cut)
    none => every cut in @challenge.recipe() { @loaf.cuts.has(cut) }
  }

  @challenge.recipe().first_where(cut => not @loaf.cuts.has(cut))
}

// A baker's cut that's still to be made, if there's one within 2 cm.
pub fn Bench.chalk_mark_near(self, along: Int) -> Cut? {
  near = try @challenge.recipe().first_where(bakers => (bakers.at - along).abs() <= 2)
  if @loaf.cuts.any(cut => cut.at == near.at) { none } else { near }
}

// The cuts that are in places where the baker makes none.
pub fn Bench.stray_cuts(self) -> List<Cut> {
  recipe = @challenge.recipe()
  @loaf.cuts.filter(cut => not recipe.any(bakers => bakers.at == cut.at))
}

// Makes the hinted cut and mends the stray ones. Other cuts that are in the baker's places stay.
pub fn Bench.follow_hint(edit self) {
  spec recipe = (old @challenge).recipe()
  spec kept = (old @loaf.cuts).filter(cut => recipe.any(bakers => bakers.at == cut.at))
  claim @challenge == old @challenge

  // Each cut is either the baker's, or one of the player's just as it was.
  claim every cut in @loaf.cuts { recipe.has(cut) or kept.has(cut) }

  (hinted, strays) = (@hint(), @stray_cuts())
  var next = Loaf(@challenge.length)
  if hinted is some(cut) { _ = next.add(cut) }
  for cut in @loaf.cuts {
    invariant every made in next.cuts { recipe.has(made) or kept.has(made) }

    if not strays.has(cut) { _ = next.add(cut) }
  }

  @selected = none
  @loaf = next
  @select(@loaf.cuts.find_where(cut => cut == hinted))
}
