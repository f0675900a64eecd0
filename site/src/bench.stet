// The loaf that's being worked on, and the cut that's in hand.
import ./challenge { Challenge }
import ./loaf { Centimeters, Cut, Loaf, Notches, Slant }
import ./shape

pub type Bench {
  pub readonly challenge: Challenge,
  pub readonly loaf: Loaf,
  pub readonly selected: Size?,
}
  // No tool adds bread or takes any away.
  claim @loaf.length == @challenge.length
  claim if @selected is some(index) { index < @loaf.cuts.size }

pub fn Bench.new(challenge: Challenge) -> Bench {
  Bench { challenge, loaf: Loaf(challenge.length), selected: none }
}

// Returns none if any of the cuts doesn't fit.
pub fn Bench.with_cuts(challenge: Challenge, cuts: [Cut]) -> Bench? {
  Bench { challenge, loaf: try Loaf.with_cuts(challenge.length, cuts), selected: none }
}

pub fn Bench.selected_cut(self) -> Cut? { @loaf.cuts[try @selected] }

pub fn Bench.select(edit self, index: Size?) {
  @selected = if index is some(i) and i < @loaf.cuts.size { i } else { none }
}

// Goes to the next cut if `step` is 1, or the one before if it's -1, and around at the ends.
pub fn Bench.select_next(edit self, step: Int) {
  if @loaf.cuts.is_empty() { return }
  from: Int = @selected else if step > 0 { -1 } else { 0 }
  @select((from + step).floor_mod(@loaf.cuts.size))
}

// The cut that the knife would make here, or none if there's no room for any.
//
// Corners that turn the same way need slants that take turns, so the knife leans against the cut
// before. Where that doesn't fit, it takes the nearest slant that does.
pub fn Bench.cut_at(self, along: Int) -> Cut? {
  at = try Centimeters.of(along)
  wanted = if @loaf.cuts.last_where(cut => cut.at < at) is some(cut) {
    -cut.slant.degrees
  } else {
    45
  }

  fitting = Slant.all.filter(slant => @loaf.has_room_for(Cut { at, slant }))
  Cut { at, slant: try fitting.min_by(slant => (slant.degrees - wanted).abs()) }
}

// Makes a cut and selects it. Returns false if there's no room.
pub fn Bench.cut(edit self, along: Int) -> ignorable Bool {
  cut = @cut_at(along) else return false
  @selected = @loaf.add(cut)
  true
}

// The middle of the longest piece.
pub fn Bench.roomiest_place(self) -> Int {
  lengths = @loaf.piece_lengths()
  var longest = 0
  for piece, length in lengths {
    if length > lengths[longest] { longest = piece }
  }

  @loaf.piece_start(longest) + lengths[longest] / 2
}

// The tools from here on work on the selected cut, and do nothing if there's none.

pub fn Bench.slide_to(edit self, along: Int) {
  if @selected is some(index) { @loaf.slide(index, along) }
}

pub fn Bench.slide_by(edit self, centimeters: Int) {
  if @selected_cut() is some(cut) { @slide_to(cut.at + centimeters) }
}

pub fn Bench.can_slant(self, slant: Slant) -> Bool {
  @selected is some(index) and @loaf.can_recut(index, Cut { ..@loaf.cuts[index], slant })
}

pub fn Bench.set_slant(edit self, slant: Slant) {
  if @selected is some(index) { @loaf.recut(index, Cut { ..@loaf.cuts[index], slant }) }
}

pub fn Bench.lean_by(edit self, steps: Int) {
  cut = @selected_cut() else return
  if Slant.all.get(Int(cut.slant) + steps) is some(slant) { @set_slant(slant) }
}

pub fn Bench.set_twist(edit self, twist: Notches) {
  claim @loaf
    == if old @selected is some(index) { shape.twisted(old @loaf, index, twist) } else { old @loaf }

  if @selected is some(index) { @loaf.set_twist(index, twist) }
}

pub fn Bench.twist_by(edit self, notches: Int) {
  if @selected_cut() is some(cut) { @set_twist(loaf.twisted_by(cut.twist, notches)) }
}

pub fn Bench.remove_cut(edit self) {
  index = @selected else return
  @loaf.remove(index)
  @selected = none
}

// How many cuts, from the heel on, are just as the baker would make them.
pub fn Bench.cuts_as_bakers(self) -> Size {
  recipe = @challenge.recipe()
  var count = 0
  while count < recipe.size and @loaf.cuts.get(count) == recipe[count] { count += 1 }

  count
}

// The first of the baker's cuts that this loaf lacks.
pub fn Bench.hint(self) -> Cut? { @challenge.recipe().get(@cuts_as_bakers()) }

// The place of a baker's cut that's still to be made, if there's one within 2 cm.
pub fn Bench.chalk_mark_near(self, along: Int) -> Int? {
  near = try @challenge.recipe().first_where(bakers => (bakers.at - along).abs() <= 2)
  if @loaf.cuts.any(cut => cut.at == near.at) { none } else { near.at }
}

// The cuts that are in places where the baker makes none.
pub fn Bench.stray_cuts(self) -> List<Cut> {
  recipe = @challenge.recipe()
  @loaf.cuts.filter(cut => not recipe.any(bakers => bakers.at == cut.at))
}

// Makes the hinted cut and mends the stray ones. Later cuts that are in the baker's places stay.
pub fn Bench.follow_hint(edit self) {
  strays = @stray_cuts()
  var next = Loaf(@challenge.length)
  for cut in @challenge.recipe()[..@cuts_as_bakers()] { _ = next.add(cut) }

  hinted = if @hint() is some(cut) { next.add(cut) } else { none }
  for cut in @loaf.cuts {
    if not strays.has(cut) { _ = next.add(cut) }
  }

  @selected = none
  @loaf = next
  @select(hinted)
}
