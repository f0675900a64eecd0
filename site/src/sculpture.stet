// A sculpture as it's painted and aimed at: the bread's patches, where they are, and its prop.
import ./collisions { Collision }
import ./crust { Patch }
import ./loaf { Loaf }
import ./props { Prop }
import ./ribbon
import ./shape { Shape }

// Each piece's patches, which stay the same however it's twisted. The ribbon moves with the first
// piece, so its patches follow that one's `heel_size` of bread.
pub type Slices { pieces: List<List<Patch>>, heel_size: Size }

pub fn Slices.of(loaf: Loaf) -> Frozen<Slices> { Slices.cut_from(crust.bake(loaf.length), loaf) }

// This spares baking the loaf again when only its cuts have changed.
pub fn Slices.cut_from(baked: [Patch], loaf: Loaf) -> Frozen<Slices> {
  var pieces = crust.slice(baked, loaf)
  heel_size = pieces[0].size
  pieces[0].append(ribbon.patches())
  Frozen.of(Slices { pieces, heel_size })
}

pub data Sculpture {
  shape: Shape,
  slices: Frozen<Slices>,
  prop: Prop?,
  has_ribbon: Bool = false,
  collisions: List<Collision> = [],
  // The pieces from this one on are only offered, and can be seen through.
  sheer_from: Size? = none,
}

// A sculpture on show, which has its ribbon if it's a closed loop.
pub fn Sculpture.new(take shape: Shape, take slices: Frozen<Slices>, prop: Prop?) -> Sculpture {
  Sculpture { has_ribbon: shape.ends().are_closed(), shape, slices, prop }
}

pub fn Sculpture.patches(self, piece: Size) -> [Patch] {
  all = @slices.pieces[piece][..]
  if piece == 0 and not @has_ribbon { all[..@slices.heel_size] } else { all }
}

pub fn Sculpture.patch(self, piece: Size, index: Size) -> read Patch {
  @slices.pieces[piece][index]
}
