// A quick way to see that a loaf collides. It misses a graze, but it's never wrong about a hit, so
// the search can pass over most loops without building their solids.
import extra/space
import extra/space/shapes
import ./geometry { Point }
import ./loaf { Cut }
import ./props { Prop }
import ./shape { Shape }

// A rod with rounded ends, which is wholly inside one piece's solid.
data Rod { from: Point, to: Point, radius: F64 }

// A solid's flat sides are 2.478 cm from its center line. Thinner rods reach nearer to its ends,
// and the thinnest fits in any slice.
const radii = [2.47, 1.5, 0.2]

// The cone from an end of the loaf to where it's full width holds a ball whose radius is this share
// of its distance from that end.
const taper_share = 0.44

// Whether a piece from `first` on is sure to hit the picture or an earlier piece. The heel isn't
// tried against the tip, since they're neighbors if the loop is closed.
pub fn surely_collides(made: Shape, prop: Prop?, first: Size) -> Bool {
  last = made.loaf.cuts.size
  pieces = List.filled_by(last + 1, piece => rods(made, piece))
  for later in first..=last {
    if prop == Prop.picture and pieces[later].any(rod => rod.hits_picture()) { return true }
    for earlier in 0..later - 1 {
      if earlier == 0 and later == last { continue }
      if pieces[later].any(rod => pieces[earlier].any(other => rod.hits(other))) { return true }
    }
  }

  false
}

fn rods(made: Shape, piece: Size) -> List<Rod> {
  cuts = made.loaf.cuts
  start_share = if piece == 0 { taper_share } else { face_share(cuts[piece - 1]) }
  end_share = if piece == cuts.size { taper_share } else { face_share(cuts[piece]) }
  var found = List<Rod>()
  for radius in radii {
    from = F64(made.loaf.piece_start(piece)) + radius / start_share
    to = F64(made.loaf.piece_end(piece)) - radius / end_share
    if from <= to {
      found.push(Rod { from: made.center(piece, from), to: made.center(piece, to), radius })
    }
  }

  found
}

// A point of the center line is this share as far from a cut's face as it is from the cut's middle.
fn face_share(cut: Cut) -> F64 { shape.face_normal(cut.slant).x }

fn Rod.nearest(self, at: Point) -> Point { shapes.closest_point_on_segment(at, @from, @to) }

// It begins where this rod's line passes nearest to the other's.
fn Rod.hits(self, other: Rod) -> Bool {
  (span, other_span) = (@to - @from, other.to - other.from)
  across = span.cross(other_span).cross(other_span)
  share = (other.from - @from).dot(across) / (span.dot(across) - 1e-9)
  theirs = other.nearest(@from.mix(@to, share.clamp(0.0, 1.0)))
  (@nearest(theirs) - theirs).length() < @radius + other.radius
}

const picture = space.Bounds.from_points(
  props.picture_face(-props.picture_depth / 2.0) + props.picture_face(props.picture_depth / 2.0)
)

// Each round can only bring the two points nearer.
fn Rod.hits_picture(self) -> Bool {
  var on_picture = picture.center()
  for _ in 0..4 { on_picture = picture.closest_point(@nearest(on_picture)) }

  (@nearest(on_picture) - on_picture).length() < @radius
}
