// What a pointer on the stage is pointing at.
import extra/space
import extra/space/shapes
import ./body
import ./camera { Camera, Framing, Halo, Spot, Viewpoint }
import ./geometry { Point, x_axis }
import ./loaf { Notches }
import ./paint { Sculpture }
import ./shape { Shape }

// How near a pointer has to come, in pixels.
const slack = 12.0

// The rim of the steepest cut is this far from its middle, in centimeters.
const widest_face = 2.0 * body.radius

// Crust this many centimeters from a joint is still beside it. Crust that's drawn over the joint is
// farther off only if its piece points within 15° of the viewer.
const beside_joint = 4.0 * body.radius

// How far a joint's notches are drawn from it, in pixels.
fn ring_size(camera: Camera) -> F64 { (camera.size.x / 8.0).clamp(60.0, 96.0) }

pub type Target =
  | notch(joint: Size, twist: Notches)
  | joint(Size)
  | bread(piece: Size, along: Int)
  | nothing

// What's drawn on the stage. The first `numbered` cuts have their numbers, and the `selected` one
// has its ring of notches.
pub data OnStage { made: Sculpture, camera: Camera, selected: Size?, numbered: Size }

// A round mark. Numbers are painted over notches, and each mark over those before it in its list.
pub data Dot { spot: Spot, radius: F64 }

pub fn OnStage.numbers(self) -> List<Dot> {
  @made.shape.joints()[..@numbered].map(at => Dot { spot: @camera.spot(at), radius: 10.0 })
}

// Nearer notches are larger, which tells the ring's front from its back.
pub fn OnStage.notches(self, joint: Size) -> List<Dot> {
  (shape, dots) = (@made.shape, ring(@made.shape, @camera, joint))
  middle = @camera.nearness(shape.joints()[joint])
  List.filled_by(dots.size, notch => {
    nearness = (@camera.nearness(dots[notch]) - middle) * @camera.framing.scale
    radius = if notch == shape.loaf.cuts[joint].twist { 8.5 } else { 5.5 + nearness / 60.0 }
    Dot { spot: @camera.spot(dots[notch]), radius }
  })
}

fn on_top(dots: [Dot], spot: Spot) -> Size? {
  dots.find_last_where(dot => (dot.spot - spot).length() <= dot.radius)
}

// A press on the air that only just misses a notch or thin bread goes to the first thing that's
// drawn on the way there.
pub fn OnStage.target(self, spot: Spot) -> Target {
  if @drawn_at(spot) is some(found) { return found }
  shape = @made.shape
  on_bread = List.filled_by(@solid_pieces(), piece => nearest_center(shape, @camera, piece, spot))
  aims = on_bread + if @selected is some(joint) { ring(shape, @camera, joint) } else { [] }
  missed =
    aims.map(at => @camera.spot(at)).min_by(near => (near - spot).length()) else return :nothing
  if (missed - spot).length() > slack { return :nothing }
  for step in 1..=4 {
    if @drawn_at(spot.mix(missed, F64(step) / 4.0)) is some(found) { return found }
  }

  :nothing
}

// Returns none where there's only air.
fn OnStage.drawn_at(self, spot: Spot) -> Target? {
  if on_top(@numbers(), spot) is some(joint) { return :joint(joint) }
  if @selected is some(joint) and on_top(@notches(joint), spot) is some(twist) {
    return :notch(joint, twist)
  }

  @in_front(spot)
}

// The first thing that the line of sight meets. A prop hides bread, and is nothing to act on.
fn OnStage.in_front(self, spot: Spot) -> Target? {
  ray = @camera.ray(spot)
  var found: Target? = none, least = F64.infinity()
  if @made.prop is some(prop)
      and prop.faces().filter_map(face => distance_to(face, ray)).min() is some(distance) {
    (found, least) = (Target.nothing, distance)
  }

  for piece in 0..@solid_pieces() {
    if @distance_to_piece(piece, spot) is some(distance) and distance < least {
      (found, least) = (@on_piece(piece, ray.at(distance), spot), distance)
    }
  }

  found
}

// Bread that's only offered counts as air.
fn OnStage.solid_pieces(self) -> Size { @made.sheer_from else @made.shape.poses.size }

// How far the line of sight goes before it meets a piece's patches, if it does.
fn OnStage.distance_to_piece(self, piece: Size, spot: Spot) -> F64? {
  beside = @camera.spot(nearest_center(@made.shape, @camera, piece, spot))
  if (beside - spot).length() > widest_face * @camera.framing.scale { return none }
  ray = @camera.relative_to(@made.shape.poses[piece]).ray(spot)
  @made.patches[piece].filter_map(patch => distance_to(patch.corners, ray)).min()
}

// The polygon is convex.
fn distance_to(corners: [Point], ray: shapes.Ray) -> F64? {
  for i in 2..corners.size {
    if ray.intersect_triangle(corners[0], corners[i - 1], corners[i]) is some(distance) {
      return distance
    }
  }

  none
}

// Crust that's beside a joint picks it. A piece that points at the viewer hides its far end.
fn OnStage.on_piece(self, piece: Size, crust: Point, spot: Spot) -> Target {
  (shape, line) = (@made.shape, @made.shape.center_line())
  end = if (line[piece] - crust).length() < (line[piece + 1] - crust).length() {
    piece
  } else {
    piece + 1
  }

  is_beside = (line[end] - crust).length() <= beside_joint
    and (@camera.spot(line[end]) - spot).length() <= slack
  if is_beside and 1 <= end <= shape.loaf.cuts.size { return :joint(end - 1) }
  :bread(piece, geometry.whole(nearest_along(shape, @camera, piece, spot)))
}

// The joint that dragging a target would twist. The piece with the heel has none.
pub fn Target.joint_to_twist(self) -> Size? {
  match self {
    :notch(joint, _) | :joint(joint) => joint
    :bread(piece, _) if piece > 0 => piece - 1
    else => none
  }
}

fn nearest_center(shape: Shape, camera: Camera, piece: Size, spot: Spot) -> Point {
  shape.center(piece, nearest_along(shape, camera, piece, spot))
}

// The place on a piece's center line that's drawn nearest to the spot.
fn nearest_along(shape: Shape, camera: Camera, piece: Size, spot: Spot) -> F64 {
  (start, end) = (F64(shape.loaf.piece_start(piece)), F64(shape.loaf.piece_end(piece)))
  from = camera.spot(shape.center(piece, start))
  span = camera.spot(shape.center(piece, end)) - from
  share = (spot - from).dot(span) / max(span.length_squared(), 1e-9)
  start + share.clamp(0.0, 1.0) * (end - start)
}

// For each notch of a joint, a point that the next piece would head through.
pub fn ring(made: Shape, camera: Camera, joint: Size) -> List<Point> {
  cut = made.loaf.cuts[joint]
  ahead = x_axis * (F64(cut.at) + ring_size(camera) / camera.framing.scale)
  List.filled_by(loaf.notches_per_turn, notch => {
    degrees = F64(notch * loaf.degrees_per_notch)
    shape.pose_beyond(made.poses[joint], cut, degrees).transform_point(ahead)
  })
}

// That ring, for a camera to make room for on a canvas of this size.
pub fn halo(made: Shape, size: Spot, joint: Size) -> Halo {
  middle = made.joints()[joint]
  life_size =
    Camera(Viewpoint { turn: 0.0, tilt: 0.0 }, Framing { focus: middle, scale: 1.0 }, size)
  Halo { middle, reaches: ring(made, life_size, joint).map(at => at - middle) }
}

// The notch that points the next piece at the spot. Direction counts most, so that a piece can be
// dragged by its far end, and distance chooses between two notches that lie the same way.
pub fn notch_toward(shape: Shape, camera: Camera, joint: Size, spot: Spot) -> Notches {
  middle = camera.spot(shape.joints()[joint])
  pull = spot - middle
  misses = ring(shape, camera, joint).map(at => {
    way = camera.spot(at) - middle
    shortfall = (way.length() - min(pull.length(), ring_size(camera))) / ring_size(camera)
    space.signed_angle_between(way, pull).abs() + 0.25 * shortfall.abs()
  })

  var best = 0
  for notch, miss in misses {
    if miss < misses[best] { best = notch }
  }

  best
}
