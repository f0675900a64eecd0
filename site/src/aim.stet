// What a pointer on the stage is pointing at.
import extra/space
import extra/space/shapes
import ./body
import ./camera { Camera, Spot }
import ./geometry { Point }
import ./layout { Dot, OnStage, ring, ring_size }
import ./loaf { Notches }
import ./shape { Shape }

// How near a pointer has to come, in pixels.
const slack = 12.0

// The rim of the steepest cut is this far from its middle, in centimeters.
const widest_face = 2.0 * body.radius

// Crust this many centimeters from a joint is still beside it. Crust that's drawn over the joint is
// farther off only if its piece points within 15° of the viewer.
const beside_joint = 4.0 * body.radius

pub type Target =
  | notch(joint: Size, twist: Notches)
  | joint(Size)
  | bread(piece: Size, along: Int)
  | nothing

fn on_top(dots: [Dot], spot: Spot) -> Size? {
  dots.find_last_where(dot => (dot.spot - spot).length() <= dot.radius)
}

// A press on the air that only just misses a notch or thin bread goes to the first thing that's
// drawn on the way there.
pub fn target(stage: OnStage, spot: Spot) -> Target {
  if drawn_at(stage, spot) is some(found) { return found }
  shape = stage.made.shape
  on_bread =
    List.filled_by(solid_pieces(stage), piece => nearest_center(shape, stage.camera, piece, spot))
  aims = on_bread
    + if stage.selected is some(joint) { ring(shape, stage.camera, joint) } else { [] }
  missed = aims.map(at => stage.camera.spot(at)).min_by(near => (near - spot).length())
    else return :nothing
  if (missed - spot).length() > slack { return :nothing }
  for step in 1..=4 {
    if drawn_at(stage, spot.mix(missed, F64(step) / 4.0)) is some(found) { return found }
  }

  :nothing
}

// Returns none where there's only air.
fn drawn_at(stage: OnStage, spot: Spot) -> Target? {
  if on_top(stage.numbers(), spot) is some(joint) { return :joint(joint) }
  if stage.selected is some(joint) and on_top(stage.notches(joint), spot) is some(twist) {
    return :notch(joint, twist)
  }

  in_front(stage, spot)
}

// The first thing that the line of sight meets. A prop hides bread, and is nothing to act on.
fn in_front(stage: OnStage, spot: Spot) -> Target? {
  ray = stage.camera.ray(spot)
  var found: Target? = none, least = F64.infinity()
  if stage.made.prop is some(prop)
      and prop.faces().filter_map(face => distance_to(face, ray)).min() is some(distance) {
    (found, least) = (Target.nothing, distance)
  }

  for piece in 0..solid_pieces(stage) {
    if distance_to_piece(stage, piece, spot) is some(distance) and distance < least {
      (found, least) = (on_piece(stage, piece, ray.at(distance), spot), distance)
    }
  }

  found
}

// Bread that's only offered counts as air.
fn solid_pieces(stage: OnStage) -> Size { stage.made.sheer_from else stage.made.shape.poses.size }

// How far the line of sight goes before it meets a piece's patches, if it does.
fn distance_to_piece(stage: OnStage, piece: Size, spot: Spot) -> F64? {
  beside = stage.camera.spot(nearest_center(stage.made.shape, stage.camera, piece, spot))
  if (beside - spot).length() > widest_face * stage.camera.framing.scale { return none }
  ray = stage.camera.relative_to(stage.made.shape.poses[piece]).ray(spot)
  stage.made.patches(piece).filter_map(patch => distance_to(patch.corners, ray)).min()
}

// The polygon is convex.
fn distance_to(corners: [Point], ray: shapes.Ray) -> F64? {
  for i in 2..corners.size {
    if ray.intersect_triangle(corners[0], corners[i - 1], corners[i]) is some(distance) {
      return distance
    }
  }

  none
}

// Crust that's beside a joint picks it. A piece that points at the viewer hides its far end.
fn on_piece(stage: OnStage, piece: Size, crust: Point, spot: Spot) -> Target {
  (shape, line) = (stage.made.shape, stage.made.shape.center_line())
  end = if (line[piece] - crust).length() < (line[piece + 1] - crust).length() {
    piece
  } else {
    piece + 1
  }

  is_beside = (line[end] - crust).length() <= beside_joint
    and (stage.camera.spot(line[end]) - spot).length() <= slack
  if is_beside and 1 <= end <= shape.loaf.cuts.size { return :joint(end - 1) }
  :bread(piece, geometry.whole(nearest_along(shape, stage.camera, piece, spot)))
}

// The joint that dragging a target would twist. The piece with the heel has none.
pub fn Target.joint_to_twist(self) -> Size? {
  match self {
    :notch(joint, _) | :joint(joint) => joint
    :bread(piece, _) if piece > 0 => piece - 1
    else => none
  }
}

fn nearest_center(shape: Shape, camera: Camera, piece: Size, spot: Spot) -> Point {
  shape.center(piece, nearest_along(shape, camera, piece, spot))
}

// The place on a piece's center line that's drawn nearest to the spot.
fn nearest_along(shape: Shape, camera: Camera, piece: Size, spot: Spot) -> F64 {
  (start, end) = (F64(shape.loaf.piece_start(piece)), F64(shape.loaf.piece_end(piece)))
  from = camera.spot(shape.center(piece, start))
  span = camera.spot(shape.center(piece, end)) - from
  share = (spot - from).dot(span) / max(span.length_squared(), 1e-9)
  start + share.clamp(0.0, 1.0) * (end - start)
}

// The notch that points the next piece at the spot. Direction counts most, so that a piece can be
// dragged by its far end, and distance chooses between two notches that lie the same way.
pub fn notch_toward(shape: Shape, camera: Camera, joint: Size, spot: Spot) -> Notches {
  middle = camera.spot(shape.joints()[joint])
  pull = spot - middle
  misses = ring(shape, camera, joint).map(at => {
    way = camera.spot(at) - middle
    shortfall = (way.length() - min(pull.length(), ring_size(camera))) / ring_size(camera)
    space.signed_angle_between(way, pull).abs() + 0.25 * shortfall.abs()
  })

  var best = 0
  for notch, miss in misses {
    if miss < misses[best] { best = notch }
  }

  best
}
