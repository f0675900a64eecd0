// What a pointer on the stage is pointing at.
import extra/space
import ./body
import ./camera { Camera, Framing, Halo, Spot, Viewpoint }
import ./geometry { Point, x_axis }
import ./loaf { Notches }
import ./shape { Shape }

// How near a pointer has to come, in pixels.
const slack = 12.0

// How far a joint's notches are drawn from it, in pixels.
fn ring_size(camera: Camera) -> F64 { (camera.size.x / 8.0).clamp(60.0, 96.0) }

pub type Target =
  | notch(joint: Size, twist: Notches)
  | joint(Size)
  | bread(piece: Size, along: Int)
  | nothing

// A tail that isn't drawn can't be pointed at.
pub fn target(
  shape: Shape,
  camera: Camera,
  selected: Size?,
  spot: Spot,
  has_tail: Bool = true,
) -> Target {
  if nearest(shape.joints(), camera, spot) is some(joint) { return :joint(joint) }
  if selected is some(joint) and nearest(ring(shape, camera, joint), camera, spot) is some(twist) {
    return :notch(joint, twist)
  }

  bread_under(shape, camera, spot, if has_tail { shape.poses.size } else { shape.loaf.cuts.size })
}

// The joint that dragging a target would twist. The piece with the heel has none.
pub fn Target.joint_to_twist(self) -> Size? {
  match self {
    :notch(joint, _) | :joint(joint) => joint
    :bread(piece, _) if piece > 0 => piece - 1
    else => none
  }
}

fn nearest(points: [Point], camera: Camera, spot: Spot) -> Size? {
  distances = points.map(at => (camera.spot(at) - spot).length())
  least = try distances.min()
  if least <= slack { distances.find(least) } else { none }
}

// Where pieces overlap on the canvas, this is the one in front.
fn bread_under(shape: Shape, camera: Camera, spot: Spot, pieces: Size) -> Target {
  var found = Target.nothing, foremost = -F64.infinity()
  for piece in 0..pieces {
    along = nearest_along(shape, camera, piece, spot)
    center = shape.center(piece, along)
    is_hit = (camera.spot(center) - spot).length() <= max(body.radius * camera.framing.scale, slack)
    if is_hit and camera.nearness(center) > foremost {
      found = :bread(piece, geometry.whole(along))
      foremost = camera.nearness(center)
    }
  }

  found
}

// The place on a piece's center line that's drawn nearest to the spot.
fn nearest_along(shape: Shape, camera: Camera, piece: Size, spot: Spot) -> F64 {
  (start, end) = (F64(shape.loaf.piece_start(piece)), F64(shape.loaf.piece_end(piece)))
  from = camera.spot(shape.center(piece, start))
  span = camera.spot(shape.center(piece, end)) - from
  share = (spot - from).dot(span) / max(span.length_squared(), 1e-9)
  start + share.clamp(0.0, 1.0) * (end - start)
}

// For each notch of a joint, a point that the next piece would head through.
pub fn ring(made: Shape, camera: Camera, joint: Size) -> List<Point> {
  cut = made.loaf.cuts[joint]
  ahead = x_axis * (F64(cut.at) + ring_size(camera) / camera.framing.scale)
  List.filled_by(loaf.notches_per_turn, notch => {
    degrees = F64(notch * loaf.degrees_per_notch)
    shape.pose_beyond(made.poses[joint], cut, degrees).transform_point(ahead)
  })
}

// That ring, for a camera to make room for on a canvas of this size.
pub fn halo(made: Shape, size: Spot, joint: Size) -> Halo {
  middle = made.joints()[joint]
  life_size =
    Camera(Viewpoint { turn: 0.0, tilt: 0.0 }, Framing { focus: middle, scale: 1.0 }, size)
  Halo { middle, reaches: ring(made, life_size, joint).map(at => at - middle) }
}

// The notch that points the next piece at the spot. Direction counts most, so that a piece can be
// dragged by its far end, and distance chooses between two notches that lie the same way.
pub fn notch_toward(shape: Shape, camera: Camera, joint: Size, spot: Spot) -> Notches {
  middle = camera.spot(shape.joints()[joint])
  pull = spot - middle
  misses = ring(shape, camera, joint).map(at => {
    way = camera.spot(at) - middle
    shortfall = (way.length() - min(pull.length(), ring_size(camera))) / ring_size(camera)
    space.signed_angle_between(way, pull).abs() + 0.25 * shortfall.abs()
  })

  var best = 0
  for notch, miss in misses {
    if miss < misses[best] { best = notch }
  }

  best
}
