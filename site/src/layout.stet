// Where everything is on the stage. The canvas is painted from this, and a pointer is aimed at it.
import ./camera { Camera, Framing, Halo, Spot, Viewpoint }
import ./geometry { Point, x_axis }
import ./sculpture { Sculpture }
import ./shape { Shape }
import ./loaf

// The first `numbered` cuts have their numbers, and the `selected` one has its ring of notches.
pub data OnStage { made: Sculpture, camera: Camera, selected: Size?, numbered: Size }

// A round mark. Numbers are painted over notches, and each mark over those before it in its list.
pub data Dot { spot: Spot, radius: F64 }

pub fn OnStage.numbers(self) -> List<Dot> {
  @made.shape.joints()[..@numbered].map(at => Dot { spot: @camera.spot(at), radius: 10.0 })
}

// Nearer notches are larger, which tells the ring's front from its back.
pub fn OnStage.notches(self, joint: Size) -> List<Dot> {
  (shape, dots) = (@made.shape, ring(@made.shape, @camera, joint))
  middle = @camera.nearness(shape.joints()[joint])
  List.filled_by(dots.size, notch => {
    nearness = (@camera.nearness(dots[notch]) - middle) * @camera.framing.scale
    radius = if notch == shape.loaf.cuts[joint].twist { 8.5 } else { 5.5 + nearness / 60.0 }
    Dot { spot: @camera.spot(dots[notch]), radius }
  })
}

// How far a joint's notches are drawn from it, in pixels.
pub fn ring_size(camera: Camera) -> F64 { (camera.size.x / 8.0).clamp(60.0, 96.0) }

// For each notch of a joint, a point that the next piece would head through.
pub fn ring(made: Shape, camera: Camera, joint: Size) -> List<Point> {
  cut = made.loaf.cuts[joint]
  ahead = x_axis * (F64(cut.at) + ring_size(camera) / camera.framing.scale)
  List.filled_by(loaf.notches_per_turn, notch => {
    shape.pose_beyond(made.poses[joint], cut, shape.degrees_of(notch)).transform_point(ahead)
  })
}

// That ring, for a camera to make room for on a canvas of this size.
pub fn halo(made: Shape, size: Spot, joint: Size) -> Halo {
  middle = made.joints()[joint]
  life_size =
    Camera(Viewpoint { turn: 0.0, tilt: 0.0 }, Framing { focus: middle, scale: 1.0 }, size)
  Halo { middle, reaches: ring(made, life_size, joint).map(at => at - middle) }
}
