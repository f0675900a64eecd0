// How the sculpture is seen. There's no perspective, so equal pieces look equal.
import vectors
import extra/space
import extra/space/shapes
import ./challenge { Challenge }
import ./geometry { Point, point, y_axis }

// A place on the canvas, in CSS pixels from its top left corner.
pub type Spot = vectors.Vec2<F64>

// The angles are in degrees. With both at 0, the viewer is in the street, looking along -z.
pub data Viewpoint { turn: F64, tilt: F64, zoom: F64 = 1.0 }

// The side from which each challenge is first seen.
pub table best_side(challenge: Challenge) -> Viewpoint {
  :frame  => Viewpoint { turn: -6.0, tilt: 24.0 }
  :spiral => Viewpoint { turn: -24.0, tilt: 20.0 }
  :knot   => Viewpoint { turn: 0.0, tilt: 12.0 }
  :free   => Viewpoint { turn: -30.0, tilt: 48.0 }
}

// The viewer stays above the table.
pub fn Viewpoint.moved(self, turn: F64, tilt: F64) -> Viewpoint {
  Viewpoint { ..self, turn: @turn + turn, tilt: (@tilt + tilt).clamp(2.0, 85.0) }
}

pub fn Viewpoint.zoomed(self, by: F64) -> Viewpoint {
  Viewpoint { ..self, zoom: (@zoom * by).clamp(0.5, 3.0) }
}

// The point that's in the middle of the canvas, and the pixels to a centimeter.
pub data Framing { focus: Point, scale: F64 }

pub fn Framing.toward(self, goal: Framing, share: F64) -> Framing {
  Framing { focus: @focus.mix(goal.focus, share), scale: @scale + (goal.scale - @scale) * share }
}

pub fn Framing.is_near(self, other: Framing) -> Bool {
  (@focus - other.focus).length() < 0.05 and @scale.is_near(other.scale, 0.02)
}

pub data Camera { right: Point, up: Point, back: Point, framing: Framing, size: Spot }

pub fn Camera.new(viewpoint: Viewpoint, framing: Framing, size: Spot) -> Camera {
  (turn, tilt) = (viewpoint.turn.to_radians(), viewpoint.tilt.to_radians())
  right = point(turn.cos(), 0.0, -turn.sin())
  back = point(turn.sin(), 0.0, turn.cos()) * tilt.cos() + y_axis * tilt.sin()
  Camera { right, up: back.cross(right), back, framing, size }
}

pub fn Camera.spot(self, at: Point) -> Spot {
  offset = (at - @framing.focus) * @framing.scale
  vectors.vec2(@size.x / 2.0 + offset.dot(@right), @size.y / 2.0 - offset.dot(@up))
}

// The line of sight through a spot. It begins farther out than any bread can reach.
pub fn Camera.ray(self, spot: Spot) -> shapes.Ray {
  offset = (spot - @size / 2.0) / @framing.scale
  eye = @framing.focus + @right * offset.x - @up * offset.y + @back * 1000.0
  shapes.Ray.new(eye, -@back) else panic("a camera faces some way")
}

// How near a point is to the viewer, in centimeters.
pub fn Camera.nearness(self, at: Point) -> F64 { (at - @framing.focus).dot(@back) }

// The same camera, as seen from a piece that's been moved by `pose`. It's quicker to move the
// camera than each of the piece's points.
pub fn Camera.relative_to(self, pose: geometry.Pose) -> Camera {
  undo = pose.inverse()
  Camera {
    right: undo.turn.rotate(@right),
    up: undo.turn.rotate(@up),
    back: undo.turn.rotate(@back),
    framing: Framing { ..@framing, focus: undo.transform_point(@framing.focus) },
    size: @size,
  }
}

// The room that's left around the points, in centimeters, for the bread's thickness and labels.
const margin = 8.0

// Dots around a point, which keep their distance from it on the canvas at any scale. Each of
// `reaches` is in pixels.
pub data Halo { middle: Point, reaches: List<Point> }

// The room that's left around each of a halo's dots, in pixels.
const dot_margin = 10.0

// The framing that shows all of `points`, and a halo around one of them, before any zoom.
pub fn fit(points: [Point], viewpoint: Viewpoint, size: Spot, halo: Halo? = none) -> Framing {
  axes = Camera(viewpoint, Framing { focus: point(0.0, 0.0, 0.0), scale: 1.0 }, size)
  var bounds = axes.bounds_of(points).expand(margin)
  var scale = min(size.x / bounds.size().x, size.y / bounds.size().y)
  if halo is some(dots) {
    (at, reach) = (axes.seen(dots.middle), axes.bounds_of(dots.reaches).expand(dot_margin))

    // Dots that stick out on one side share the canvas with the points on the other. They get at
    // most half of it.
    for axis in 0..2 {
      room = size.component(axis)
      for (pixels, centimeters) in [(reach.high, at - bounds.low), (-reach.low, bounds.high - at)] {
        left = max(room - pixels.component(axis), room / 2.0)
        scale = min(scale, left / centimeters.component(axis))
      }
    }

    bounds = bounds.expand_to_point(at + reach.low / scale).expand_to_point(at + reach.high / scale)
  }

  middle = bounds.center()
  Framing {
    focus: axes.right * middle.x + axes.up * middle.y + axes.back * middle.z,
    scale: scale * viewpoint.zoom,
  }
}

// How far right, up and back a point is.
fn Camera.seen(self, at: Point) -> Point { point(at.dot(@right), at.dot(@up), at.dot(@back)) }

fn Camera.bounds_of(self, points: [Point]) -> space.Bounds<F64> {
  space.Bounds.from_points(points.map(at => @seen(at)))
}
