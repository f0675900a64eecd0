// Paints on a canvas in the sculpture's own coordinates.
import browser
import math { tau }
import ./camera { Camera, Spot }
import ./geometry { Point }

pub data Brush { pen: CanvasRenderingContext2D, camera: Camera }

pub fn Brush.pixels(self, centimeters: F64) -> F64 { centimeters * @camera.framing.scale }

// Begins a path through the points.
pub fn Brush.trace(self, points: [Point]) {
  @pen.begin_path()
  for at in points {
    spot = @camera.spot(at)
    @pen.line_to(spot.x, spot.y)
  }
}

pub fn Brush.line(self, points: [Point], color: Str, width: F64) {
  @trace(points)
  @pen.stroke_style = color
  @pen.line_width = width
  @pen.stroke()
}

pub fn Brush.polygon(self, corners: [Point], color: Str) {
  @trace(corners)
  @pen.fill_style = color
  @pen.fill()
}

// Paints a convex polygon a little too large, or the background would show between it and its
// neighbors. Stroking its edge would do the same, at three times the cost.
pub fn Brush.tile(self, corners: [Point], color: Str) {
  spots = corners.map(corner => @camera.spot(corner))
  var arriving = direction(spots[spots.size - 1], spots[0])
  @pen.begin_path()
  for i, spot in spots {
    leaving = direction(spot, spots[if i + 1 < spots.size { i + 1 } else { 0 }])
    @pen.line_to(spot.x + (arriving.x - leaving.x) * 0.6, spot.y + (arriving.y - leaving.y) * 0.6)
    arriving = leaving
  }

  @pen.fill_style = color
  @pen.fill()
}

fn direction(from: Spot, to: Spot) -> Spot {
  step = to - from
  step / (step.length_squared().sqrt() + 1e-9)
}

pub fn Brush.dot(self, spot: Spot, radius: F64, color: Str) {
  @pen.begin_path()
  @pen.arc(spot.x, spot.y, radius, 0, tau)
  @pen.fill_style = color
  @pen.fill()
}

// Sizes the canvas to its box on the page, which wipes it. The pen then counts in CSS pixels.
pub fn fresh_pen(canvas: HTMLCanvasElement, size: Spot) -> CanvasRenderingContext2D? {
  sharpness = min(window.device_pixel_ratio, 2.0)
  canvas.width = (size.x * sharpness).to_int_clamped(1, 8000)
  canvas.height = (size.y * sharpness).to_int_clamped(1, 8000)
  pen = try canvas.get_context("2d")
  pen.scale(sharpness, sharpness)
  pen.line_join = :round
  pen.line_cap = :round
  pen
}
