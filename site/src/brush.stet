// Paints on a canvas in the sculpture's own coordinates.
import browser
import math { tau }
import ./camera { Camera, Spot }
import ./geometry { Point }

pub data Brush { pen: CanvasRenderingContext2D, camera: Camera }

pub fn Brush.pixels(self, centimeters: F64) -> F64 { centimeters * @camera.framing.scale }

// Begins a path through the points.
pub fn Brush.trace(self, points: [Point]) {
  @pen.begin_path()
  for at in points {
    spot = @camera.spot(at)
    @pen.line_to(spot.x, spot.y)
  }
}

pub fn Brush.line(self, points: [Point], color: Str, width: F64) {
  @trace(points)
  @pen.stroke_style = color
  @pen.line_width = width
  @pen.stroke()
}

// The edge is stroked too, or the background would show between neighboring polygons.
pub fn Brush.polygon(self, corners: [Point], color: Str) {
  @trace(corners)
  @pen.close_path()
  @pen.fill_style = color
  @pen.fill()
  @pen.stroke_style = color
  @pen.line_width = 0.7
  @pen.stroke()
}

pub fn Brush.dot(self, spot: Spot, radius: F64, color: Str) {
  @pen.begin_path()
  @pen.arc(spot.x, spot.y, radius, 0, tau)
  @pen.fill_style = color
  @pen.fill()
}

// Sizes the canvas to its box on the page, which wipes it. The pen then counts in CSS pixels.
pub fn fresh_pen(canvas: HTMLCanvasElement, size: Spot) -> CanvasRenderingContext2D? {
  sharpness = min(window.device_pixel_ratio, 2.0)
  canvas.width = (size.x * sharpness).to_int_clamped(1, 8000)
  canvas.height = (size.y * sharpness).to_int_clamped(1, 8000)
  pen = try canvas.get_context("2d")
  pen.scale(sharpness, sharpness)
  pen.line_join = :round
  pen.line_cap = :round
  pen
}
