// Paints the picture, the bottle and its table.
import browser
import math { tau }
import ./brush { Brush }
import ./camera { Camera }
import ./color { Color, rgb }
import ./geometry { Point, point }
import ./props { Girth, Prop }

pub fn paint(brush: Brush, prop: Prop) {
  match prop {
    :picture => paint_picture(brush)
    :bottle => paint_bottle(brush)
  }
}

// Whether bread at this point should be painted over the prop.
pub fn is_in_front(at: Point, prop: Prop, camera: Camera) -> Bool {
  match prop {
    :picture => at.z * camera.back.z > 0.0
    :bottle => at.xz().dot(camera.back.xz()) > 0.0
  }
}

fn paint_picture(brush: Brush) {
  z = (props.picture_depth / 2.0).copysign(brush.camera.back.z)
  (near, far) = (props.picture_face(z), props.picture_face(-z))
  for i in 0..4 {
    brush.polygon([near[i], near[(i + 1) % 4], far[(i + 1) % 4], far[i]], "#d9ccb0")
  }

  brush.polygon(near, if z > 0.0 { "#f9dcb4" } else { "#bfa77e" })
  if z > 0.0 { paint_paris(brush, z) }
}

// A sunset over the river. The picture runs from -12 to 12 across, and from -7 to 7 up.
fn paint_paris(brush: Brush, z: F64) {
  for (top, color) in [(7.0, "#8fb5cf"), (4.2, "#c3c6cf"), (2.0, "#f2c9b4"), (-0.2, "#f9dcb4")] {
    paint_flat(brush, z, color, [(-12.0, -7.0), (12.0, -7.0), (12.0, top), (-12.0, top)])
  }

  paint_flat(brush, z, "#e8674a", List.filled_by(32, i => {
    angle = tau * F64(i) / 32.0
    (-5.0 + 3.0 * angle.cos(), -0.8 + 3.0 * angle.sin())
  }))

  paint_flat(brush, z, "#8d7f9c", rooftops())
  paint_flat(brush, z, "#4f7d99", [(-12.0, -7.0), (12.0, -7.0), (12.0, -4.6), (-12.0, -4.6)])
  half = [
    (0.05, 6.2), (0.3, 2.2), (0.75, -0.6), (1.1, -0.6), (1.1, -1.0), (0.9, -1.0), (1.5, -2.4),
    (1.9, -2.4), (1.9, -2.9), (1.7, -2.9), (2.8, -4.7), (1.6, -4.7), (1.0, -3.7), (0.0, -3.3),
  ]
  tower = half.map(((x, y)) => (5.0 + x, y)) + half.reversed().map(((x, y)) => (5.0 - x, y))
  paint_flat(brush, z, "#2f2b45", tower)
}

fn rooftops() -> List<(F64, F64)> {
  var outline: List<(F64, F64)> = [(12.0, -5.0), (-12.0, -5.0)]
  for i, eaves in [-2.6, -1.9, -3.0, -2.3, -3.2, -2.0, -2.8, -3.4, -3.1, -3.5, -2.7, -2.1] {
    x = F64(i) * 2.0 - 12.0
    outline.extend([(x, eaves), (x + 0.4, eaves + 0.6), (x + 1.6, eaves + 0.6), (x + 2.0, eaves)])
  }

  outline
}

fn paint_flat(brush: Brush, z: F64, color: Str, corners: [(F64, F64)]) {
  brush.polygon(corners.map(((x, y)) => point(x, y, z)), color)
}

const glass = rgb(44.0, 96.0, 52.0)
const label = rgb(240.0, 230.0, 205.0)
const foil = rgb(150.0, 32.0, 48.0)

// The viewer is always above the bottle, so each band covers the top of the one below it.
fn paint_bottle(brush: Brush) {
  outline = props.bottle_outline
  for height in 0..geometry.whole(props.bottle_height * 2.0) {
    (low, high) = (girth_at(F64(height) / 2.0), girth_at(F64(height + 1) / 2.0))
    paint_band(brush, low, high, bottle_color(low.height))
  }

  brush.polygon(outline[outline.size - 1].circle(), (foil * 1.15).css())
}

fn bottle_color(height: F64) -> Color {
  if height >= 28.0 or 7.0 <= height < 7.5 or 13.5 <= height < 14.0 { return foil }
  if 6.0 <= height < 15.0 { label } else { glass }
}

fn girth_at(height: F64) -> Girth {
  outline = props.bottle_outline
  above = max(1, outline.find_where(girth => girth.height >= height) else outline.size - 1)
  (low, high) = (outline[above - 1], outline[above])
  share = (height - low.height) / (high.height - low.height)
  Girth { height, radius: low.radius + (high.radius - low.radius) * share }
}

fn paint_band(brush: Brush, low: Girth, high: Girth, color: Color) {
  pen = brush.pen
  (bottom, top) = (
    brush.camera.spot(point(0.0, low.height, 0.0)),
    brush.camera.spot(point(0.0, high.height, 0.0)),
  )
  (wide, narrow) = (brush.pixels(low.radius), brush.pixels(high.radius))
  squash = brush.camera.back.y
  shine = pen.create_linear_gradient(bottom.x - wide, 0, bottom.x + wide, 0)
  shine.add_color_stop(0, (color * 0.6).css())
  shine.add_color_stop(0.2, color.css())
  shine.add_color_stop(0.28, color.mix(rgb(255.0, 255.0, 255.0), 0.45).css())
  shine.add_color_stop(0.38, color.css())
  shine.add_color_stop(1, (color * 0.42).css())
  pen.begin_path()
  pen.ellipse(bottom.x, bottom.y, wide, wide * squash, 0, 0, tau / 2.0)
  pen.ellipse(top.x, top.y, narrow, narrow * squash, 0, tau / 2.0, tau)
  pen.fill_style = shine
  pen.fill()
}

// The cloth's checks are this wide, in centimeters.
const check = 8.0

// The table has no edge, so it fills the view. Its checks fade away, farther out than any bread can
// reach.
const cloth_reach = 200.0

// It's a sheer, checked cloth, which lets the bread that's under it show through.
pub fn paint_table(brush: Brush) {
  pen = brush.pen
  pen.fill_style = "rgb(150 200 215 / 0.1)"
  pen.fill_rect(0, 0, brush.camera.size.x, brush.camera.size.y)
  middle = brush.camera.spot(point(0.0, props.table_height, 0.0))
  x = brush.camera.spot(point(1.0, props.table_height, 0.0)) - middle
  z = brush.camera.spot(point(0.0, props.table_height, 1.0)) - middle

  // From here on, the pen counts in centimeters on the table.
  pen.save()
  pen.transform(x.x, x.y, z.x, z.y, middle.x, middle.y)
  cloth = pen.create_radial_gradient(0, 0, 0, 0, 0, cloth_reach)
  for (share, color) in [
    (0.0, "rgb(150 200 215 / 0.16)"),
    (0.3, "rgb(150 200 215 / 0.1)"),
    (1.0, "rgb(150 200 215 / 0)"),
  ] {
    cloth.add_color_stop(share, color)
  }

  pen.fill_style = cloth
  for stripe in 0..geometry.whole(cloth_reach / check) {
    from = (2.0 * F64(stripe) + 0.5) * check - cloth_reach
    pen.fill_rect(from, -cloth_reach, check, 2.0 * cloth_reach)
    pen.fill_rect(-cloth_reach, from, 2.0 * cloth_reach, check)
  }

  pen.restore()
}
