// Paints a sculpture, from its shadow up.
import browser
import ./body
import ./brush { Brush }
import ./camera { Camera }
import ./collisions
import ./color { Color, rgb }
import ./geometry { Point, Pose, point }
import ./paint_props
import ./props { Prop }
import ./sculpture { Sculpture }
import ./shape { Shape }

// The points that a camera has to show.
pub fn extent(shape: Shape, prop: Prop?) -> List<Point> { shape.center_line() + skeleton(prop) }

// The same, without the part of the tail that's more than `reach` centimeters past the last cut.
pub fn extent_near_cuts(shape: Shape, prop: Prop?, reach: Int) -> List<Point> {
  tail = shape.loaf.cuts.size
  end = min(shape.loaf.piece_start(tail) + reach, shape.loaf.length)
  [shape.heel()] + shape.joints() + [shape.center(tail, F64(end))] + skeleton(prop)
}

// A prop as a line that's as thick as bread, so that it can be treated in the same way.
fn skeleton(prop: Prop?) -> List<Point> {
  match prop {
    some(:picture) => props.picture_face(0.0)
    some(:bottle) => [point(0.0, body.radius, 0.0), point(0.1, props.bottle_height, 0.0)]
    none => []
  }
}

pub fn sculpture(brush: Brush, made: Sculpture) {
  brushes = made.shape.poses.map(pose => Brush { ..brush, camera: brush.camera.relative_to(pose) })
  dabs = dabs_of(made, brush.camera, brushes)
  if props.has_table(made.prop) {
    paint_layer(:under_table, brushes, made, dabs)
    paint_props.paint_table(brush)
    paint_shadow_on_table(brush, made)
  } else {
    paint_shadow(brush, made)
  }

  paint_layer(:behind_prop, brushes, made, dabs)
  if made.prop is some(prop) { paint_props.paint(brush, prop) }
  paint_layer(:before_prop, brushes, made, dabs)
}

// The viewer is above the table, and sees through it to any bread that's under it.
type Layer = under_table | behind_prop | before_prop

// A patch that faces the viewer, or the `part` of one that's on one side of the table.
data Dab { piece: Size, patch: Size, nearness: F64, layer: Layer, part: List<Point>? = none }

// They're in order from the back to the front.
fn dabs_of(made: Sculpture, camera: Camera, brushes: [Brush]) -> List<Dab> {
  var dabs = List<Dab>()
  for piece, pose in made.shape.poses {
    local = brushes[piece].camera
    is_sunk = props.has_table(made.prop) and not collisions.is_above_table(made.shape, piece)
    for i, patch in made.patches(piece) {
      if patch.normal.dot(local.back) <= 0.0 { continue }
      at = pose.transform_point(patch.anchor)
      is_over_prop = made.prop is some(prop) and paint_props.is_in_front(at, prop, camera)
      layer: Layer = if is_over_prop { :before_prop } else { :behind_prop }
      dab = Dab { piece, patch: i, nearness: camera.nearness(at) + patch.lift, layer }
      if is_sunk { dabs.append(dab.parted_by_table(patch.corners, pose)) } else { dabs.push(dab) }
    }
  }

  dabs.sort_with((a, b) => a.nearness < b.nearness)
  dabs
}

fn Dab.parted_by_table(self, corners: [Point], pose: Pose) -> List<Dab> {
  heights = corners.map(corner => pose.transform_point(corner).y - props.table_height)
  if heights.all(height => height >= 0.0) { return [self] }
  under = Dab { ..self, layer: :under_table }
  if heights.all(height => height <= 0.0) { return [under] }
  [
    Dab { ..under, part: geometry.clipped(corners, heights.map(height => -height)) },
    Dab { ..self, part: geometry.clipped(corners, heights) },
  ]
}

fn paint_layer(layer: Layer, brushes: [Brush], made: Sculpture, dabs: [Dab]) {
  is_bruised = List.filled_by(
    brushes.size,
    piece => made.collisions.any(collision => collision.involves(piece)),
  )
  for dab in dabs {
    if dab.layer == layer {
      paint_dab(brushes[dab.piece], made, dab, is_bruised[dab.piece])
    }
  }
}

const bruise = rgb(235.0, 50.0, 60.0)
const shade = rgb(88.0, 38.0, 10.0)
const gloom = rgb(56.0, 28.0, 8.0)
const glint = rgb(255.0, 240.0, 205.0)

fn paint_dab(brush: Brush, made: Sculpture, dab: Dab, is_bruised: Bool) {
  patch = made.patch(dab.piece, dab.patch)
  color = if is_bruised { patch.color.mix(bruise, 0.6) } else { patch.color }
  seen =
    lit(color, patch.normal, brush.camera).mix(gloom, dimming(brush.camera.nearness(patch.anchor)))
  if made.sheer_from is some(first) and dab.piece >= first {
    // Tiles overlap, which would show as a grid.
    brush.polygon(dab.part else patch.corners, seen.mix(glint, 0.3).sheer_css(0.5))
  } else {
    brush.tile(dab.part else patch.corners, seen.css())
  }
}

// Without perspective, it's the dimness of far bread that shows which strand of a knot is behind.
fn dimming(nearness: F64) -> F64 { 0.32 / (1.0 + ((nearness + 3.0) / 2.0).exp()) }

// The lamp is over the viewer's left shoulder. Edges darken, which parts bread from the bread
// behind.
fn lit(color: Color, normal: Point, camera: Camera) -> Color {
  facing = normal.dot(camera.back)
  lamp = -0.35 * normal.dot(camera.right) + 0.62 * normal.dot(camera.up) + 0.7 * facing
  darkness = (0.27 * (1.0 - lamp) + 0.5 * (1.0 - facing).powi(3)).clamp(0.0, 1.0)
  color.mix(shade, darkness).mix(glint, 0.22 * max(lamp, 0.0).powi(10))
}

// Shadows fall straight down. Where there's no table, they lie just under the lowest thing.
fn paint_shadow(brush: Brush, made: Sculpture) {
  lowest = extent(made.shape, made.prop).map(at => at.y).min() else 0.0
  for line in [made.shape.center_line(), skeleton(made.prop)] {
    smudge(brush, line.map(at => point(at.x, lowest - body.radius, at.z)))
  }
}

fn paint_shadow_on_table(brush: Brush, made: Sculpture) {
  for line in stretches_over_table(made.shape.center_line()) + [props.bottle_outline[0].circle()] {
    smudge(brush, line.map(at => point(at.x, props.table_height, at.z)))
  }
}

// Bread that's under the table casts no shadow on it.
fn stretches_over_table(line: [Point]) -> List<List<Point>> {
  var stretches = List<List<Point>>(), stretch = List<Point>()
  for i, at in line {
    is_over = at.y >= props.table_height
    if i > 0 and is_over != (line[i - 1].y >= props.table_height) {
      stretch.push(at.mix(line[i - 1], (at.y - props.table_height) / (at.y - line[i - 1].y)))
      if not is_over { stretches.push(replace(edit stretch, [])) }
    }

    if is_over { stretch.push(at) }
  }

  stretches + [stretch]
}

// A round pen is squashed to lie flat on the table.
fn smudge(brush: Brush, line: [Point]) {
  pen = brush.pen
  for spread in 1..=8 {
    brush.trace(line)
    pen.save()
    pen.scale(1, max(brush.camera.back.y, 0.05))
    pen.stroke_style = "rgb(0 10 14 / 0.06)"
    pen.line_width = brush.pixels(1.0 + 1.2 * F64(spread))
    pen.stroke()
    pen.restore()
  }
}
