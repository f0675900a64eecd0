// Paints a sculpture, from its shadow up.
import browser
import ./body
import ./brush { Brush }
import ./camera { Camera }
import ./collisions { Collision }
import ./color { Color, rgb }
import ./crust { Patch }
import ./geometry { Point, point }
import ./paint_props
import ./props { Prop }
import ./shape { Shape }

pub data Sculpture {
  shape: Shape,
  patches: [List<Patch>],
  prop: Prop?,
  collisions: List<Collision> = [],
}

// The points that a camera has to show.
pub fn extent(shape: Shape, prop: Prop?) -> List<Point> { shape.center_line() + skeleton(prop) }

// A prop as a line that's as thick as bread, to be framed and to cast a shadow in the same way.
fn skeleton(prop: Prop?) -> List<Point> {
  match prop {
    some(:picture) => props.picture_face(0.0)
    some(:bottle) => [point(0.0, body.radius, 0.0), point(0.1, props.bottle_height, 0.0)]
    none => []
  }
}

pub fn sculpture(brush: Brush, made: Sculpture) {
  paint_shadow(brush, made)
  brushes = made.shape.poses.map(pose => Brush { ..brush, camera: brush.camera.relative_to(pose) })
  dabs = dabs_of(made, brush.camera, brushes)
  for dab in dabs {
    if not dab.is_over_prop { paint_dab(brushes[dab.piece], made, dab) }
  }

  if made.prop is some(prop) { paint_props.paint(brush, prop) }
  for dab in dabs {
    if dab.is_over_prop { paint_dab(brushes[dab.piece], made, dab) }
  }
}

// A patch that faces the viewer.
data Dab { piece: Size, patch: Size, nearness: F64, is_over_prop: Bool }

// They're in order from the back to the front.
fn dabs_of(made: Sculpture, camera: Camera, brushes: [Brush]) -> List<Dab> {
  var dabs = List<Dab>()
  for piece, patches in made.patches {
    local = brushes[piece].camera
    for i, patch in patches {
      if patch.normal.dot(local.back) <= 0.0 { continue }
      at = made.shape.poses[piece].transform_point(patch.anchor)
      is_over_prop = made.prop is some(prop) and paint_props.is_in_front(at, prop, camera)
      nearness = camera.nearness(at) + patch.lift
      dabs.push(Dab { piece, patch: i, nearness, is_over_prop })
    }
  }

  dabs.sort_with((a, b) => a.nearness < b.nearness)
  dabs
}

const bruise = rgb(235.0, 50.0, 60.0)
const shade = rgb(88.0, 38.0, 10.0)
const gloom = rgb(56.0, 28.0, 8.0)
const glint = rgb(255.0, 240.0, 205.0)

fn paint_dab(brush: Brush, made: Sculpture, dab: Dab) {
  patch = made.patches[dab.piece][dab.patch]
  is_bruised = made.collisions.any(collision => collision.involves(dab.piece))
  color = if is_bruised { patch.color.mix(bruise, 0.6) } else { patch.color }
  seen =
    lit(color, patch.normal, brush.camera).mix(gloom, dimming(brush.camera.nearness(patch.anchor)))
  brush.tile(patch.corners, seen.css())
}

// Without perspective, it's the dimness of far bread that shows which strand of a knot is behind.
fn dimming(nearness: F64) -> F64 { 0.32 / (1.0 + ((nearness + 3.0) / 2.0).exp()) }

// The lamp is over the viewer's left shoulder. Edges darken, which parts bread from the bread
// behind.
fn lit(color: Color, normal: Point, camera: Camera) -> Color {
  facing = normal.dot(camera.back)
  lamp = -0.35 * normal.dot(camera.right) + 0.62 * normal.dot(camera.up) + 0.7 * facing
  darkness = (0.27 * (1.0 - lamp) + 0.5 * (1.0 - facing).powi(3)).clamp(0.0, 1.0)
  color.mix(shade, darkness).mix(glint, 0.22 * max(lamp, 0.0).powi(10))
}

// The shadow falls straight down, onto a table that's just under the lowest thing.
fn paint_shadow(brush: Brush, made: Sculpture) {
  lowest = extent(made.shape, made.prop).map(at => at.y).min() else 0.0
  for line in [made.shape.center_line(), skeleton(made.prop)] {
    smudge(brush, line.map(at => point(at.x, lowest - body.radius, at.z)))
  }
}

// A round pen is squashed to lie flat on the table.
fn smudge(brush: Brush, line: [Point]) {
  pen = brush.pen
  for spread in 1..=8 {
    brush.trace(line)
    pen.save()
    pen.scale(1, max(brush.camera.back.y, 0.05))
    pen.stroke_style = "rgb(0 10 14 / 0.06)"
    pen.line_width = brush.pixels(1.0 + 1.2 * F64(spread))
    pen.stroke()
    pen.restore()
  }
}
