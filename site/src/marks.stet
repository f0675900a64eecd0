// What's drawn over the bread while it's being worked on.
import browser
import ./brush { Brush }
import ./chalk_line { ChalkLine }
import ./layout { OnStage }
import ./shape { Shape }

const butter = "#ffd766"

// Numbers the cuts as the cutting board does.
pub fn numbers(brush: Brush, stage: OnStage) {
  pen = brush.pen
  pen.font = "700 12px system-ui, sans-serif"
  pen.text_align = :center
  pen.text_baseline = :middle
  for i, dot in stage.numbers() {
    is_selected = stage.selected == i
    brush.dot(dot.spot, dot.radius, if is_selected { butter } else { "rgb(40 22 12 / 0.72)" })
    pen.fill_style = if is_selected { "#3a2213" } else { "#f5e6cb" }
    pen.fill_text("{i + 1}", dot.spot.x, dot.spot.y + 0.5)
  }
}

// The twelve ways that the piece after a joint can head.
pub fn ring(brush: Brush, stage: OnStage, joint: Size) {
  shape = stage.made.shape
  notches = layout.ring(shape, brush.camera, joint)
  twist = shape.loaf.cuts[joint].twist
  brush.line(notches + [notches[0]], "rgb(255 215 102 / 0.55)", 1.5)
  brush.line([shape.joints()[joint], notches[twist]], butter, 2.0)
  for dot in stage.notches(joint) {
    brush.dot(dot.spot, dot.radius, "rgb(40 22 12 / 0.72)")
    brush.dot(dot.spot, dot.radius - 1.5, butter)
  }
}

// The part of the baker's shape that's still to be made, after the first `done` cuts. The side that
// the next cut should send the loaf along is drawn boldest. Where the line crosses itself, the
// nearer strand is solid and the farther one breaks off.
pub fn chalk(brush: Brush, bakers: Shape, done: Size) {
  corners = bakers.center_line()
  if done + 2 >= corners.size { return }
  line = ChalkLine(corners[done + 1..], brush.camera)
  brush.pen.set_line_dash([1.0, 7.0])
  for stretch in line.unbroken(1, line.corners.size - 1) {
    brush.line(stretch, "rgb(233 241 236 / 0.6)", 2.5)
  }

  brush.pen.set_line_dash([9.0, 8.0])
  for stretch in line.unbroken(0, 1) { brush.line(stretch, "white", 3.5) }

  brush.pen.set_line_dash(List<F64>())
  for bridge in line.bridges() { brush.line(bridge, "rgb(233 241 236)", 3.0) }

  for i, corner in line.corners[..line.corners.size - 1] {
    if not line.hides(i) {
      brush.dot(brush.camera.spot(corner), 3.5, "rgb(233 241 236 / 0.8)")
    }
  }
}
