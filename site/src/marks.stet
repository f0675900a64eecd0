// What's drawn over the bread while it's being worked on.
import browser
import ./aim
import ./brush { Brush }
import ./chalk_line { ChalkLine }
import ./geometry { Point }
import ./shape { Shape }

const badge_radius = 10.0
const butter = "#ffd766"

// Numbers the cuts as the cutting board does.
pub fn badges(brush: Brush, joints: [Point], selected: Size?) {
  pen = brush.pen
  pen.font = "700 12px system-ui, sans-serif"
  pen.text_align = :center
  pen.text_baseline = :middle
  for i, joint in joints {
    spot = brush.camera.spot(joint)
    brush.dot(spot, badge_radius, if selected == i { butter } else { "rgb(40 22 12 / 0.72)" })
    pen.fill_style = if selected == i { "#3a2213" } else { "#f5e6cb" }
    pen.fill_text("{i + 1}", spot.x, spot.y + 0.5)
  }
}

// The twelve ways that the piece after a joint can head.
pub fn ring(brush: Brush, shape: Shape, joint: Size) {
  notches = aim.ring(shape, brush.camera, joint)
  twist = shape.loaf.cuts[joint].twist
  brush.line(notches + [notches[0]], "rgb(255 215 102 / 0.55)", 1.5)
  brush.line([shape.joints()[joint], notches[twist]], butter, 2.0)
  for notch, at in notches {
    // Nearer notches are larger, which tells the ring's front from its back.
    nearness =
      brush.pixels(brush.camera.nearness(at) - brush.camera.nearness(shape.joints()[joint]))
    radius = if notch == twist { 7.0 } else { 4.0 + nearness / 60.0 }
    brush.dot(brush.camera.spot(at), radius + 1.5, "rgb(40 22 12 / 0.72)")
    brush.dot(brush.camera.spot(at), radius, butter)
  }
}

// The part of the baker's shape that's still to be made, after the first `done` cuts. The side that
// the next cut should send the loaf along is drawn boldest. Where the line crosses itself, the
// nearer strand is solid and the farther one breaks off.
pub fn chalk(brush: Brush, bakers: Shape, done: Size) {
  corners = bakers.center_line()
  if done + 2 >= corners.size { return }
  line = ChalkLine(corners[done + 1..], brush.camera)
  brush.pen.set_line_dash([1.0, 7.0])
  for stretch in line.unbroken(1, line.corners.size - 1) {
    brush.line(stretch, "rgb(233 241 236 / 0.6)", 2.5)
  }

  brush.pen.set_line_dash([9.0, 8.0])
  for stretch in line.unbroken(0, 1) { brush.line(stretch, "white", 3.5) }

  brush.pen.set_line_dash(List<F64>())
  for bridge in line.bridges() { brush.line(bridge, "rgb(233 241 236)", 3.0) }

  for i, corner in line.corners[..line.corners.size - 1] {
    if not line.hides(i) {
      brush.dot(brush.camera.spot(corner), 3.5, "rgb(233 241 236 / 0.8)")
    }
  }
}
