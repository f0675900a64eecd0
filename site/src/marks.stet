// What's drawn over the bread while it's being worked on.
import browser
import ./brush { Brush }
import ./shape { Shape }

pub const badge_radius = 10.0

const butter = "#ffd766"

// Numbers the cuts as the cutting board does.
pub fn badges(brush: Brush, shape: Shape, selected: Size?) {
  pen = brush.pen
  pen.font = "700 12px system-ui, sans-serif"
  pen.text_align = :center
  pen.text_baseline = :middle
  for i, joint in shape.joints() {
    spot = brush.camera.spot(joint)
    brush.dot(spot, badge_radius, if selected == i { butter } else { "rgb(40 22 12 / 0.72)" })
    pen.fill_style = if selected == i { "#3a2213" } else { "#f5e6cb" }
    pen.fill_text("{i + 1}", spot.x, spot.y + 0.5)
  }
}
