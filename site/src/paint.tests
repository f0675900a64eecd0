import test_tabs { BrowserTab, TestColor, css, wait }
import ./code
import ./playing { listed, open_draft, stage_camera }
import ./portrait { best_side }

with test_tabs

const canvas = ".stage canvas"

// A loaf on the stage, with the chalk rubbed out.
data Staged { tab: BrowserTab, shape: Shape, lens: Camera }

fn staged(text: Str) -> Staged {
  bench = code.read(text) else panic("the cuts fit")
  shape = Shape(bench.loaf, bench.challenge.start())
  tab = open_draft(text)
  if tab.is_visible("Chalk guide") { tab.click("Chalk guide") }
  wait(2s)
  lens = stage_camera(tab, extent(shape, bench.challenge.prop), best_side(bench.challenge))
  Staged { tab, shape, lens }
}

fn Staged.color_at(self, at: Point) -> TestColor {
  spot = @lens.spot(at)
  @tab.color_at(css(canvas), spot.x, spot.y)
}

// The canvas is sheer there, so this goes by the paint itself and not by how thick it is.
fn is_shadow(seen: TestColor) -> Bool { 0 < seen.a < 255 and seen.g < 170 }

// The bottle's radius is 3.8 cm.
fn Staged.is_bottle_on_its_shadow(self) -> Bool {
  [-4.5, 4.5].any(side => is_shadow(@color_at(@lens.right * side)))
}

test "the bottle stands on its shadow, though bread hangs 15 cm below it" {
  expect staged("spiral_14.45.7").is_bottle_on_its_shadow()
}
