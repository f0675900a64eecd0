import test_tabs { BrowserTab, TestColor, css, open_tab }
import ./geometry { Point, point }
import ./helpers { bench_of }
import ./looking { Bread, is_bare_table, is_ribbon }

with test_tabs

// The picture on a piece's recipe.
data Card { tab: BrowserTab, shape: Shape, lens: Camera }

fn open_card(code: Str) -> Card {
  bench = bench_of(code)
  shape = Shape(bench.loaf, bench.challenge.start())
  (side, size) = (best_side(bench.challenge), vectors.vec2(440.0, 400.0))
  lens = Camera(side, camera.fit(paint.extent(shape, bench.challenge.prop), side, size), size)
  Card { tab: open_tab("/?piece={code}"), shape, lens }
}

// The canvas is shrunk to fit the card.
fn Card.color_at(self, at: Point) -> TestColor {
  picture = css(".recipe canvas")
  spot = @lens.spot(at) * (@tab.bounding_box(picture).width / @lens.size.x)
  @tab.color_at(picture, spot.x, spot.y)
}

// The ribbon's blue stripe is just before the heel.
fn Card.has_ribbon(self) -> Bool { is_ribbon(@color_at(@shape.center(0, -1.4))) }

test "a frame's picture has the ribbon around its ends" {
  expect open_card("frame_15.45.6_35.-45.6_65.45.6_85.-45.6").has_ribbon()
}

test "a spiral's picture has the bottle and the table, and no ribbon" {
  card = open_card("spiral_15.-45.7_29.45.6_44.-45.7_58.45.6_73.-45.7_87.45.6_102.-45.7_116.45.6")
  glass = card.color_at(point(0.0, 26.0, 0.0))
  expect glass.a == 255 and glass.g > glass.r and glass.g > glass.b
  expect is_bare_table(card.color_at(card.lens.right * 20.0))
  expect not card.has_ribbon() and Bread.of(card.color_at(card.shape.center(0, 1.4))) == :solid
}
