// How the page tests look at the stage.
import test_tabs { BrowserTab, TestColor, css, wait }
import vectors
import ./camera { Camera, Halo, Viewpoint, best_side }
import ./geometry { Point }
import ./helpers { bench_of }
import ./paint
import ./shape { Shape }

pub const canvas = ".stage canvas"

// The stage's camera, once it has come to rest with `points` in view.
pub fn stage_camera(
  tab: BrowserTab,
  points: [Point],
  viewpoint: Viewpoint,
  halo: Halo? = none,
) -> Camera {
  box = tab.bounding_box(css(canvas))
  framing = camera.fit(points, viewpoint, vectors.vec2(box.width, box.height - 56.0), halo)
  Camera(viewpoint, framing, vectors.vec2(box.width, box.height))
}

// A loaf on the stage, and the camera that it's seen through.
pub data Sight { tab: BrowserTab, shape: Shape, lens: Camera }

// Waits for the camera to come to rest with all of this loaf in view.
pub fn sight_of(tab: BrowserTab, code: Str) -> Sight {
  wait(3s)
  bench = bench_of(code)
  shape = Shape(bench.loaf, bench.challenge.start())
  points = paint.extent(shape, bench.challenge.prop)
  Sight { tab, shape, lens: stage_camera(tab, points, best_side(bench.challenge)) }
}

pub fn Sight.color_at(self, at: Point) -> TestColor {
  spot = @lens.spot(at)
  @tab.color_at(css(canvas), spot.x, spot.y)
}

pub fn Sight.bread_at(self, at: Point) -> Bread { Bread.of(@color_at(at)) }

pub fn Sight.point_at(self, at: Point) {
  spot = @lens.spot(at)
  @tab.point_at(css(canvas), spot.x, spot.y)
}

// What a pixel shows of the bread. Bread that collides is red, though dull at its edges and through
// the table's cloth.
pub type Bread = solid | red | dull_red | sheer | absent | other_color

pub fn Bread.of(seen: TestColor) -> Bread {
  TestColor { r, g, b, a } = seen
  if a < 100 or r <= b { return :absent }
  if a < 255 { return :sheer }
  if 2 * r > 3 * g and 2 * b > g {
    return if r > 150 and r > 2 * g and g < 110 { :red } else { :dull_red }
  }

  if r > 100 and 2 * g >= r > g > b { :solid } else { :other_color }
}

pub fn is_bare_table(seen: TestColor) -> Bool { 0 < seen.a < 255 and seen.g > 190 }

// Only the ribbon's blue stripe counts.
pub fn is_ribbon(seen: TestColor) -> Bool { seen.a == 255 and seen.b > 2 * seen.r }
