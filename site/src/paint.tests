import random
import test_tabs { BrowserTab, TestColor, css, wait }
import ./challenge { Challenge }
import ./code
import ./loaf { Slant }
import ./playing { listed, open_draft, stage_camera }
import ./portrait { best_side }

with test_tabs

const canvas = ".stage canvas"

// A loaf on the stage, with the chalk rubbed out.
data Staged { tab: BrowserTab, shape: Shape, lens: Camera }

fn staged(text: Str) -> Staged {
  bench = code.read(text) else panic("the cuts fit")
  shape = Shape(bench.loaf, bench.challenge.start())
  tab = open_draft(text)
  if tab.is_visible("Chalk guide") { tab.click("Chalk guide") }
  wait(2s)
  lens = stage_camera(tab, extent(shape, bench.challenge.prop), best_side(bench.challenge))
  Staged { tab, shape, lens }
}

fn Staged.color_at(self, at: Point) -> TestColor {
  spot = @lens.spot(at)
  @tab.color_at(css(canvas), spot.x, spot.y)
}

// The canvas is sheer there, so this goes by the paint itself and not by how thick it is.
fn is_shadow(seen: TestColor) -> Bool { 0 < seen.a < 255 and seen.g < 170 }

// The bottle's radius is 3.8 cm.
fn Staged.is_bottle_on_its_shadow(self) -> Bool {
  [-4.5, 4.5].any(side => is_shadow(@color_at(@lens.right * side)))
}

test "the bottle stands on its shadow, though bread hangs 15 cm below it" {
  expect staged("spiral_14.45.7").is_bottle_on_its_shadow()
}

// The places on the table that are under the bottle's rim, or under bread that's over the table.
fn shaded_places(shape: Shape) -> List<Point> {
  var places = props.Girth { height: 0.0, radius: 4.2 }.circle()
  for piece in 0..shape.poses.size {
    for along in shape.loaf.piece_start(piece)..shape.loaf.piece_end(piece) by 8 {
      at = shape.center(piece, F64(along))
      if at.y > 0.0 { places.push(point(at.x, 0.0, at.z)) }
    }
  }

  places
}

test "every shadow lies at the height of the bottle's base, wherever the bread goes" {
  set_time_limit(120s)
  var rng = random.new(each(1..=6))
  cuts = [14, 50].map(at => "_{at}.{Slant.all[rng.below(8)].degrees}.{1 + rng.below(11)}")
  stage = staged("spiral{cuts.join("")}")
  in_view = shaded_places(stage.shape).filter(at => {
    spot = stage.lens.spot(at)
    0.0 < spot.x < stage.lens.size.x - 1.0 and 0.0 < spot.y < stage.lens.size.y - 1.0
  })

  // Bread or glass hides some of them.
  seen = in_view.map(at => stage.color_at(at)).filter(color => color.a < 255)
  expect seen.size >= 5 and seen.all(is_shadow)
}

fn is_bare_table(seen: TestColor) -> Bool { 0 < seen.a < 255 and seen.g > 190 }

fn is_red(seen: TestColor) -> Bool {
  seen.a == 255 and 2 * seen.r > 3 * seen.g and 2 * seen.b > seen.g
}

test "the table is drawn far and near in the spiral, and in no other challenge" {
  set_time_limit(120s)
  challenge = each(Challenge.frame, :spiral, :knot, :free)
  stage = staged(challenge.name)
  for (x, y) in [(20.0, 250.0), (440.0, 520.0), (860.0, 520.0)] {
    expect is_bare_table(stage.tab.color_at(css(canvas), x, y)) == (challenge == :spiral)
  }
}

// Its second piece goes under the table about 50 cm from the heel.
test "bread that's under the table shows through it, casts no shadow on it, and can be dragged" {
  stage = staged("spiral_14.45.7")
  sunken = stage.shape.center(1, 120.0)
  expect is_red(stage.color_at(sunken)) and not is_red(stage.color_at(stage.shape.center(0, 5.0)))
  expect is_bare_table(stage.color_at(point(sunken.x, 0.0, sunken.z)))

  (from, to) = (
    stage.lens.spot(sunken),
    stage.lens.spot(Challenge.spiral.start().transform_point(point(60.0, 0.0, 0.0))),
  )
  stage.tab.point_at(css(canvas), from.x, from.y)
  stage.tab.pointer_down()
  stage.tab.point_at(css(canvas), to.x, to.y)
  stage.tab.pointer_up()
  expect listed(stage.tab) == ["1, 14 cm, 14 cm, 45° right, 0 notches", "2, 116 cm, the tip"]
}

test "only the piece that's in the table is red" {
  stage = staged(
    "spiral_10.-60.3_11.-60.9_14.-45.7_28.45.6_42.-45.7_56.45.6_70.-45.7_84.45.6_98.-45.7_112.45.6"
  )

  // The slice stands on its edge, and sticks out under the first side.
  expect is_red(stage.color_at(stage.shape.center(1, 10.5) - point(0.0, 4.0, 0.0)))
  for (piece, along) in [(0, 5.0), (3, 21.0), (6, 63.0), (10, 121.0)] {
    seen = stage.color_at(stage.shape.center(piece, along))
    expect seen.a == 255 and not is_red(seen)
  }
}
