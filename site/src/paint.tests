import random
import test_tabs { TestColor, css }
import ./challenge { Challenge }
import ./loaf { Slant }
import ./looking { Sight, canvas, is_bare_table, sight_of }
import ./playing { listed, open_draft }

with test_tabs

fn sight_without_chalk(code: Str) -> Sight {
  tab = open_draft(code)
  if tab.is_visible("Chalk guide") { tab.click("Chalk guide") }
  sight_of(tab, code)
}

// The canvas is sheer there, so this goes by the paint itself and not by how thick it is.
fn is_shadow(seen: TestColor) -> Bool { 0 < seen.a < 255 and seen.g < 170 }

// The bottle's radius is 3.8 cm.
test "the bottle stands on its shadow, though bread hangs 15 cm below it" {
  stage = sight_without_chalk("spiral_14.45.7")
  expect [-4.5, 4.5].any(side => is_shadow(stage.color_at(stage.lens.right * side)))
}

// The places on the table that are under the bottle's rim, or under bread that's over the table.
fn shaded_places(shape: Shape) -> List<Point> {
  var places = props.Girth { height: 0.0, radius: 4.2 }.circle()
  for piece in 0..shape.poses.size {
    for along in shape.loaf.piece_start(piece)..shape.loaf.piece_end(piece) by 8 {
      at = shape.center(piece, F64(along))
      if at.y > 0.0 { places.push(point(at.x, 0.0, at.z)) }
    }
  }

  places
}

test "every shadow lies at the height of the bottle's base, wherever the bread goes" {
  set_time_limit(120s)
  var rng = random.new(each(1..=6))
  cuts = [14, 50].map(at => "_{at}.{Slant.all[rng.below(8)].degrees}.{1 + rng.below(11)}")
  stage = sight_without_chalk("spiral{cuts.join("")}")
  in_view = shaded_places(stage.shape).filter(at => {
    spot = stage.lens.spot(at)
    0.0 < spot.x < stage.lens.size.x - 1.0 and 0.0 < spot.y < stage.lens.size.y - 1.0
  })

  // Bread or glass hides some of them.
  seen = in_view.map(at => stage.color_at(at)).filter(color => color.a < 255)
  expect seen.size >= 5 and seen.all(is_shadow)
}

test "the table is drawn far and near in the spiral, and in no other challenge" {
  set_time_limit(120s)
  challenge = each(Challenge.frame, :spiral, :knot, :free)
  stage = sight_without_chalk(challenge.name)
  for (x, y) in [(20.0, 250.0), (440.0, 520.0), (860.0, 520.0)] {
    expect is_bare_table(stage.tab.color_at(css(canvas), x, y)) == (challenge == :spiral)
  }
}

// Its second piece goes under the table about 50 cm from the heel.
test "bread that's under the table shows through it, casts no shadow on it, and can be dragged" {
  stage = sight_without_chalk("spiral_14.45.7")
  sunken = stage.shape.center(1, 120.0)
  expect stage.bread_at(sunken) == :dull_red
    and stage.bread_at(stage.shape.center(0, 5.0)) == :solid
  expect is_bare_table(stage.color_at(point(sunken.x, 0.0, sunken.z)))

  stage.point_at(sunken)
  stage.tab.pointer_down()
  stage.point_at(Challenge.spiral.start().transform_point(point(60.0, 0.0, 0.0)))
  stage.tab.pointer_up()
  expect listed(stage.tab) == ["1, 14 cm, 14 cm, 45° right, 0 notches", "2, 116 cm, the tip"]
}

test "only the piece that's in the table is red" {
  stage = sight_without_chalk(
    "spiral_10.-60.3_11.-60.9_14.-45.7_28.45.6_42.-45.7_56.45.6_70.-45.7_84.45.6_98.-45.7_112.45.6"
  )

  // The slice stands on its edge, and sticks out under the first side.
  expect stage.bread_at(stage.shape.center(1, 10.5) - point(0.0, 4.0, 0.0)) == :dull_red
  for (piece, along) in [(0, 5.0), (3, 21.0), (6, 63.0), (10, 121.0)] {
    expect stage.bread_at(stage.shape.center(piece, along)) == :solid
  }
}
