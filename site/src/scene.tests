import test_tabs { BrowserTab, TestColor, css, wait }
import ./challenge { Challenge }
import ./drawing
import ./geometry { Point }
import ./helpers { bench_of, hook }
import ./looking { Bread, Sight, canvas, sight_of, stage_camera }
import ./playing { listed, offer, open_draft, open_offer }
import ./side { Side }

with test_tabs

// The first two of the hook's five ways.
const first_way = "free_40.60.6_70.-60.6_85.-30.6_115.-30.6_130.60.6"
const second_way = "free_40.60.6_70.-60.6_80.-60.6_100.-60.6_140.60.6"

// What's drawn in the middle of each piece.
fn pieces(sight: Sight) -> List<Bread> {
  List.filled_by(sight.shape.poses.size, piece => {
    along = F64(sight.shape.loaf.piece_start(piece) + sight.shape.loaf.piece_end(piece)) / 2.0
    sight.bread_at(sight.shape.center(piece, along + 0.7))
  })
}

// It's where the hook's own tail is, and no way is.
fn hooks_tail() -> Point {
  Shape(bench_of(hook).loaf, geometry.Pose.identity()).center(2, 107.0)
}

test "each way is drawn see-through in place of the tail, until it's canceled or made" {
  set_time_limit(120s)
  tab = open_offer(hook)
  offered: List<Bread> = [:solid, :solid, :sheer, :sheer, :sheer, :sheer]
  first = sight_of(tab, first_way)
  expect pieces(first) == offered and first.bread_at(hooks_tail()) == :absent
  tab.click("Next")
  expect pieces(sight_of(tab, second_way)) == offered
  if each(true, false) {
    tab.click("Cancel")
    expect pieces(sight_of(tab, hook)) == [:red, :solid, :red]
  } else {
    tab.click("Make these cuts")
    expect pieces(sight_of(tab, second_way)) == List.filled(6, Bread.solid)
  }
}

test "a way is all in view, even if the view was zoomed in" {
  tab = open_draft(hook)
  for key in ["i", "i", "i", "l"] { tab.press(key) }

  expect pieces(sight_of(tab, first_way)) == [:solid, :solid, :sheer, :sheer, :sheer, :sheer]
}

test "the chalk is hidden while a way is offered, and comes back" {
  tab = open_offer("frame_15.45.6")
  frame = sight_of(tab, "frame_15.45.6_35.-45.6_65.45.6_85.-45.6")

  // The chalk would be boldest here, and pure white.
  side = List.filled_by(10, i => frame.color_at(frame.shape.center(1, 24.0 + F64(i) / 5.0)))
  expect side.all(seen => seen.a < 255) and tab.count(css(".chalk-mark")) == 0
  tab.click("Cancel")
  expect tab.count(css(".chalk-mark")) == 3 and tab.is_checked("Chalk guide")
}

test "the board marks the cuts of the way that's shown" {
  tab = open_offer(hook)
  for way in [first_way, second_way] {
    (board, loaf) = (tab.bounding_box(css(".board")), bench_of(way).loaf)
    places = tab.bounding_boxes(css(".board .offered"))
      .map(mark => drawing.place_at(loaf, (mark.x + mark.width / 2.0 - board.x) / board.width))
    expect places == loaf.cuts[2..].map(cut => Int(cut.at)) and tab.count(css(".cut-number")) == 2
    tab.click("Next")
  }

  tab.click("Cancel")
  expect tab.count(css(".board .offered")) == 0
}

test "the tail that a way hides can't be cut or twisted, and nor can the way" {
  set_time_limit(120s)
  tab = open_offer(hook)
  sight = sight_of(tab, first_way)
  before = (listed(tab), offer(tab))
  sight.point_at(each(hooks_tail(), sight.shape.center(3, 100.0)))
  tab.pointer_down()
  if each(true, false) { tab.point_at(css(canvas), 50.0, 300.0) }
  tab.pointer_up()
  expect (listed(tab), offer(tab)) == before
}

test "a drag on the stage ends an offer, and the bread stays under the hand as the stage grows" {
  tab = open_offer(hook)
  sight = sight_of(tab, first_way)
  sight.point_at(sight.shape.center(1, 55.0))
  tab.pointer_down()
  sight.point_at(sight.shape.center(1, 55.0) + geometry.y_axis * 30.0)
  wait(2s)
  expect offer(tab) == [] and tab.bounding_box(css(canvas)).height > sight.lens.size.y + 60.0
  expect [5.0, 15.0].all(along => sight.bread_at(sight.shape.center(0, along)) != :absent)
  expect sight.bread_at(sight.shape.center(0, 15.0) + sight.lens.up * -3.5) == :absent
}

test "on a phone, the stage and the offer are both in sight, wherever the page was scrolled" {
  set_time_limit(120s)
  tab = open_draft("frame_16.45.6_35.-45.5")
  (width, height) = each((390, 800), (360, 560))
  tab.resize(width, height)
  tab.scroll_by(css(".order"), 0.0, 2000.0)
  expect tab.bounding_box(css(".stage")).y < 0.0
  tab.press("l")
  wait(1s)
  for _ in 0..2 {
    (stage, strip) = (tab.bounding_box(css(".stage")), tab.bounding_box(css(".offer")))
    expect stage.y > -1.0 and not stage.overlaps(strip) and strip.y + strip.height < F64(height + 1)
    expect 0.0 < tab.bounding_boxes(css(".board .offered"))[0].x < F64(width)
    expect offer(tab).size == 6 and not tab.overflows_horizontally(css("html"))
    tab.click("Next")
  }
}

// The camera that frames the chalk, the prop, 20 cm of the tail and the ring at `joint`.
fn close_up(tab: BrowserTab, text: Str, joint: Size) -> Sight {
  whole = sight_of(tab, text)
  (challenge, shape) = (bench_of(text).challenge, whole.shape)
  last = shape.loaf.cuts.size
  points = paint.extent(Shape(challenge.bakers_loaf(), challenge.start()), challenge.prop)
    + shape.joints()
    + [shape.center(last, F64(shape.loaf.cuts[last - 1].at + 20))]
  dots = layout.halo(shape, whole.lens.size, joint)
  Sight { ..whole, lens: stage_camera(tab, points, best_side(challenge), dots) }
}

fn has_on_stage(sight: Sight, at: Point, spare: F64) -> Bool {
  spot = sight.lens.spot(at)
  spare <= spot.x <= sight.lens.size.x - spare and spare <= spot.y <= sight.lens.size.y - spare
}

fn shows_ring(sight: Sight, joint: Size) -> Bool {
  layout.ring(sight.shape, sight.lens, joint)
    .all(at => has_on_stage(sight, at, 9.0) and sight.color_at(at).a == 255)
}

fn is_chalk(seen: TestColor) -> Bool { seen.a > 150 and seen.b > 200 }

test "the chalk knot fills a third of the stage, and the whole loaf does once it's rubbed out" {
  set_time_limit(120s)
  tab = open_draft("knot_9.-45.6")
  tab.resize(each(390, 1280), 800)
  tab.click("Cut 1")
  near = close_up(tab, "knot_9.-45.6", 0)
  corners = Shape(Challenge.knot.bakers_loaf(), Challenge.knot.start()).joints()[1..]
  rows = corners.filter(at => is_chalk(near.color_at(at))).map(at => near.lens.spot(at).y)
  expect rows.size >= 8
    and ((rows.max() else 0.0) - (rows.min() else 0.0)) * 3.0 >= near.lens.size.y
  expect shows_ring(near, 0) and near.bread_at(near.shape.center(1, 29.0)) == :solid
  expect not has_on_stage(near, near.shape.tip(), 0.0)
  tab.click("Chalk guide")
  whole = sight_of(tab, "knot_9.-45.6")
  expect whole.bread_at(whole.shape.center(1, 176.0)) == :solid
}

test "a close-up takes in a cut that's far from the chalk, its ring and 20 cm more" {
  set_time_limit(120s)
  text = each("knot_120.45.6", "spiral_14.-45.7_90.-60.5")
  tab = open_draft(text)
  tab.resize(each(390, 1280), 800)
  tab.press("[")
  last = bench_of(text).loaf.cuts.size
  near = close_up(tab, text, last - 1)
  beyond = near.shape.center(last, F64(near.shape.loaf.cuts[last - 1].at + 20))
  expect shows_ring(near, last - 1) and has_on_stage(near, beyond, 9.0)
  expect near.color_at(beyond).a == 255 and near.color_at(near.shape.center(0, 5.0)).a == 255
}

// The chalk spiral ends in front of the bottle, and crosses its own seventh side, which is behind
// it.
test "where the chalk crosses itself, the nearer line is solid and the farther one is broken" {
  tab = open_draft("spiral_14.-45.7")
  tab.press("]")
  near = close_up(tab, "spiral_14.-45.7", 0)
  corners = Shape(Challenge.spiral.bakers_loaf(), Challenge.spiral.start()).center_line()
  seen = corners.map(at => {
    spot = near.lens.spot(at)
    geometry.point(spot.x, spot.y, near.lens.nearness(at))
  })

  (front, back) = (Side.of(seen, 8), Side.of(seen, 6))
  (on_front, on_back) = front.crossing(back) else panic("they cross")
  expect front.height(on_front) > back.height(on_back)
  for pixels in [-20, -18, -16, -14, -12, 12, 14, 16, 18, 20] {
    for (side, share, is_drawn) in [(front, on_front, true), (back, on_back, false)] {
      at = side.from + side.span * (share + F64(pixels) / side.span.xy().length())
      expect is_chalk(tab.color_at(css(canvas), at.x, at.y)) == is_drawn
    }
  }
}
