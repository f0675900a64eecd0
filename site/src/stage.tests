import test_tabs { BrowserTab, TestColor, css, wait }
import ./looking { Bread, canvas, is_ribbon }
import ./playing { cut_on_board, make_frame, open_without_chalk }

with test_tabs

// What's this far across and down the canvas, as shares of its size.
fn bread_at(tab: BrowserTab, across: F64, down: F64) -> Bread {
  box = tab.bounding_box(css(canvas))
  Bread.of(tab.color_at(css(canvas), box.width * across, box.height * down))
}

fn has_bread(tab: BrowserTab, across: F64, down: F64) -> Bool {
  bread_at(tab, across, down) == :solid
}

fn is_empty(tab: BrowserTab, across: F64, down: F64) -> Bool {
  bread_at(tab, across, down) == :absent
}

test "a twist turns the loaf around a corner on the canvas" {
  tab = open_without_chalk()
  tab.click("Closed knot")
  wait(1s)
  expect has_bread(tab, 0.2, 0.5) and has_bread(tab, 0.8, 0.5) and is_empty(tab, 0.5, 0.3)
  cut_on_board(tab, 90, 180)
  tab.click("6 notches")
  wait(2s)

  // The first half runs along the top, and the second comes down the right.
  expect has_bread(tab, 0.5, 0.14) and has_bread(tab, 0.81, 0.5) and has_bread(tab, 0.81, 0.8)
  expect is_empty(tab, 0.2, 0.5) and is_empty(tab, 0.5, 0.5)
}

// A row of pixels that runs to the right from below the canvas's middle.
fn colors_across(tab: BrowserTab) -> List<TestColor> {
  wait(2s)
  box = tab.bounding_box(css(canvas))
  List.filled_by(30, i => tab.color_at(css(canvas), box.width / 2.0 + F64(i * 3), box.height * 0.6))
}

fn is_golden(seen: TestColor) -> Bool { seen.a == 255 and seen.r > 150 and 3 * seen.g > 2 * seen.r }

// Its middle piece runs down through the picture, and the piece before that is clear.
test "a piece that collides is painted red" {
  tab = open_without_chalk()
  cut_on_board(tab, 10)
  tab.click("6 notches")
  expect colors_across(tab).any(seen => Bread.of(seen) == :red)
  tab.click("Cut 1")
  for _ in 0..5 { tab.click("Move toward the tip") }
  mended = colors_across(tab)
  expect mended.any(is_golden) and mended.all(seen => Bread.of(seen) is :solid | :sheer | :absent)
}

// The frame is 30 cm by 20 cm, which makes about 14.4 pixels to a centimeter.
test "a closed frame is drawn around its picture, with a ribbon that goes when it's opened" {
  tab = open_without_chalk()
  make_frame(tab)
  tab.press("escape")
  wait(2s)
  expect has_bread(tab, 0.255, 0.5) and has_bread(tab, 0.745, 0.5) and has_bread(tab, 0.5, 0.74)
  sun = tab.color_at(css(canvas), 368.0, 285.0)
  expect (sun.r, sun.g, sun.b) == (232, 103, 74) and has_ribbon(tab)
  tab.click("Cut 4")
  tab.click("Move toward the heel")
  tab.press("escape")
  wait(2s)
  expect not has_ribbon(tab)
}

fn has_ribbon(tab: BrowserTab) -> Bool {
  List.filled_by(12, i => tab.color_at(css(canvas), 390.0 + F64(i * 8), 145.0)).any(is_ribbon)
}

test "the chalk line is drawn until it's rubbed out" {
  tab = open_without_chalk()
  tab.click("Chalk guide")
  wait(2s)
  expect has_chalk_at_first_corner(tab)
  tab.click("Chalk guide")
  wait(2s)
  expect not has_chalk_at_first_corner(tab)
}

// The frame's right side comes down 30 cm from its left one, at about 6.7 pixels to a centimeter.
fn has_chalk_at_first_corner(tab: BrowserTab) -> Bool {
  List
    .filled_by(6, i => tab.color_at(css(canvas), 255.0, 290.0 + F64(i * 4)))
    .any(seen => (seen.r, seen.g, seen.b) == (255, 255, 255))
}

test "the view can be turned to look along the loaf, and put back" {
  tab = open_without_chalk()
  tab.click("Closed knot")
  for _ in 0..3 { tab.click("Look from the left") }
  wait(2s)
  expect has_bread(tab, 0.5, 0.3) and is_empty(tab, 0.2, 0.5)
  tab.click("Reset the view")
  wait(2s)
  expect has_bread(tab, 0.2, 0.5) and is_empty(tab, 0.5, 0.3)
}

test "the view can be zoomed from the keyboard" {
  tab = open_without_chalk()
  tab.click("Closed knot")
  for (key, near_heel) in [("o", Bread.absent), ("i", Bread.solid)] {
    for _ in 0..3 { tab.press(key) }

    wait(2s)
    expect has_bread(tab, 0.5, 0.5) and bread_at(tab, 0.15, 0.5) == near_heel
  }
}

// Which of a grid of places have anything painted on them.
fn outline(tab: BrowserTab) -> List<Bool> {
  wait(2s)
  box = tab.bounding_box(css(canvas))
  List.filled_by(35, i => {
    (across, down) = (F64(i % 7 + 1) / 8.0, F64(i / 7 + 1) / 6.0)
    tab.color_at(css(canvas), box.width * across, box.height * down).a == 255
  })
}

// A key turns the view as far as a drag of 25 pixels. Eight tilts or zooms reach the limit.
test "each way that the pointer moves the view has a key that shows the same" {
  set_time_limit(120s)
  tab = open_without_chalk()
  tab.click("Free play")
  tab.click("Corkscrew")
  at_first = outline(tab)
  moves = [
    ("a", 200.0, 0.0, 0.0),
    ("d", -200.0, 0.0, 0.0),
    ("w", 0.0, 200.0, 0.0),
    ("s", 0.0, -200.0, 0.0),
    ("i", 0.0, 0.0, -500.0),
    ("o", 0.0, 0.0, 500.0),
  ]

  for (key, right, down, roll) in moves {
    if roll == 0.0 {
      from = if right < 0.0 { 860.0 } else { 20.0 }
      tab.point_at(css(canvas), from, 300.0)
      tab.pointer_down()
      tab.point_at(css(canvas), from + right, 300.0 + down)
      tab.pointer_up()
    } else {
      for _ in 0..8 { tab.scroll_by(css(canvas), 0.0, roll) }
    }

    by_pointer = outline(tab)
    tab.click("Reset the view")
    for _ in 0..8 { tab.press(key) }

    expect by_pointer != at_first and outline(tab) == by_pointer
    tab.click("Reset the view")
  }
}
