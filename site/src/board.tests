import random
import test_tabs { BoundingBox, BrowserTab, css, wait }
import ./challenge { Challenge }
import ./helpers { bench_of, hook, tied_knot }
import ./playing {
  cut_on_board, numbers_y, open_draft, open_workshop, picked, point_at_board, ruler, saved, stroke,
  sum,
}

with test_tabs

test "the knife cuts where its label says, and the pieces add up" {
  tab = open_workshop()
  expect sum(tab) == "One whole loaf, 100 cm"
  point_at_board(tab, 35, 100)
  expect tab.texts(css(".knife-label")) == ["35 cm"]
  cut_on_board(tab, 35)
  cut_on_board(tab, 15)
  expect sum(tab) == "15 + 20 + 65 = 100 cm"
  expect tab.texts(css(".board .length")) == ["15", "20", "65"]
}

// At 9.52 units to a centimeter, 35 cm is at 357.2. The line runs 2.8 cm to each side of the
// middle.
test "a cut is drawn at its place, leaning the way that it says" {
  tab = open_workshop()
  cut_on_board(tab, 35)
  tab.click("30° left")
  ends = ["x1", "y1", "x2", "y2"].map(name => {
    (tab.attribute(css(".board .cut"), name)?.to_float() else 0.0).round()
  })

  expect ends == [342.0, 25.0, 373.0, 79.0]
}

test "a cut in the narrow end is refused, with a reason" {
  tab = open_workshop()
  cut_on_board(tab, 3)
  expect tab.is_visible("There's no room for a cut at 3 cm. It's too near an end or another cut.")
  expect sum(tab) == "One whole loaf, 100 cm" and tab.is_disabled("Undo")
}

test "a dragged cut stops at its neighbor, and the drag is one step to undo" {
  tab = open_workshop()
  cut_on_board(tab, 20)
  cut_on_board(tab, 50)
  point_at_board(tab, 21, 100)
  tab.pointer_down()
  point_at_board(tab, 31, 100)
  expect sum(tab) == "30 + 20 + 50 = 100 cm"
  point_at_board(tab, 80, 100)
  tab.pointer_up()
  expect sum(tab) == "44 + 6 + 50 = 100 cm"
  tab.click("Undo")
  expect sum(tab) == "20 + 30 + 50 = 100 cm"
  tab.click("Redo")
  expect sum(tab) == "44 + 6 + 50 = 100 cm"
}

test "a drag that the browser interrupts leaves the cut where it was" {
  tab = open_workshop()
  tab.click("Add a cut")
  places = ruler(tab, 100)
  tab.finger_down(css(".board"), places.x_of(50.0), numbers_y)
  tab.finger_move(css(".board"), places.x_of(80.0), numbers_y)
  expect sum(tab) == "80 + 20 = 100 cm"
  tab.cancel_touch()
  expect sum(tab) == "50 + 50 = 100 cm"
}

test "a fresh loaf can be undone" {
  tab = open_workshop()
  tab.click("Add a cut")
  tab.click("Add a cut")
  tab.click("Fresh loaf")
  expect sum(tab) == "One whole loaf, 100 cm"
  tab.click("Undo")
  expect sum(tab) == "25 + 25 + 50 = 100 cm"
}

test "a finger on one cut doesn't move the cut that's under another finger" {
  tab = open_workshop()
  cut_on_board(tab, 20)
  cut_on_board(tab, 70)
  places = ruler(tab, 100)
  tab.finger_down(css(".board"), places.x_of(20.0), numbers_y)
  tab.finger_down(css(".board"), places.x_of(70.0), numbers_y, finger: 2)
  tab.finger_move(css(".board"), places.x_of(30.0), numbers_y)
  expect sum(tab) == "20 + 50 + 30 = 100 cm"

  // The cut that was taken hold of last is still in hand when the other finger lifts.
  tab.finger_up()
  tab.finger_move(css(".board"), places.x_of(80.0), numbers_y, finger: 2)
  tab.finger_up(finger: 2)
  expect sum(tab) == "20 + 60 + 20 = 100 cm"
}

test "a click on a number that slips a little picks its cut, and moves nothing" {
  set_time_limit(120s)
  tab = open_draft(tied_knot)
  for (from, to) in [(81.0, 82.0), (79.0, 82.0), (79.0, 76.0), (70.0, 73.0), (88.0, 85.0)] {
    stroke(tab, [(from, 695.0), (to, 695.0)])
    expect picked(tab) == 1 and saved(tab) == tied_knot
    expect tab.is_visible("Magnifique !") and tab.is_disabled("Undo")
    tab.press("escape")
  }
}

test "a number that's dragged takes its cut along, even back to near where it began" {
  set_time_limit(120s)
  tab = open_draft(tied_knot)
  for (end, at) in [(93.0, 12), (84.0, 10)] {
    stroke(tab, [(79.0, 695.0), (93.0, 695.0), (end, 695.0)])
    expect saved(tab) == tied_knot.replace("knot_9.", "knot_{at}.")
    tab.click("Undo")
    expect saved(tab) == tied_knot and tab.is_disabled("Undo")
  }
}

// A click on the stage may stray by 4 pixels, and a tap by 10. These cuts have room to move.
test "a press on a number is a click until it strays, and then its cut goes as far as it does" {
  set_time_limit(240s)
  is_phone = each(false, true)
  tab = open_draft(tied_knot, is_phone)
  slack = if is_phone { 10.0 } else { 4.0 }
  pixels_per_cm = ruler(tab, 180).pixels_per_cm()
  numbers = tab.bounding_boxes(css(".cut-number span"))
  var rng = random.new(1), drags = 0
  for round in 0..if is_phone { 16 } else { 40 } {
    index = 1 + rng.below(4)
    x = numbers[index].x.round() + F64(5 + rng.below(13))
    y = numbers[index].y.round() + F64(5 + rng.below(13))
    reach = if round % 2 == 0 { slack } else { 20.0 }
    slips = List.filled_by(2, _ => {
      ((reach * (2.0 * rng.float() - 1.0)).round(), (4.0 * rng.float() - 2.0).round())
    })

    stroke(tab, [(x, y)] + slips.map(((right, down)) => (x + right, y + down)), by_finger: is_phone)
    is_drag = slips.any(((right, down)) => right.hypot(down) > slack)
    var cuts = bench_of(tied_knot).loaf.cuts
    moved = if is_drag { geometry.whole(slips[1].0 / pixels_per_cm) } else { 0 }
    cuts[index].at += moved
    expect picked(tab) == index + 1 and bench_of(saved(tab)).loaf.cuts == cuts
    if moved != 0 {
      drags += 1
      tab.press("control+z")
    }

    expect tab.is_disabled("Undo")
  }

  expect drags >= 5
}

// The knot is no longer finished, so a chalk mark appears where the finger came down.
test "a finger's short drag isn't a tap as well" {
  tab = open_draft(tied_knot, is_phone: true)
  stroke(tab, [(173.0, 639.0), (185.0, 639.0)], by_finger: true)
  expect saved(tab) == tied_knot.replace("_38.", "_41.")
}

// The window is too narrow for the board, which scrolls to the way's cuts once they're found.
test "a press that stays still is a click, though the board scrolls under it" {
  set_time_limit(120s)
  tab = open_draft(hook)
  tab.resize(500, 844)
  tab.click("Close the loop")
  number = tab.bounding_boxes(css(".cut-number span"))[0]
  tab.point_at(css("html"), number.x + 11.0, number.y + 11.0)
  tab.pointer_down()
  wait(1s)
  expect tab.bounding_boxes(css(".cut-number span"))[0].x < number.x - 100.0
  tab.point_at(css("html"), number.x + 12.0, number.y + 11.0)
  tab.pointer_up()
  expect picked(tab) == 1 and saved(tab) == hook
}

test "on a phone, a swipe along the bread scrolls the board, and only a number drags its cut" {
  set_time_limit(120s)
  tab = open_draft(tied_knot, is_phone: true)
  stroke(tab, [(216.0, 666.0), (116.0, 666.0)], by_finger: true)
  expect saved(tab) == tied_knot and tab.is_disabled("Undo") and picked(tab) is none
  expect tab.bounding_box(css(".board")).x < -50.0
  tab.reload()
  stroke(tab, [(228.0, 666.0)], by_finger: true)
  expect picked(tab) == 4 and saved(tab) == tied_knot
  tab.press("escape")
  stroke(tab, [(228.0, 639.0), (208.0, 639.0)], by_finger: true)
  expect saved(tab) == tied_knot.replace("_51.", "_46.")
}

// The browser takes the shortest of these for taps, though the stage wouldn't.
test "a swipe that begins anywhere but on a number changes nothing, and a long one scrolls" {
  set_time_limit(240s)
  own = "knot_20.60.6_40.15.0_43.15.6_60.-45.3_80.30.0"
  tab = open_draft(own, is_phone: true)
  tab.tap("Cut 4")
  home = tab.bounding_box(css(".board"))
  marks = tab.bounding_boxes(css(".chalk-mark span"))
  var rng = random.new(2), starts = [0, 3].map(i => (marks[i].x + 11.0, marks[i].y + 11.0))
  for _ in 0..16 {
    starts.push((F64(90 + rng.below(260)), home.y + F64(24 + rng.below(50))))
  }

  for i, (x, y) in starts {
    length = if i % 3 == 2 { 12.0 } else { 50.0 }
    stroke(tab, [(x, y), (x - length, y)], by_finger: true)
    expect saved(tab) == own and tab.is_disabled("Undo") and picked(tab) == 4
    expect length < 50.0 or tab.bounding_box(css(".board")).x < home.x - 25.0
    tab.scroll_by(css(".board-scroller"), -1000.0, 0.0)
    expect tab.bounding_box(css(".board")) == home
  }
}

test "a click on a number picks its own cut, though the next is only 3 cm on" {
  tab = open_draft("knot_40.15.0_43.15.6")
  stroke(tab, [(237.0, 695.0)])
  expect picked(tab) == 2
  tab.press("escape")
  stroke(tab, [(223.0, 695.0)])
  expect picked(tab) == 1
  tab.press("delete")
  expect saved(tab) == "knot_43.15.6"
}

fn is_in_circle(box: BoundingBox, x: F64, y: F64, radius: F64) -> Bool {
  (x - box.x - box.width / 2.0).hypot(y - box.y - box.height / 2.0) <= radius
}

// Numbers overlap each other here, and the chalk marks at 38 cm and 51 cm.
const crowded = "knot_40.15.0_43.15.6_44.15.0_46.15.3_49.15.0_62.60.0_64.60.0"

// The selected cut's number is on top, and then each is over those before it. A circle's radius is
// 11 pixels, and presses on its very edge aren't judged. A finger has some width, so the browser
// gives a number the taps that are just outside it too.
test "a press goes to the number or chalk mark that's drawn on top" {
  set_time_limit(240s)
  is_phone = each(false, true)
  tab = open_draft(crowded, is_phone)
  outer = if is_phone { 14.0 } else { 12.5 }
  var rng = random.new(3), presses = 0
  while presses < 50 {
    (numbers, selected) = (tab.bounding_boxes(css(".cut-number span")), picked(tab))
    near = numbers[rng.below(numbers.size)]
    (x, y) = (near.x.round() + F64(rng.below(38) - 8), near.y.round() + F64(rng.below(22)))
    circles = numbers + tab.bounding_boxes(css(".chalk-mark span"))
    if circles.any(box => is_in_circle(box, x, y, outer) and not is_in_circle(box, x, y, 9.5)) {
      continue
    }

    under =
      List.filled_by(circles.size, i => i + 1).filter(i => is_in_circle(circles[i - 1], x, y, 11.0))
    if under.is_empty() { continue }
    presses += 1
    stroke(tab, [(x, y)], by_finger: is_phone)
    match under.filter(i => i <= numbers.size).max_by(i => (i == selected, i)) {
      some(top) => expect picked(tab) == top and saved(tab) == crowded
      none => {
        at = Challenge.knot.recipe()[under[0] - numbers.size - 1].at
        expect bench_of(saved(tab)).loaf.cuts.any(cut => cut.at == at)
        tab.press("control+z")
      }
    }
  }
}

// A line is 5.6 cm from end to end, across the loaf, and a steep one reaches far along it.
test "a press anywhere on a cut's line picks that cut" {
  set_time_limit(240s)
  (text, is_phone) = (each(crowded, "frame_20.60.0_40.-60.0_43.-45.0"), each(false, true))
  tab = open_draft(text, is_phone)
  made = bench_of(text).loaf
  places = ruler(tab, made.length)
  marks = tab.bounding_boxes(css(".chalk-mark span, .cut-number span"))
  for i, cut in made.cuts {
    for down in [-2.6, 0.0, 2.6] {
      along = F64(cut.at) - down * F64(cut.slant.degrees).to_radians().tan()
      x = places.board.x + places.x_of(along)
      y = places.board.y + places.board.height / 2.0 + down * places.pixels_per_cm()

      // On a phone, the end of a line may be under a chalk mark or a number.
      if marks.any(mark => is_in_circle(mark, x, y, 11.0)) { continue }
      stroke(tab, [(x, y)], by_finger: is_phone)
      expect picked(tab) == i + 1 and saved(tab) == text
      tab.press("escape")
    }
  }
}

test "a mouse drags a cut by its line, and the arrows then move it and not the challenge" {
  tab = open_draft(tied_knot)
  tab.click("Closed knot")
  stroke(tab, [(274.0, 730.0), (288.0, 730.0)])
  expect saved(tab) == tied_knot.replace("_51.", "_54.")
  tab.press("right")
  expect saved(tab) == tied_knot.replace("_51.", "_55.")
}

test "a number can be let go over the stage, and its cut stays where it was dragged" {
  tab = open_draft(tied_knot)
  stroke(tab, [(79.0, 695.0), (86.0, 695.0), (93.0, 300.0)])
  expect picked(tab) == 1 and saved(tab) == tied_knot.replace("knot_9.", "knot_12.")
}

test "a drag of a number or a line is followed, though its first move takes it off the board" {
  tab = open_draft(tied_knot)
  stroke(tab, [(274.0, each(695.0, 730.0)), (288.0, 300.0)])
  expect saved(tab) == tied_knot.replace("_51.", "_54.")
}

test "a drag along the bare bread isn't a click, and cuts nothing" {
  tab = open_draft(tied_knot)
  stroke(tab, [(310.0, 730.0), (322.0, 730.0)])
  expect saved(tab) == tied_knot
  stroke(tab, [(322.0, 730.0)])
  expect bench_of(saved(tab)).loaf.cuts.size == 13
}

test "Enter on a number picks its cut, which isn't a step to undo" {
  tab = open_draft(tied_knot)
  tab.press_in("Cut 3", "enter")
  expect picked(tab) == 3 and saved(tab) == tied_knot and tab.is_disabled("Undo")
}

test "a right click on a number picks nothing and changes nothing" {
  tab = open_draft(tied_knot)
  tab.right_click("Cut 2")
  expect picked(tab) is none and saved(tab) == tied_knot and tab.is_disabled("Undo")
}

test "a finger's tap on a line picks that cut, while the mouse has hold of another" {
  tab = open_draft(tied_knot)
  tab.hover("Cut 1")
  tab.pointer_down()
  expect picked(tab) == 1
  stroke(tab, [(274.0, 730.0)], by_finger: true)
  expect picked(tab) == 4 and saved(tab) == tied_knot
}

fn knife_label_at(tab: BrowserTab, x: F64, y: F64) -> List<Text> {
  tab.point_at(css("html"), x, y)
  tab.texts(css(".knife-label"))
}

test "the knife has a label only while the mouse is on the board, where a cut fits" {
  tab = open_workshop()
  for (x, y) in [(50.0, 730.0), (300.0, 400.0)] {
    expect knife_label_at(tab, 300.0, 730.0) == ["31 cm"]
    expect knife_label_at(tab, x, y) == []
  }
}
