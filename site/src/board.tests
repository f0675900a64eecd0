import test_tabs { css }
import ./helpers { tied_knot }
import ./playing {
  cut_on_board, open_draft, open_workshop, picked, point_at_board, saved, stroke, sum,
}

with test_tabs

test "the knife cuts where its label says, and the pieces add up" {
  tab = open_workshop()
  expect sum(tab) == "One whole loaf, 100 cm"
  point_at_board(tab, 35, 100)
  expect tab.texts(css(".knife-label")) == ["35 cm"]
  cut_on_board(tab, 35)
  cut_on_board(tab, 15)
  expect sum(tab) == "15 + 20 + 65 = 100 cm"
  expect tab.texts(css(".board .length")) == ["15", "20", "65"]
}

// At 9.52 units to a centimeter, 35 cm is at 357.2. The line runs 2.8 cm to each side of the
// middle.
test "a cut is drawn at its place, leaning the way that it says" {
  tab = open_workshop()
  cut_on_board(tab, 35)
  tab.click("30° left")
  ends = ["x1", "y1", "x2", "y2"].map(name => {
    (tab.attribute(css(".board .cut"), name)?.to_float() else 0.0).round()
  })

  expect ends == [342.0, 25.0, 373.0, 79.0]
}

test "a cut in the narrow end is refused, with a reason" {
  tab = open_workshop()
  cut_on_board(tab, 3)
  expect tab.is_visible("There's no room for a cut at 3 cm. It's too near an end or another cut.")
  expect sum(tab) == "One whole loaf, 100 cm" and tab.is_disabled("Undo")
}

test "a dragged cut stops at its neighbor, and the drag is one step to undo" {
  tab = open_workshop()
  cut_on_board(tab, 20)
  cut_on_board(tab, 50)
  point_at_board(tab, 21, 100)
  tab.pointer_down()
  point_at_board(tab, 31, 100)
  expect sum(tab) == "30 + 20 + 50 = 100 cm"
  point_at_board(tab, 80, 100)
  tab.pointer_up()
  expect sum(tab) == "44 + 6 + 50 = 100 cm"
  tab.click("Undo")
  expect sum(tab) == "20 + 30 + 50 = 100 cm"
  tab.click("Redo")
  expect sum(tab) == "44 + 6 + 50 = 100 cm"
}

test "a drag that the browser interrupts leaves the cut where it was" {
  tab = open_workshop()
  tab.click("Add a cut")
  board = tab.bounding_box(css(".board"))
  tab.finger_down(css(".board"), board.width / 2.0, 20.0)
  tab.finger_move(css(".board"), board.width * 0.7856, 20.0)
  expect sum(tab) == "80 + 20 = 100 cm"
  tab.cancel_touch()
  expect sum(tab) == "50 + 50 = 100 cm"
}

test "a fresh loaf can be undone" {
  tab = open_workshop()
  tab.click("Add a cut")
  tab.click("Add a cut")
  tab.click("Fresh loaf")
  expect sum(tab) == "One whole loaf, 100 cm"
  tab.click("Undo")
  expect sum(tab) == "25 + 25 + 50 = 100 cm"
}

test "a finger on one cut doesn't move the cut that's under another finger" {
  tab = open_workshop()
  cut_on_board(tab, 20)
  cut_on_board(tab, 70)
  width = tab.bounding_box(css(".board")).width
  tab.finger_down(css(".board"), width * 0.2144, 20.0)
  tab.finger_down(css(".board"), width * 0.6904, 20.0, finger: 2)
  tab.finger_move(css(".board"), width * 0.3096, 20.0)
  expect sum(tab) == "20 + 50 + 30 = 100 cm"

  // The cut that was taken hold of last is still in hand when the other finger lifts.
  tab.finger_up()
  tab.finger_move(css(".board"), width * 0.7856, 20.0, finger: 2)
  tab.finger_up(finger: 2)
  expect sum(tab) == "20 + 60 + 20 = 100 cm"
}

test "a click on a number that slips a little picks its cut, and moves nothing" {
  set_time_limit(120s)
  tab = open_draft(tied_knot)
  for (from, to) in [(81.0, 82.0), (79.0, 82.0), (79.0, 76.0), (70.0, 73.0), (88.0, 85.0)] {
    stroke(tab, [(from, 695.0), (to, 695.0)])
    expect picked(tab) == 1 and saved(tab) == tied_knot
    expect tab.is_visible("Magnifique !") and tab.is_disabled("Undo")
    tab.press("escape")
  }
}

test "a number that's dragged takes its cut along, even back to near where it began" {
  set_time_limit(120s)
  tab = open_draft(tied_knot)
  for (end, at) in [(93.0, 12), (84.0, 10)] {
    stroke(tab, [(79.0, 695.0), (93.0, 695.0), (end, 695.0)])
    expect saved(tab) == tied_knot.replace("knot_9.", "knot_{at}.")
    tab.click("Undo")
    expect saved(tab) == tied_knot and tab.is_disabled("Undo")
  }
}
