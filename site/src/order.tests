import test_tabs
import ./playing { cut_on_board, goals_met, make_frame, open_workshop, readings }

with test_tabs

test "the goals follow a frame from its first corner to its last" {
  set_time_limit(120s)
  tab = open_workshop()
  expect readings(tab) == ["0 square", "100.0 cm apart", "0° off"]
  cut_on_board(tab, 28)
  tab.click("6 notches")

  // The legs are 28 cm and 72 cm.
  expect readings(tab) == ["1 square", "77.3 cm apart", "90° off"]
  expect goals_met(tab) == ["Nothing collides"]
  tab.click("30° right")
  expect readings(tab) == ["0 square, 1 not", "89.4 cm apart", "60° off"]
  tab.click("Fresh loaf")
  make_frame(tab)
  expect readings(tab) == ["4 square", "0.0 cm apart", "0° off"] and goals_met(tab).size == 5
}

test "a collision names the pieces" {
  set_time_limit(120s)
  tab = open_workshop()
  cut_on_board(tab, 10)
  tab.click("6 notches")
  expect readings(tab).last() == "piece 2 hits the picture"
  tab.click("Free play")
  for along in [30, 40, 50] {
    cut_on_board(tab, along, 150)
    tab.click("6 notches")
  }

  expect readings(tab) == ["3 corners", "piece 4 hits piece 1"]
  expect goals_met(tab) == ["Turns a corner"]
}

test "a closed ring isn't taken for a knot" {
  tab = open_workshop()
  tab.click("Closed knot")
  expect readings(tab) == ["180.0 cm apart", "0° off", "close the loop first"]
  for along in [20, 70, 110, 160] {
    cut_on_board(tab, along, 180)
    tab.click("6 notches")
  }

  expect readings(tab) == ["0.0 cm apart", "0° off", "only a ring"]
  expect goals_met(tab) == ["The ends meet", "The ends point the same way", "Nothing collides"]
}
