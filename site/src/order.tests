import test_tabs { css }
import ./playing { cut_on_board, goals_met, make_frame, open_draft, open_workshop, readings }

with test_tabs

test "the goals follow a frame from its first corner to its last" {
  set_time_limit(120s)
  tab = open_workshop()
  expect readings(tab) == ["0 square", "close the loop first", "100.0 cm apart", "0° off"]
  cut_on_board(tab, 28)
  tab.click("6 notches")

  // The legs are 28 cm and 72 cm.
  expect readings(tab) == ["1 square", "close the loop first", "77.3 cm apart", "90° off"]
  expect goals_met(tab) == ["Nothing collides"]
  tab.click("30° right")
  expect readings(tab) == ["0 square, 1 not", "close the loop first", "89.4 cm apart", "60° off"]
  tab.click("Fresh loaf")
  make_frame(tab)
  expect readings(tab) == ["4 square", "0.0 cm apart", "0° off"] and goals_met(tab).size == 5
}

test "a collision names the pieces" {
  set_time_limit(120s)
  tab = open_workshop()
  cut_on_board(tab, 10)
  tab.click("6 notches")
  expect readings(tab).last() == "piece 2 hits the picture"
  tab.click("Free play")
  for along in [30, 40, 50] {
    cut_on_board(tab, along, 150)
    tab.click("6 notches")
  }

  expect readings(tab) == ["3 corners", "piece 4 hits piece 1"]
  expect goals_met(tab) == ["Turns a corner"]
}

test "a frame goes around the picture only once it's closed" {
  set_time_limit(120s)
  (cuts, is_ticked, is_open) = each(
    ("15.45.6_35.-45.6", false, true),
    ("15.45.6_35.-45.6_65.45.6_85.-45.6", true, false),
    ("15.-45.6_35.45.6_65.-45.6_85.45.6", false, false),
  )

  tab = open_draft("frame_{cuts}")
  expect goals_met(tab).has("Goes around the picture") == is_ticked
  expect tab.texts(css(".goals li:nth-child(2) small:not(:empty)"))
    == if is_open { ["close the loop first"] } else { [] }
  expect tab.is_visible("Put it in the window") == is_ticked
}

test "a closed ring isn't taken for a knot" {
  tab = open_workshop()
  tab.click("Closed knot")
  expect readings(tab) == ["180.0 cm apart", "0° off", "close the loop first"]
  for along in [20, 70, 110, 160] {
    cut_on_board(tab, along, 180)
    tab.click("6 notches")
  }

  expect readings(tab) == ["0.0 cm apart", "0° off", "only a ring"]
  expect goals_met(tab) == ["The ends meet", "The ends point the same way", "Nothing collides"]
}

test "a spiral through the glass says so, and can't go in the window" {
  tab = open_draft("spiral_14.-45.7_28.45.6_42.-45.7_56.45.6_70.-45.7_84.45.6_98.-45.7_112.60.6")
  expect readings(tab) == ["2.4 turns", "21 cm", "0 cm sticks out", "piece 9 hits the bottle"]
  expect goals_met(tab)
    == ["2 turns around the bottle", "Climbs 15 cm on the way", "Stays close to it"]
  expect not tab.is_visible("Put it in the window")
}

const bakers_coil = "_14.-45.7_28.45.6_42.-45.7_56.45.6_70.-45.7_84.45.6_98.-45.7_112.45.6"

// Its second piece is 13 mm below the bottle's base.
test "a spiral through the table says so, and can't go in the window or be sent" {
  sunken = "spiral_10.-60.3_11.-60.9{bakers_coil}"
  tab = open_draft(sunken)
  expect readings(tab).last() == "piece 2 hits the table"
  expect goals_met(tab)
    == ["2 turns around the bottle", "Climbs 15 cm on the way", "Stays close to it"]
  expect not tab.is_visible("Put it in the window")
  tab.visit("/?piece={sunken}")
  expect tab.is_visible("That link doesn't lead to a finished piece.")
}

test "a spiral that clears the table by 2 mm is finished" {
  tab = open_draft("spiral_9.-45.2_11.-45.10{bakers_coil}")
  expect goals_met(tab).size == 4 and tab.is_visible("Put it in the window")
}

test "the table doesn't stop a twist, and another slant clears it" {
  tab = open_draft("spiral_14.45.0")
  for label in ["Cut 1", "7 notches"] { tab.click(label) }

  expect readings(tab).last() == "piece 2 hits the table"
  tab.click("45° left")
  expect goals_met(tab) == ["Nothing collides"]
}

test "ends that meet at a corner don't close a loop" {
  tab = open_draft("knot_45.45.6_90.-45.6_135.45.6")
  expect readings(tab)[..3] == ["0.0 cm apart", "90° off", "close the loop first"]
  expect goals_met(tab).has("The ends meet")
    and not goals_met(tab).has("The ends point the same way")
}

test "a loop that passes through itself isn't taken for a knot" {
  tab = open_draft("knot_10.45.6_60.45.6_80.-45.6_110.45.6_150.45.6_170.-45.6")
  expect readings(tab)
    == ["0.0 cm apart", "0° off", "clear the collisions first", "piece 5 hits piece 2"]
  expect not tab.is_visible("Put it in the window")
}
