import test_tabs { css }
import ./playing { cut_on_board, finish_by_hints, goals_met, listed, open_workshop, readings, sum }

with test_tabs

test "a hint can be carried out by hand, and then moves on" {
  tab = open_workshop()
  tab.click("Hint")
  expect tab.texts(css(".hint p")) == ["Cut at 15 cm, slant it 45° right and twist it 6 notches."]
  tab.click("Cut at 15 cm")
  tab.click("45° right")
  tab.click("6 notches")
  cut_on_board(tab, 50)
  expect tab.texts(css(".hint p")) == [
    "Cut at 35 cm, slant it 45° left and twist it 6 notches.",
    "The baker would do without 1 of your cuts.",
  ]

  tab.click("Do it for me")
  expect sum(tab) == "15 + 20 + 65 = 100 cm"
  tab.click("Undo")
  expect sum(tab) == "15 + 35 + 50 = 100 cm"
}

test "the chalk marks are the baker's cuts that are left, and can be rubbed out" {
  tab = open_workshop()
  tab.click("Cut at 35 cm")
  expect tab.count(css(".chalk-mark")) == 3 and not tab.is_visible("Cut at 35 cm")
  tab.click("Chalk guide")
  expect tab.count(css(".chalk-mark")) == 0
}

test "the first chalk mark of a spiral leans left, unless there's no room for that" {
  tab = open_workshop()
  tab.click("Bottle spiral")
  tab.click("Cut at 14 cm")
  expect listed(tab)[0] == "1, 14 cm, 14 cm, 45° left, 0 notches"
  tab.click("Fresh loaf")
  cut_on_board(tab, 16, 130)
  tab.click("Cut at 14 cm")
  expect listed(tab)[..2]
    == ["1, 14 cm, 14 cm, 45° right, 0 notches", "2, 2 cm, 16 cm, 45° right, 0 notches"]
}

test "the knot's chalk marks need only their twists" {
  set_time_limit(120s)
  tab = open_workshop()
  tab.click("Closed knot")
  for at in [98, 9, 171, 51, 23, 143, 69, 158, 38, 111, 83, 129] { tab.click("Cut at {at} cm") }

  slants = ["45° left", "45° right", "45° left", "30° right"]
  for i, row in listed(tab)[..12] { expect row.ends_with("{slants[i % 4]}, 0 notches") }

  for i in 0..12 {
    tab.click("Cut {i + 1}")
    tab.click("{[6, 8, 3, 6][i % 4]} notches")
  }

  expect tab.is_visible("Put it in the window")
}

test "the hints lead to a spiral" {
  set_time_limit(120s)
  tab = open_workshop()
  tab.click("Bottle spiral")
  finish_by_hints(tab, 8)
  expect readings(tab) == ["2.2 turns", "23 cm", "0 cm sticks out"] and goals_met(tab).size == 4
}

test "the hints lead to a knot, which one notch undoes" {
  set_time_limit(120s)
  tab = open_workshop()
  tab.click("Closed knot")
  finish_by_hints(tab, 12)
  expect readings(tab) == ["0.0 cm apart", "0° off", "a true knot"] and goals_met(tab).size == 4
  tab.click("5 notches")
  expect readings(tab).has("close the loop first")
}

test "a stray cut near the heel doesn't make the hint ask for a cut that's there" {
  tab = open_workshop()
  finish_by_hints(tab, 2)
  cut_on_board(tab, 8)
  expect tab.texts(css(".hint p")) == [
    "Cut at 65 cm, slant it 45° right and twist it 6 notches.",
    "The baker would do without 1 of your cuts.",
  ]

  tab.click("Do it for me")
  expect sum(tab) == "15 + 20 + 30 + 35 = 100 cm" and tab.is_visible("at 65 cm")
}
