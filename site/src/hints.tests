import test_tabs { css }
import ./playing { cut_on_board, finish_by_hints, goals_met, listed, open_workshop, readings, sum }

with test_tabs

test "a hint can be carried out by hand, and then moves on" {
  tab = open_workshop()
  tab.click("Hint")
  expect tab.texts(css(".hint p")) == ["Cut at 15 cm, slant it 45° right and twist it 6 notches."]
  tab.click("Cut at 15 cm")
  tab.click("45° right")
  tab.click("6 notches")
  cut_on_board(tab, 50)
  expect tab.texts(css(".hint p")) == [
    "Cut at 35 cm, slant it 45° left and twist it 6 notches.",
    "The baker would do without 1 of your cuts.",
  ]

  tab.click("Do it for me")
  expect sum(tab) == "15 + 20 + 65 = 100 cm"
  tab.click("Undo")
  expect sum(tab) == "15 + 35 + 50 = 100 cm"
}

test "the chalk marks are the baker's cuts that are left, and can be rubbed out" {
  tab = open_workshop()
  tab.click("Cut at 35 cm")
  expect tab.count(css(".chalk-mark")) == 3 and not tab.is_visible("Cut at 35 cm")
  tab.click("Chalk guide")
  expect tab.count(css(".chalk-mark")) == 0
}

test "the hints lead to a spiral" {
  set_time_limit(120s)
  tab = open_workshop()
  tab.click("Bottle spiral")
  finish_by_hints(tab, 8)
  expect readings(tab) == ["2.2 turns", "23 cm", "0 cm sticks out"] and goals_met(tab).size == 4
}

test "the hints lead to a knot, which one notch undoes" {
  set_time_limit(120s)
  tab = open_workshop()
  tab.click("Closed knot")
  finish_by_hints(tab, 12)
  expect readings(tab) == ["0.0 cm apart", "0° off", "a true knot"] and goals_met(tab).size == 4
  tab.click("5 notches")
  expect readings(tab).has("close the loop first")
}

test "a stray cut near the heel doesn't make the hint ask for a cut that's there" {
  tab = open_workshop()
  finish_by_hints(tab, 2)
  cut_on_board(tab, 8)
  expect tab.texts(css(".hint p")) == [
    "Cut at 65 cm, slant it 45° right and twist it 6 notches.",
    "The baker would do without 1 of your cuts.",
  ]

  tab.click("Do it for me")
  expect sum(tab) == "15 + 20 + 30 + 35 = 100 cm" and tab.is_visible("at 65 cm")
}
