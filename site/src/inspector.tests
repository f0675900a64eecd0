import test_tabs { css }
import ./playing { cut_on_board, listed, open_workshop }

with test_tabs

test "a cut is moved, slanted and twisted, and the list follows" {
  set_time_limit(120s)
  tab = open_workshop()
  expect listed(tab) == ["1, 100 cm, the tip"]
  cut_on_board(tab, 20)
  cut_on_board(tab, 70)
  expect tab.is_visible("Still straight. Twist it to turn a corner.")
  tab.click("3 notches")
  expect tab.is_visible("The loaf turns by 60° here.")
  tab.click("Cut 1")
  tab.click("Move toward the tip")
  tab.click("Move toward the tip")
  tab.click("Move toward the heel")
  tab.click("30° left")
  tab.click("1 notch")
  expect tab.is_visible("at 21 cm")
  expect tab.texts(css(".inspector [aria-pressed=true]")) == ["30°", "1"]
  expect listed(tab) == [
    "1, 21 cm, 21 cm, 30° left, 1 notch",
    "2, 49 cm, 70 cm, 45° left, 3 notches",
    "3, 30 cm, the tip",
  ]
}

test "a slant that would cross the next cut can't be chosen" {
  tab = open_workshop()
  cut_on_board(tab, 20)
  cut_on_board(tab, 26)
  expect tab.is_disabled("60° left") and tab.is_enabled("45° left") and tab.is_enabled("60° right")
}

test "removing a cut joins its two pieces" {
  tab = open_workshop()
  cut_on_board(tab, 70)
  cut_on_board(tab, 20)
  tab.click("Remove this cut")
  expect listed(tab) == ["1, 70 cm, 70 cm, 45° right, 0 notches", "2, 30 cm, the tip"]
  expect tab.is_visible("Pick a numbered cut to slant and twist it.")
}
