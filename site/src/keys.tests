import test_tabs { css }
import ./playing { listed, open_workshop, point_at_board, store_drafts, sum }

with test_tabs

test "the keys make, move, lean, twist and remove cuts" {
  tab = open_workshop()
  for key in ["c", "up", "up", "right", "shift+left", "c", "down", "left", "shift+right"] {
    tab.press(key)
  }

  both: List<Text> = [
    "1, 24 cm, 24 cm, 60° right, 11 notches",
    "2, 27 cm, 51 cm, 30° right, 2 notches",
    "3, 49 cm, the tip",
  ]
  expect listed(tab) == both
  tab.press("]")
  tab.press("delete")
  expect sum(tab) == "24 + 76 = 100 cm"
  tab.press("control+z")
  expect listed(tab) == both
  tab.press("escape")
  tab.press("up")
  expect listed(tab) == both
}

test "a key in the middle of a drag ends it" {
  tab = open_workshop()
  tab.press("c")
  point_at_board(tab, 50, 100)
  tab.pointer_down()
  point_at_board(tab, 70, 100)
  expect sum(tab) == "70 + 30 = 100 cm"
  tab.press(each("escape", "control+z"))
  point_at_board(tab, 80, 100)
  tab.pointer_up()
  expect sum(tab) == "50 + 50 = 100 cm"
}

// The longest piece is the heel, whose middle is in the narrow end.
test "Add a cut finds room outside the longest piece" {
  tab = open_workshop()
  cuts = List.filled_by(11, i => "_{10 + i * 8}.45.0").join("")
  store_drafts(tab, ["frame{cuts}"])
  tab.press("c")
  expect tab.count(css(".cut-number")) == 12
}

test "Add a cut says so when the loaf is full" {
  tab = open_workshop()
  cuts = List.filled_by(89, i => "_{i + 6}.15.0").join("")
  store_drafts(tab, ["frame{cuts}"])
  tab.press("c")
  expect tab.is_visible("There's no room for another cut.") and tab.count(css(".cut-number")) == 89
}

// Of two commands with the same key, the list would show only the first.
test "every key is listed" {
  tab = open_workshop()
  for label in ["How to play", "Keyboard"] { tab.click(label) }

  expect tab.texts(css(".shortcuts dt")) == Key.all.map(key => "{key.label}")
}

test "while a challenge's tab has the focus, Left and Right change the challenge" {
  tab = open_workshop()
  tab.click("Closed knot")
  for key in ["c", "right"] { tab.press(key) }

  expect sum(tab) == "One whole loaf, 150 cm"
  tab.press("left")
  expect sum(tab) == "90 + 90 = 180 cm"
}
