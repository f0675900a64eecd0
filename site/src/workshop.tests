import test_tabs { wait }
import ./playing { cut_on_board, listed, open_workshop, sum }

with test_tabs

test "each challenge keeps its own loaf, and a reload returns to the last one" {
  tab = open_workshop()
  cut_on_board(tab, 20)
  tab.click("Bottle spiral")
  expect sum(tab) == "One whole loaf, 130 cm" and tab.is_disabled("Undo")
  cut_on_board(tab, 30, 130)
  tab.click("4 notches")
  tab.click("5 notches")
  tab.click("Undo")
  tab.click("Chalk guide")
  tab.reload()
  expect listed(tab) == ["1, 30 cm, 30 cm, 45° right, 4 notches", "2, 100 cm, the tip"]
  expect not tab.is_checked("Chalk guide")
  tab.click("Picture frame")
  expect sum(tab) == "20 + 80 = 100 cm"
  tab.click("Add a cut")
  tab.click("Undo")
  tab.click("Redo")
  tab.reload()
  expect sum(tab) == "20 + 40 + 40 = 100 cm"
}

test "two tabs share their loaves, and neither undoes the other's work" {
  (first, second) = (open_workshop(), open_workshop())
  first.click("Cut at 15 cm")
  wait(1s)
  second.click("Cut at 35 cm")
  wait(1s)
  expect sum(first) == "15 + 20 + 65 = 100 cm" and first.is_disabled("Undo")
  first.click("Cut at 65 cm")
  second.click("Free play")
  second.click("Add a cut")
  wait(1s)
  expect sum(first) == "15 + 20 + 30 + 35 = 100 cm" and first.is_enabled("Undo")
}

test "a saved loaf that breaks the rules gives way to a fresh one" {
  tab = open_workshop()
  tab.store(:local, "drafts", `{"codes": ["frame_15.45.6_16.-45.6", "spiral_14.45.6"]}`)
  tab.reload()
  expect sum(tab) == "14 + 116 = 130 cm"
  tab.click("Picture frame")
  expect sum(tab) == "One whole loaf, 100 cm"
}

test "the game goes on when nothing can be saved" {
  tab = open_workshop()
  tab.set_storage_full(true)
  tab.click("Cut at 15 cm")
  tab.click("Cut at 35 cm")
  expect sum(tab) == "15 + 20 + 65 = 100 cm"
}

test "a loaf that a recipe replaced can be brought back after a look at another challenge" {
  tab = open_workshop()
  tab.store(:local, "window", `{"codes": ["free_40.-30.5"]}`)
  tab.click("Free play")
  tab.click("Add a cut")
  tab.click("Picture frame")
  for label in ["Shop window", "Recipe for Free play", "Put it on the bench"] { tab.click(label) }

  tab.click("Picture frame")
  tab.click("Free play")
  expect sum(tab) == "40 + 110 = 150 cm" and tab.is_enabled("Undo")
  tab.click("Undo")
  expect sum(tab) == "75 + 75 = 150 cm"
}
