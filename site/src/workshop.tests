import random
import test_tabs { wait }
import ./playing {
  cut_on_board, listed, open_draft, open_workshop, point_at_board, store_drafts, store_window, sum,
}

with test_tabs

test "each challenge keeps its own loaf, and a reload returns to the last one" {
  tab = open_workshop()
  cut_on_board(tab, 20)
  tab.click("Bottle spiral")
  expect sum(tab) == "One whole loaf, 130 cm" and tab.is_disabled("Undo")
  cut_on_board(tab, 30, 130)
  tab.click("4 notches")
  tab.click("5 notches")
  tab.click("Undo")
  tab.click("Chalk guide")
  tab.reload()
  expect listed(tab) == ["1, 30 cm, 30 cm, 45° right, 4 notches", "2, 100 cm, the tip"]
  expect not tab.is_checked("Chalk guide")
  tab.click("Picture frame")
  expect sum(tab) == "20 + 80 = 100 cm"
  tab.click("Add a cut")
  tab.click("Undo")
  tab.click("Redo")
  tab.reload()
  expect sum(tab) == "20 + 40 + 40 = 100 cm"
}

test "two tabs share their loaves, and neither undoes the other's work" {
  (first, second) = (open_workshop(), open_workshop())
  first.click("Cut at 15 cm")
  wait(1s)
  second.click("Cut at 35 cm")
  wait(1s)
  expect sum(first) == "15 + 20 + 65 = 100 cm" and first.is_disabled("Undo")
  first.click("Cut at 65 cm")
  second.click("Free play")
  second.click("Add a cut")
  wait(1s)
  expect sum(first) == "15 + 20 + 30 + 35 = 100 cm" and first.is_enabled("Undo")
}

test "a saved loaf that breaks the rules gives way to a fresh one" {
  tab = open_workshop()
  store_drafts(tab, ["frame_15.45.6_16.-45.6", "spiral_14.45.6"])
  tab.reload()
  expect sum(tab) == "14 + 116 = 130 cm"
  tab.click("Picture frame")
  expect sum(tab) == "One whole loaf, 100 cm"
}

test "a saved loaf whose cuts are too close gives way to a fresh one" {
  tab = open_draft("free_20.45.6_22.30.{each(3, 0)}")
  tab.click("Free play")
  expect sum(tab) == "One whole loaf, 150 cm"
}

test "the game goes on when nothing can be saved" {
  tab = open_workshop()

  // Storage may hold an older loaf, which mustn't be taken for another tab's work.
  if each(true, false) {
    tab.click("Add a cut")
    tab.click("Remove this cut")
  }

  tab.set_storage_full(true)
  tab.click("Cut at 15 cm")
  tab.click("Cut at 35 cm")
  expect sum(tab) == "15 + 20 + 65 = 100 cm"
  tab.click("Free play")
  tab.click("Picture frame")
  expect sum(tab) == "15 + 20 + 65 = 100 cm" and tab.is_enabled("Undo")
}

test "a loaf that a recipe replaced can be brought back after a look at another challenge" {
  tab = open_workshop()
  store_window(tab, ["free_40.-30.5"])
  tab.click("Free play")
  tab.click("Add a cut")
  tab.click("Picture frame")
  for label in ["Shop window", "Recipe for Free play", "Put it on the bench"] { tab.click(label) }

  tab.click("Picture frame")
  tab.click("Free play")
  expect sum(tab) == "40 + 110 = 150 cm" and tab.is_enabled("Undo")
  tab.click("Undo")
  expect sum(tab) == "75 + 75 = 150 cm"
}

// The model is a list of the loaves that each challenge has had, and a place in that list.
data Past { loaves: List<List<Text>>, now: Int = 0 }

test "each challenge can undo and redo all of its own steps, in any order of work" {
  set_time_limit(120s)
  tab = open_workshop()
  titles = ["Picture frame", "Free play"]
  choices = ["switch", "switch", "Add a cut", "Add a cut", "Fresh loaf", "Undo", "Undo", "Redo"]
  var pasts = [100, 150].map(length => Past { loaves: [["1, {length} cm, the tip"]] })
  var rng = random.new(1), current = 0
  for _ in 0..50 {
    choice = choices[rng.below(choices.size)]
    if choice == "switch" {
      current = 1 - current
      tab.click(titles[current])
    } else if tab.is_enabled(choice) {
      tab.click(choice)
      edit past = pasts[current]
      past.now += if choice == "Undo" { -1 } else { 1 }
      if choice is not "Undo" | "Redo" { past.loaves = past.loaves[..past.now] + [listed(tab)] }
    }

    Past { loaves, now } = pasts[current]
    expect listed(tab) == loaves[now]
    expect tab.is_enabled("Undo") == (now > 0) and tab.is_enabled("Redo") == (now + 1 < loaves.size)
  }

  expect pasts.all(past => past.loaves.size > 2)
}

test "Undo doesn't erase what another tab did to a challenge that was left" {
  tab = open_workshop()
  tab.click("Cut at 15 cm")
  tab.click("Free play")
  store_drafts(tab, ["frame_15.45.0_35.-45.0"])
  tab.click("Picture frame")
  expect sum(tab) == "15 + 20 + 65 = 100 cm" and tab.is_disabled("Undo")
}

test "a tab that missed another's save doesn't write over it" {
  tab = open_workshop()
  tab.click("Cut at 15 cm")
  store_drafts(tab, ["frame_15.45.6_35.-45.6_65.45.6"], is_heard: false)
  tab.click("Cut at 85 cm")
  expect sum(tab) == "15 + 20 + 30 + 20 + 15 = 100 cm"
  tab.reload()
  expect sum(tab) == "15 + 20 + 30 + 20 + 15 = 100 cm"
}

test "no step writes over a save that the tab missed, and what's shown is what's saved" {
  set_time_limit(120s)
  step = each("Add a cut", "3 notches", "Undo", "Redo", "the end of a drag")
  tab = open_workshop()
  for label in ["Cut at 15 cm", "Cut at 85 cm", "Undo"] { tab.click(label) }

  if step == "the end of a drag" {
    point_at_board(tab, 15, 100)
    tab.pointer_down()
    point_at_board(tab, 20, 100)
  }

  store_drafts(tab, ["frame_35.-45.6"], is_heard: false)
  if step == "the end of a drag" { tab.pointer_up() } else { tab.click(step) }
  shown = listed(tab)
  tab.reload()
  expect listed(tab) == shown and shown[0] == "1, 35 cm, 35 cm, 45° left, 6 notches"
}
