import test_tabs { BrowserTab, css, wait }
import ./helpers { hook }
import ./playing {
  cut_on_board, goals_met, listed, offer, open_draft, open_offer, point_at_board, readings, saved,
  store_drafts, stored_drafts, sum,
}

with test_tabs

const three_sides = "frame_15.45.6_35.-45.6_65.45.6"

test "an offer changes nothing until its cuts are made" {
  tab = open_draft(three_sides)
  before = (listed(tab), goals_met(tab), readings(tab), stored_drafts(tab))
  tab.click("Close the loop")
  expect offer(tab) == ["Looking for a way…"] and tab.is_visible("Cancel")
  wait(1s)
  expect offer(tab) == ["Way 1 of 1", "Cut at 85 cm, 45° left, 6 notches"]
  expect (listed(tab), goals_met(tab), readings(tab), stored_drafts(tab)) == before
  expect tab.is_disabled("Undo") and not tab.is_visible("Put it in the window")
  tab.reload()
  expect listed(tab).size == 4 and offer(tab) == []
  tab.press("l")
  wait(1s)
  tab.click("Make these cuts")
  expect listed(tab)[3] == "4, 20 cm, 85 cm, 45° left, 6 notches" and offer(tab) == []
  expect tab.is_visible("Put it in the window") and saved(tab) == "{three_sides}_85.-45.6"
}

test "a way is one step to undo, and its cuts are like any others" {
  tab = open_offer("frame_15.45.6")
  tab.click("Make these cuts")
  expect sum(tab) == "15 + 20 + 30 + 20 + 15 = 100 cm"
  tab.click("Undo")
  expect sum(tab) == "15 + 85 = 100 cm" and tab.is_disabled("Undo") and offer(tab) == []
  tab.click("Redo")
  expect goals_met(tab).size == 5
  for label in ["Cut 3", "Remove this cut"] { tab.click(label) }

  expect sum(tab) == "15 + 20 + 50 + 15 = 100 cm"
}

test "a way that doesn't fill the order says so, and a closed loop can't be closed again" {
  set_time_limit(120s)
  tab = open_offer("frame_15.-45.6_35.45.6_65.-45.6")
  expect offer(tab) == [
    "Way 1 of 1",
    "Cut at 85 cm, 45° right, 6 notches",
    "This closes the loop, but doesn't fill the order.",
  ]

  tab.click("Make these cuts")
  expect goals_met(tab).has("The ends meet") and not tab.is_visible("Put it in the window")
  tab.press("l")
  expect tab.is_disabled("Close the loop") and offer(tab) == []
}

test "a knot of the player's own is finished, and its recipe and link have all twelve cuts" {
  set_time_limit(120s)
  own = "knot_10.-45.6_25.45.8_37.-45.3_53.30.6_68.-45.6_82.45.8_97.-45.3_109.30.6_128.-45.6"
  tab = open_offer(own)
  expect offer(tab)[0] == "Way 1 of 1"
  tab.click("Make these cuts")
  expect readings(tab)[0] == "0.4 cm apart" and goals_met(tab).size == 4
  for label in ["Put it in the window", "Copy link"] { tab.click(label) }

  expect listed(tab, ".recipe").size == 13
  expect (tab.copied() else "").ends_with("={own}_144.45.8_158.-45.3_173.30.6")
}

fn step_through(tab: BrowserTab) -> List<List<Text>> {
  List.filled_by(5, _ => {
    seen = offer(tab)
    tab.click("Next")
    seen
  })
}

test "Next and Previous go around the five ways, which are the same after a reload" {
  set_time_limit(120s)
  tab = open_offer("free_25.-45.9_37.45.2")
  ways = step_through(tab)
  for i, lines in ways { expect lines[0] == "Way {i + 1} of 5" and lines.size == 5 }

  expect offer(tab) == ways[0] and Set.of(ways.map(lines => lines[1..].join(" "))).size == 5
  tab.click("Previous")
  expect offer(tab) == ways[4]
  tab.reload()
  tab.click("Close the loop")
  wait(1s)
  expect step_through(tab) == ways
}

test "the cuts that are made are the ones that were shown" {
  set_time_limit(120s)
  tab = open_offer(hook)
  for _ in 0..each(0..5) { tab.click("Next") }

  (own, shown) = (listed(tab)[..2], offer(tab)[1..])
  tab.click("Make these cuts")
  made = listed(tab)[2..5].map(row => "Cut at {row.split_text(", ").list()[2..].join(", ")}")
  expect made == shown and listed(tab)[..2] == own and listed(tab).size == 6
  expect goals_met(tab).size == 2 and tab.is_disabled("Close the loop")
}

test "a loaf that can't be closed is told why, and gains no step to undo" {
  set_time_limit(120s)
  too_short = "Four more cuts won't close this. Leave a longer tail, or turn it toward the heel."
  (code, reason) = each(
    ("free_45.-15.4_68.60.5", too_short),
    ("free_80.45.6", too_short),
    ("frame_10.45.6_35.-45.6", "Mend the collision first."),
  )

  tab = open_offer(code)
  expect offer(tab) == [reason] and tab.is_disabled("Undo")
  tab.click(each("Dismiss", "Add a cut"))
  expect offer(tab) == []
}

test "the spiral has neither the button nor the key for closing a loop" {
  set_time_limit(120s)
  (code, has_loop) = each(("spiral", false), ("frame", true), ("knot", true), ("free", true))
  tab = open_draft(code)
  tab.press("l")
  expect tab.is_visible("Close the loop") == has_loop
  expect tab.is_visible("Looking for a way…") == has_loop
  for label in ["How to play", "Keyboard"] { tab.click(label) }

  expect tab.has_text(css(".shortcuts"), "Close the loop") == has_loop
}

// Leaves cut 1 selected, with a step to undo, and the search either running or over.
fn looking_or_offering() -> BrowserTab {
  tab = open_draft("free_39.60.6_70.-60.6")
  for label in ["Cut 1", "Move toward the tip", "Close the loop"] { tab.click(label) }

  is_looking = each(true, false)
  if not is_looking { wait(1s) }
  expect offer(tab)[0] == if is_looking { "Looking for a way…" } else { "Way 1 of 5" }
  tab
}

test "Cancel and Escape end a search or an offer, and do nothing else" {
  set_time_limit(120s)
  tab = looking_or_offering()
  before = (listed(tab), stored_drafts(tab))
  if each(true, false) { tab.click("Cancel") } else { tab.press("escape") }
  expect offer(tab) == []
  wait(1s)
  expect offer(tab) == []
    and tab.is_visible("at 40 cm")
    and (listed(tab), stored_drafts(tab)) == before
  tab.press("escape")
  expect not tab.is_visible("at 40 cm")
}

type Upset = twist | cut | drag | undo | other_tab | other_challenge

test "any change to the loaf ends a search or an offer for good, even if it's taken back" {
  set_time_limit(240s)
  tab = looking_or_offering()
  before = listed(tab)
  match each(Upset.all) {
    :twist => for key in ["up", "down"] { tab.press(key) }
    :cut => {
      cut_on_board(tab, 120, 150)
      tab.click("Undo")
    }
    :drag => {
      point_at_board(tab, 40, 150)
      tab.pointer_down()
      for along in [45, 40] { point_at_board(tab, along, 150) }

      tab.pointer_up()
    }
    :undo => for label in ["Undo", "Redo"] { tab.click(label) }
    :other_tab => for code in ["free_50.45.6", hook] { store_drafts(tab, ["{code}"]) }
    :other_challenge => for label in ["Closed knot", "Free play"] { tab.click(label) }
  }

  expect offer(tab) == []
  wait(1s)
  expect offer(tab) == [] and listed(tab) == before
}

test "looking around, picking a cut and another challenge's save don't end a search or an offer" {
  set_time_limit(120s)
  tab = looking_or_offering()
  for label in ["Cut 2", "Look from the left", "6 notches"] { tab.click(label) }

  for key in ["[", "w", "o", "l"] { tab.press(key) }

  store_drafts(tab, ["knot_50.45.6", "{hook}"])
  wait(1s)
  expect offer(tab)[0] == "Way 1 of 5"
}

test "a new search isn't answered by the one that it follows" {
  tab = open_draft(hook)
  for label in ["Close the loop", "Fresh loaf", "Close the loop"] { tab.click(label) }

  wait(1s)
  expect offer(tab)[0] == "Way 1 of 2"
}

test "a save that the tab missed is taken in before a search, and isn't written over by a way" {
  tab = open_offer(three_sides)
  store_drafts(tab, ["frame_15.45.6_35.-45.6"], is_heard: false)
  tab.click("Make these cuts")
  expect sum(tab) == "15 + 20 + 65 = 100 cm" and offer(tab) == []
  store_drafts(tab, ["frame_15.45.6"], is_heard: false)
  tab.click("Close the loop")
  wait(1s)
  expect sum(tab) == "15 + 85 = 100 cm" and offer(tab).size == 4
}

test "the shop window takes the player's own loaf, and Escape needs no cut to be picked" {
  tab = open_offer("free_22.45.6_60.-45.9")
  tab.click("Put it in the window")
  expect listed(tab, ".recipe").size == 3
  tab.press("escape")
  expect tab.count(css(".recipe")) == 0 and offer(tab)[0] == "Way 1 of 1"
  tab.press("escape")
  expect offer(tab) == []
}

test "chalk that's switched on during an offer waits until the offer has ended" {
  set_time_limit(120s)
  tab = open_draft("knot_9.-45.6")
  for label in ["Chalk guide", "Close the loop"] { tab.click(label) }

  wait(1s)
  expect offer(tab)[0].starts_with("Way 1 of")
  tab.click("Chalk guide")
  expect tab.is_checked("Chalk guide") and tab.count(css(".chalk-mark")) == 0
  tab.click("Cancel")
  expect tab.count(css(".chalk-mark")) == 11
}
