import test_tabs { BrowserTab, css, wait }
import ./helpers { hook, tied_knot }
import ./playing {
  listed, offer, open_draft, open_offer, point_at_board, readings, saved, store_drafts, sum,
}

with test_tabs

fn open_at_cut(code: Str, number: Int) -> BrowserTab {
  tab = open_draft(code)
  tab.click("Cut {number}")
  tab
}

fn notices(tab: BrowserTab) -> List<Text> { tab.texts(css(".toast > :not(button)")) }

test "a knot is finished from its first five cuts, in one step to undo" {
  set_time_limit(120s)
  own = "knot_9.-45.6_23.45.8_38.-45.3_51.30.6_69.-45.6"
  tab = open_at_cut(own, 2)
  tab.click("Repeat from here")
  expect saved(tab) == tied_knot and notices(tab) == ["Made 7 cuts."]
  expect tab.is_visible("Magnifique !") and tab.texts(css(".inspector h2")) == ["Cut 2"]
  twelve = listed(tab)
  tab.click("Undo")
  expect saved(tab) == own and listed(tab).size == 6 and tab.is_disabled("Undo")
  tab.click("Redo")
  expect listed(tab) == twelve and tab.is_disabled("Redo")
  tab.reload()
  expect listed(tab) == twelve and twelve.size == 13
}

test "R finishes a frame with one cut" {
  tab = open_at_cut("frame_15.45.6_35.-45.6_65.45.6", 2)
  tab.press("r")
  expect saved(tab) == "frame_15.45.6_35.-45.6_65.45.6_85.-45.6"
  expect notices(tab) == ["Made 1 cut."] and tab.is_visible("Magnifique !")
}

test "two pieces make a spiral of the player's own" {
  set_time_limit(120s)
  tab = open_at_cut("spiral_15.-45.7_29.45.6", 1)
  tab.click("Repeat from here")
  expect saved(tab)
    == "spiral_15.-45.7_29.45.6_44.-45.7_58.45.6_73.-45.7_87.45.6_102.-45.7_116.45.6"
  expect tab.is_visible("Magnifique !") and readings(tab)[..2] == ["2.2 turns", "23 cm"]
}

test "an untwisted cut is copied too, and what's left over is the tail" {
  tab = open_at_cut("free_20.45.0_55.-30.3", 1)
  tab.click("Repeat from here")
  expect saved(tab) == "free_20.45.0_55.-30.3_75.45.0_110.-30.3_130.45.0"
  expect sum(tab) == "20 + 35 + 20 + 35 + 20 + 20 = 150 cm"
}

test "changing an original or a copy changes no other cut" {
  tab = open_at_cut("free_20.45.0_55.-30.3", 2)
  tab.click("Repeat from here")
  expect saved(tab) == "free_20.45.0_55.-30.3_90.-30.3_125.-30.3"
  tab.click("5 notches")
  expect saved(tab) == "free_20.45.0_55.-30.5_90.-30.3_125.-30.3"
  for label in ["Cut 3", "60° right"] { tab.click(label) }

  expect saved(tab) == "free_20.45.0_55.-30.5_90.60.3_125.-30.3"
}

test "copies that collide are still made" {
  tab = open_at_cut("free_20.45.6_40.-45.6", 1)
  expect tab.is_visible("Put it in the window") and tab.count(css(".goals .clash")) == 0
  tab.click("Repeat from here")
  expect saved(tab) == "free_20.45.6_40.-45.6_60.45.6_80.-45.6_100.45.6_120.-45.6_140.45.6"
  expect not tab.is_visible("Put it in the window") and tab.count(css(".goals .clash")) == 1
}

// The second loaf has plenty of tail, but its first copy would cross its last cut.
test "with no cut to make, Repeat is disabled and R does nothing" {
  (code, number) = each(("free_80.45.6", 1), ("free_20.45.0_25.45.1_50.-45.2", 2))
  tab = open_at_cut(code, number)
  before = listed(tab)
  tab.press("r")
  expect tab.is_disabled("Repeat from here") and tab.is_disabled("Undo")
  expect listed(tab) == before and notices(tab) == []
}

test "R does nothing until a cut is selected" {
  tab = open_draft("free_32.30.4")
  tab.press("r")
  expect sum(tab) == "32 + 118 = 150 cm" and tab.is_disabled("Undo") and notices(tab) == []
  tab.click("Cut 1")
  tab.press("r")
  expect saved(tab) == "free_32.30.4_64.30.4_96.30.4_128.30.4"
}

test "Repeat ends an offer, and makes none of its cuts" {
  set_time_limit(120s)
  tab = open_offer(hook)
  tab.click("Cut 2")
  expect offer(tab)[0] == "Way 1 of 5"
  tab.click("Repeat from here")
  wait(1s)
  expect saved(tab) == "{hook}_100.-60.6_130.-60.6" and offer(tab) == []
}

test "an R that makes no cut leaves an offer as it is" {
  tab = open_offer("frame_15.45.6_35.-45.6_65.45.6")
  tab.click("Cut 3")
  tab.press("r")
  expect offer(tab)[0] == "Way 1 of 1"
}

test "R ends a drag and is a step of its own, unless it makes no cut" {
  set_time_limit(120s)
  tab = open_draft("frame_50.45.6")
  point_at_board(tab, 50, 100)
  tab.pointer_down()
  for along in [60, 30] {
    point_at_board(tab, along, 100)
    tab.press("r")
  }

  point_at_board(tab, 20, 100)
  tab.pointer_up()
  expect sum(tab) == "30 + 30 + 30 + 10 = 100 cm"
  tab.click("Undo")
  expect sum(tab) == "30 + 70 = 100 cm"
  tab.click("Undo")
  expect sum(tab) == "50 + 50 = 100 cm" and tab.is_disabled("Undo")
}

test "Repeat doesn't write over a save that the tab missed, or take credit for its cuts" {
  tab = open_at_cut("free_32.30.4", 1)
  store_drafts(tab, ["free_20.45.6_50.45.1"], is_heard: false)
  tab.click("Repeat from here")
  expect saved(tab) == "free_20.45.6_50.45.1" and sum(tab) == "20 + 30 + 100 = 150 cm"
  expect notices(tab) == []
}

test "Repeat's button fits a phone, and the keys still work once it has disabled itself" {
  set_time_limit(120s)
  tab = open_at_cut("free_32.30.4", 1)
  tab.resize(each(320, 360, 390), 740)
  expect not tab.overflows_horizontally(css("html, .repeat"))
  tab.click("Repeat from here")
  expect tab.is_disabled("Repeat from here") and not tab.overflows_horizontally(css("html"))
  tab.press("control+z")
  expect sum(tab) == "32 + 118 = 150 cm"
}

test "a copy may leave exactly 1 cm of crust, and a reload keeps it" {
  own = "free_20.-60.6_26.-60.6_50.15.6"
  tab = open_at_cut(own, 2)
  tab.press("r")
  expect saved(tab) == "{own}_56.-60.6_80.15.6_86.-60.6_110.15.6_116.-60.6_140.15.6"
  made = listed(tab)
  tab.reload()
  expect listed(tab) == made and made.size == 10
}

test "each press of Repeat counts, in a double click or while R is held" {
  tab = open_at_cut("free_10.45.6_50.30.3", 1)
  if each(true, false) {
    tab.double_click("Repeat from here")
  } else {
    tab.key_down("r")
    tab.key_repeat("r")
    tab.key_up("r")
  }

  expect sum(tab) == "10 + 40 + 10 + 40 + 10 + 10 + 30 = 150 cm"
}
