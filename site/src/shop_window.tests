import test_tabs { BrowserTab, css, in_row, open_tab, wait }
import ./challenge { Challenge }
import ./code
import ./helpers { tied_knot }
import ./playing {
  as_stored, listed, make_frame, open_draft, open_workshop, readings, store_drafts, store_window,
  stored_window, sum,
}

with test_tabs

fn titles(tab: BrowserTab) -> List<Text> { tab.texts(css(".exhibits strong")) }

test "a finished frame goes in the window, with its cuts and twists" {
  set_time_limit(120s)
  tab = open_workshop()
  make_frame(tab)
  tab.click("Put it in the window")
  expect tab.is_visible("4 cuts in a 100 cm loaf")
  expect listed(tab, ".recipe") == [
    "1, 15 cm, 15 cm, 45° right, 6 notches",
    "2, 20 cm, 35 cm, 45° left, 6 notches",
    "3, 30 cm, 65 cm, 45° right, 6 notches",
    "4, 20 cm, 85 cm, 45° left, 6 notches",
    "5, 15 cm, the tip",
  ]

  expect tab.texts(css(".recipe .sum")) == ["15 + 20 + 30 + 20 + 15 = 100 cm"]
  tab.click("Close the recipe")
  tab.click("See its recipe")
  tab.click("Next: Bottle spiral")
  expect sum(tab) == "One whole loaf, 130 cm" and not tab.is_visible("Put it in the window")
  tab.reload()
  expect tab.count(css("[role=tab] .done")) == 1
  tab.click("Shop window")
  expect titles(tab) == ["Picture frame"]
}

test "a piece in the window keeps its recipe, and can go back on the bench" {
  tab = open_workshop()
  store_window(tab, ["free_40.-30.5"])
  tab.click("Free play")
  tab.click("Add a cut")
  tab.click("Shop window")
  tab.click("Recipe for Free play")
  expect listed(tab, ".recipe") == ["1, 40 cm, 40 cm, 30° left, 5 notches", "2, 110 cm, the tip"]
  tab.click("Put it on the bench")
  expect sum(tab) == "40 + 110 = 150 cm" and tab.count(css("dialog")) == 0
  tab.click("Undo")
  expect sum(tab) == "75 + 75 = 150 cm"
}

test "a piece that's taken out can be put back, and an unfinished one is never shown" {
  tab = open_workshop()
  store_window(tab, ["knot_40.-30.5", "free_40.-30.5"])
  tab.click("Shop window")
  expect titles(tab) == ["Free play"]
  tab.click("Take out Free play")
  expect tab.is_visible("It's bare. Fill one of the baker's orders, and your piece can go here.")
  tab.click("Put it back")
  expect titles(tab) == ["Free play"]
}

test "two tabs fill one window, and neither loses the other's piece" {
  (first, second) = (open_workshop(), open_workshop())
  first.click("Free play")
  second.click("Free play")
  first.click("Heart")
  first.click("Put it in the window")
  second.click("Corkscrew")
  second.click("Put it in the window")
  wait(1s)
  for tab in [first, second] {
    tab.click("Close the recipe")
    tab.click("Shop window")
    expect tab.texts(css(".exhibits small"))
      == ["10 cuts in a 150 cm loaf", "8 cuts in a 150 cm loaf"]
  }
}

test "a piece that's saved in two spellings is shown once, and can be taken out" {
  tab = open_workshop()
  store_window(tab, ["free_43.30.0_040.+45.6", "free_40.45.6_43.30.0"])
  tab.click("Shop window")
  expect titles(tab) == ["Free play"]
  tab.click("Recipe for Free play")
  expect tab.texts(css(".recipe .sum")) == ["40 + 3 + 107 = 150 cm"]
  tab.click("Close the recipe")
  tab.click("Take out Free play")
  expect titles(tab) == []
}

test "a copied link opens the same recipe for a friend, and changes nothing of theirs" {
  set_time_limit(120s)
  tab = open_workshop()
  make_frame(tab)
  tab.click("Put it in the window")
  tab.click("Copy link")
  (_, query) = (tab.copied() else "").cut('?')
  expect query == "piece=frame_15.45.6_35.-45.6_65.45.6_85.-45.6"
  friend = open_tab("/?{query else ""}", browser: "friend")
  expect listed(friend, ".recipe") == listed(tab, ".recipe")
  expect friend.texts(css(".recipe .sum")) == ["15 + 20 + 30 + 20 + 15 = 100 cm"]

  // The frame's right side is 38 cm across a portrait of 46 cm.
  box = friend.bounding_box(css(".recipe canvas"))
  side = friend.color_at(css(".recipe canvas"), box.width * 0.826, box.height * 0.62)
  expect side.a == 255 and side.r > side.g > side.b
  friend.click("Close the recipe")
  expect sum(friend) == "One whole loaf, 100 cm"
    and friend.texts(css(".window-button .badge")) == ["0"]
  friend.reload()
  expect friend.count(css(".recipe")) == 0
}

test "a recipe with every cut that fits can be read and put on the bench" {
  set_time_limit(120s)
  cuts = List.filled_by(139, i => "_{i + 6}.15.1").join("")
  tab = open_tab("/?piece=free{cuts}")
  expect tab.is_visible("139 cuts in a 150 cm loaf")
  tab.click("Put it on the bench")
  expect tab.count(css(".cut-number")) == 139 and sum(tab) == "140 pieces, 150 cm in all"
}

test "a link to an unfinished piece says so" {
  tab = open_tab("/?piece=knot_40.45.6")
  expect tab.is_visible("That link doesn't lead to a finished piece.")
  expect tab.count(css(".recipe")) == 0
}

test "a link whose cuts don't fit is refused" {
  tab = open_tab("/?piece=free_20.45.6_22.30.{each(3, 0)}")
  expect tab.is_visible("That link doesn't lead to a finished piece.")
  expect tab.count(css(".recipe")) == 0
}

test "a link whose cuts only just fit opens with those cuts" {
  tab = open_tab("/?piece=free_20.45.6_23.30.3")
  expect tab.texts(css(".recipe .sum")) == ["20 + 3 + 127 = 150 cm"]
}

// The first has its cuts out of order, which isn't how this page would save it.
test "taking a piece out leaves another's saved recipe as it was made" {
  tab = open_workshop()
  store_window(tab, ["free_43.30.3_40.45.6", "free_40.-30.5"])
  tab.click("Shop window")
  tab.click(in_row("1 cut in a 150 cm loaf", "Take out Free play"))
  expect stored_window(tab) == as_stored(["free_43.30.3_40.45.6"])
}

// They're a piece whose cuts don't fit, an unfinished one, one that's oddly spelled, and one from a
// later page.
test "nothing that's done to one piece changes what's saved of the others" {
  set_time_limit(120s)
  others = ["free_40.45.6_42.30.3", "knot_040.45.6", "free_20.+45.6_60.45.1", "wreath_40.45.6"]
  tab = open_workshop()
  store_window(tab, others)
  for label in ["Free play", "Heart"] { tab.click(label) }

  take_out = in_row("8 cuts in a 150 cm loaf", "Take out Free play")
  for step in ["Put it in the window", "Close the recipe", "Shop window", take_out, "Put it back"] {
    tab.click(step)
    expect stored_window(tab).ends_with(as_stored(others).cut('[').1 else panic("it has a list"))
  }

  expect titles(tab).size == 2
}

const joining =
  "Take the pieces apart, and join them again one at a time from the heel, each at its twist."

// It's the baker's knot, with its cuts at 69 cm and 171 cm moved outward by 1 cm.
test "a knot with a 5 mm gap is finished, and its recipe joins the pieces one at a time" {
  tab = open_draft(
    "knot_9.-45.6_23.45.8_38.-45.3_51.30.6_68.-45.6_83.45.8_98.-45.3_111.30.6_129.-45.6_143.45.8_158.-45.3_172.30.6"
  )
  expect readings(tab) == ["0.5 cm apart", "0° off", "a true knot"]
  tab.click("Put it in the window")
  expect tab.has_text(css(".recipe .method"), joining)
}

// Nothing checks that any piece can be twisted into place, so no recipe may ask for that.
test "every challenge's recipe cuts first and then joins the pieces, on the screen and on paper" {
  set_time_limit(120s)
  challenge = each(Challenge.frame, :spiral, :knot, :free)
  piece: Text = if challenge == :free {
    "free_40.-30.5"
  } else {
    code.write(challenge, challenge.bakers_loaf())
  }

  tab = open_tab("/?piece={piece}")
  for is_printing in [false, true] {
    tab.set_printing(is_printing)
    (before, after) = tab.texts(css(".recipe .method")).join("").cut_text(joining)
    expect after is not none and before.contains("make every cut") and not before.contains("twist")
  }
}

// The window is the size of a sheet of paper, inside its margins.
test "a printed recipe takes one sheet, with no blank one after it" {
  tab = open_tab("/?piece=frame_15.45.6_35.-45.6_65.45.6_85.-45.6")
  tab.resize(740, 980)
  tab.set_printing(true)
  for box in tab.bounding_boxes(css("html, .recipe")) { expect box.y + box.height <= 980.0 }
}

// The bench has a long list of its own, which mustn't add to the paper.
test "a printed recipe lists every piece, and uses no more paper than it needs" {
  set_time_limit(120s)
  (count, height) = (each(1, 40), each(980, 500))
  tab = open_tab("/?piece=free{List.filled_by(count, i => "_{i + 6}.15.1").join("")}")
  cuts = List.filled_by(20, i => "_{i + 6}.15.0").join("")
  store_drafts(tab, ["frame{cuts}"])
  tab.resize(740, height)
  tab.set_printing(true)
  expect listed(tab, ".recipe").size == count + 1
  recipe = tab.bounding_box(css(".recipe"))
  expect tab.bounding_box(css("html")).height <= max(recipe.y + recipe.height, F64(height))
}

fn recipe_buttons(tab: BrowserTab) -> List<Text> {
  tab.texts(css(".recipe button:not([aria-label='Close the recipe'])"))
}

test "the knot's recipe leads on to free play" {
  tab = open_draft(tied_knot)
  expect tab.is_visible("Magnifique !")
  tab.click("Put it in the window")
  expect recipe_buttons(tab) == ["Print", "Copy link", "Next: Free play"]
  tab.click("Next: Free play")
  expect sum(tab) == "One whole loaf, 150 cm"
}

test "a piece from free play gets no applause, and its recipe leads nowhere" {
  tab = open_draft("free_40.-30.5")
  expect not tab.is_visible("Magnifique !")
  tab.click("Put it in the window")
  expect recipe_buttons(tab) == ["Print", "Copy link"]
}
