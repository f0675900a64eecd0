import test_tabs { css, open_tab, wait }
import ./playing { finish_by_hints, listed, open_draft, open_workshop }

with test_tabs

test "the welcome opens on the first visit, and after that when it's asked for" {
  tab = open_tab("/")
  tab.click("Pick up the knife")
  tab.reload()
  expect not tab.is_visible("Pick up the knife")
  tab.click("How to play")
  expect tab.is_visible("Pick up the knife")
}

// README.md walks a newcomer through these steps.
test "a first visit leads from the welcome to a frame's recipe, by the chalk marks and the dial" {
  set_time_limit(120s)
  tab = open_tab("/")
  tab.set_frame_rate(5)
  tab.click("Pick up the knife")
  for _ in 0..4 {
    tab.click(css(".chalk-mark:first-of-type"))
    tab.click(css(".dial button", text: "6"))
  }

  expect tab.is_visible("Magnifique !")
  tab.click("Put it in the window")
  expect listed(tab, ".recipe") == [
    "1, 15 cm, 15 cm, 45° right, 6 notches",
    "2, 20 cm, 35 cm, 45° left, 6 notches",
    "3, 30 cm, 65 cm, 45° right, 6 notches",
    "4, 20 cm, 85 cm, 45° left, 6 notches",
    "5, 15 cm, the tip",
  ]
}

test "the keys are listed even in a narrow window" {
  tab = open_workshop()
  tab.resize(360, 740)
  tab.click("How to play")
  tab.click("Keyboard")
  expect tab.is_visible("Zoom in") and not tab.overflows_horizontally(css(".welcome"))
}

test "the page fits a phone, even with the longest recipe" {
  set_time_limit(120s)
  tab = open_workshop()
  tab.resize(360, 740)
  tab.click("Closed knot")
  finish_by_hints(tab, 12)
  expect not tab.overflows_horizontally(css("html"))
  tab.click("Put it in the window")
  expect not tab.overflows_horizontally(css(".recipe"))
}

test "the list beside the stage doesn't scroll sideways" {
  expect not open_workshop().overflows_horizontally(css(".side"))
}

// The columns need 336 pixels. The test's browser hides its scrollbars, so a list that scrolls up
// and down has to leave 15 more for one.
test "no list of cuts scrolls sideways where its columns fit, in any window and at any length" {
  set_time_limit(120s)
  tab = open_draft("free{List.filled_by(each(1, 139), i => "_{i + 6}.15.11").join("")}")
  for has_recipe in [false, true] {
    if has_recipe { tab.click("Put it in the window") }
    for (width, height) in [(1920, 1080), (1280, 800), (900, 500), (700, 900), (390, 800)] {
      tab.resize(width, height)
      expect not tab.overflows_horizontally(css("html, .cut-list, .recipe"))
      if width >= 896 {
        expect not tab.overflows_horizontally(css(".side"))
        expect tab.bounding_box(css(".side .cut-list table")).width >= 336.0 + 15.0
      }
    }
  }
}

test "no run of clicks and reloads breaks the page" {
  set_time_limit(120s)
  open_workshop().run_random_steps(80)
}
