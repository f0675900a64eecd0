import test_tabs { css, open_tab, wait }
import ./playing { finish_by_hints, open_workshop }

with test_tabs

test "the welcome opens on the first visit, and after that when it's asked for" {
  tab = open_tab("/")
  tab.click("Pick up the knife")
  tab.reload()
  expect not tab.is_visible("Pick up the knife")
  tab.click("How to play")
  expect tab.is_visible("Pick up the knife")
}

test "the keys are listed even in a narrow window" {
  tab = open_workshop()
  tab.resize(360, 740)
  tab.click("How to play")
  tab.click("Keyboard")
  expect tab.is_visible("Zoom in") and not tab.overflows_horizontally(css(".welcome"))
}

test "the page fits a phone, even with the longest recipe" {
  set_time_limit(120s)
  tab = open_workshop()
  tab.resize(360, 740)
  tab.click("Closed knot")
  finish_by_hints(tab, 12)
  expect not tab.overflows_horizontally(css("html"))
  tab.click("Put it in the window")
  expect not tab.overflows_horizontally(css(".recipe"))
}

test "the list beside the stage doesn't scroll sideways" {
  expect not open_workshop().overflows_horizontally(css(".side"))
}

test "no run of clicks and reloads breaks the page" {
  set_time_limit(120s)
  open_workshop().run_random_steps(80)
}
