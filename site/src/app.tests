import test_tabs { css, open_tab }

with test_tabs

test "the baker's frame is bread around a picture" {
  tab = open_tab("/")
  expect tab.count(css("canvas")) == 4
  middle = tab.color_at(css("canvas:first-of-type"), 310.0, 160.0)
  expect middle.b > middle.r
  side = tab.color_at(css("canvas:first-of-type"), 120.0, 240.0)
  expect side.r > side.g > side.b
}
