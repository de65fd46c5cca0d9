import test_tabs { css, open_tab }

with test_tabs

test "the river runs below the sky" {
  tab = open_tab("/")
  (sky, river) =
    (tab.color_at(css("#gorge"), 640.0, 10.0), tab.color_at(css("#gorge"), 640.0, 790.0))
  expect sky.b > 180 and river.r < 80 and river.g > 100
}
