import test_tabs
import ./picture/geometry { at }
import ./rules/player
import ./visits { color_at, open_game, shows_wood }

with test_tabs

test "the river runs below the sky" {
  tab = open_game(player.play(4, 0))
  (sky, river) = (color_at(tab, at(0.0, -370.0)), color_at(tab, at(0.0, 400.0)))
  expect sky.b > 180 and river.r < 80 and river.g > 100
}

test "a root is drawn in each gap that has one, and in no other" {
  tab = open_game(player.play(4, 3))

  // This puts away the golden line that marks where a root could be led.
  tab.click("Clear rot")
  test_tabs.wait(300ms)
  deck = List.filled_by(7, i => shows_wood(tab, 9 + i, 10 + i))
  expect deck == [true, true, true, false, true, true, true]
  expect shows_wood(tab, 0, 1) and not shows_wood(tab, 7, 8) and not shows_wood(tab, 18, 19)
}
