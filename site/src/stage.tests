import test_tabs
import ./picture/geometry { at }
import ./rules/player
import ./visits { color_at, open_game, shows_wood }

with test_tabs

test "the river runs below the sky" {
  tab = open_game(player.play(4, 0))
  (sky, river) = (color_at(tab, at(0.0, -370.0)), color_at(tab, at(0.0, 400.0)))
  expect sky.b > 180 and river.r < 80 and river.g > 100
}

test "a root is drawn in each gap that has one, and in no other" {
  tab = open_game(player.play(4, 3))

  // This puts away the golden line that marks where a root could be led.
  tab.click("Clear rot")
  test_tabs.wait(300ms)
  deck = List.filled_by(7, i => shows_wood(tab, 9 + i, 10 + i))
  expect deck == [true, true, true, false, true, true, true]
  expect shows_wood(tab, 0, 1) and not shows_wood(tab, 7, 8) and not shows_wood(tab, 18, 19)
}

test "on a phone, held either way, nothing spills over or covers the span" {
  set_time_limit(120s)
  tab = open_game(player.play(4, 21))
  for (width, height) in [(375, 667), (844, 390)] {
    tab.resize(width, height)
    corner = visits.pixel_of(tab, at(-400.0, -95.0))
    size = visits.pixel_of(tab, at(400.0, 105.0)) - corner
    span = test_tabs.BoundingBox { x: corner.x, y: corner.y, width: size.x, height: size.y }
    for panel in tab.bounding_boxes(test_tabs.css(".panel")) {
      expect not panel.overlaps(span) and panel.x >= 0.0 and panel.x + panel.width <= F64(width)
    }
  }
}

test "the gorge keeps still for someone who has asked for less motion" {
  tab = open_game(player.play(4, 0))
  mist = List.filled_by(5, i => at(-200.0 + F64(i) * 100.0, 75.0))
  for is_reduced in [false, true] {
    tab.set_reduced_motion(is_reduced)
    test_tabs.wait(500ms)
    before = mist.map(point => color_at(tab, point))
    test_tabs.wait(3s)
    expect (mist.map(point => color_at(tab, point)) == before) == is_reduced
  }
}

test "a root is drawn as soon as it's led, and goes when that's undone" {
  tab = open_game(player.play(4, 0))
  visits.click_gap(tab, 9, 1)
  tab.click("Clear rot")
  test_tabs.wait(300ms)
  expect shows_wood(tab, 9, 1, along: 0.15)
  tab.click("Undo")
  test_tabs.wait(300ms)
  expect not shows_wood(tab, 9, 1, along: 0.15)
}
