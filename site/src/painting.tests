import test_tabs { BrowserTab, wait }
import ./picture/geometry { at }
import ./picture/layout
import ./rules/diary { Diary }
import ./rules/games
import ./rules/lattice
import ./rules/places { d, deck_places, h, jobs_of, keel, upper_brace }
import ./rules/player
import ./visits { click_gap, color_at, open_game, shows_wood, wait_for_a_frame }

with test_tabs

test "the river runs below the sky" {
  tab = open_game(games.new_game())
  (sky, river) = (color_at(tab, at(0.0, -370.0)), color_at(tab, at(0.0, 400.0)))
  expect sky.b > 180 and river.r < 80 and river.g > 100
}

test "a root is drawn in each gap that has one, and in no other" {
  tab = open_game(player.first_years(3))

  // This puts away the golden line that marks where a root could be led.
  tab.click("Clear rot")
  wait_for_a_frame()
  deck = deck_places.map(gap => shows_wood(tab, gap))
  expect deck == [true, true, true, false, true, true, true]
  expect shows_wood(tab, h(1)) and not shows_wood(tab, h(8)) and not shows_wood(tab, keel(2))
}

test "the gorge keeps still for someone who has asked for less motion" {
  tab = open_game(games.new_game())
  mist = List.filled_by(5, i => at(-200.0 + F64(i) * 100.0, 75.0))
  for is_reduced in [false, true] {
    tab.set_reduced_motion(is_reduced)
    wait(500ms)
    before = mist.map(point => color_at(tab, point))
    wait(3s)
    expect (mist.map(point => color_at(tab, point)) == before) == is_reduced
  }
}

test "a root is drawn as soon as it's led, and goes when that's undone" {
  tab = open_game(games.new_game())
  click_gap(tab, upper_brace(1))
  tab.click("Clear rot")
  wait_for_a_frame()
  expect shows_wood(tab, upper_brace(1), along: 0.15)
  tab.click("Undo")
  wait_for_a_frame()
  expect not shows_wood(tab, upper_brace(1), along: 0.15)
}

// Whether the color is anywhere along the middle of a deck root, at this height above its line.
fn deck_shows(
  tab: BrowserTab,
  gap: lattice.Gap,
  height: F64,
  is_it: fn(test_tabs.TestColor) -> Bool,
) -> Bool {
  curve = layout.gap_curve(gap)
  geometry
    .sample(8, t => curve.point(0.2 + t * 0.6) - at(0.0, height))
    .any(point => is_it(color_at(tab, point)))
}

test "a stone, rot and new bamboo are each drawn on their own root" {
  set_time_limit(120s)
  jobs = jobs_of(:stone, [d(1)]) + jobs_of(:bamboo, [d(2)])
  tab = open_game(Diary { ..games.deck_years(6), jobs })
  roots = [d(1), d(2), d(6)]
  expect roots.map(gap => deck_shows(tab, gap, 8.0, it => (it.r, it.g, it.b) == (169, 178, 176)))
    == [true, false, false]
  expect roots.map(gap => deck_shows(tab, gap, -6.5, it => (it.r, it.g, it.b) == (176, 208, 84)))
    == [false, true, false]
  expect roots.map(gap => deck_shows(tab, gap, 0.0, it => it.r < 80 and it.g < it.b < 100))
    == [false, false, true]
}
