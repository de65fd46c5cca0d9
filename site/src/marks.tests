// The marks and markers on the canvas, read back by their pixels.
import math
import test_tabs { BrowserTab, TestColor, css, wait }
import ./picture/geometry { Point, at }
import ./picture/layout { gap_middle }
import ./rules/diary { Diary }
import ./rules/games
import ./rules/lattice { gaps_where }
import ./rules/places { d, deck_places, h, jobs_of, upper_brace }
import ./rules/work { Job }
import ./visits {
  click_gap, color_at, gorge, is_amber, is_red, label_point, mark_shown, note_at, open_game,
  pass_year_without_film, pixel_of, wait_for_a_frame,
}

with test_tabs

test "amber diamonds turn to red triangles when the year passes" {
  set_time_limit(120s)
  tab = open_game(games.year_six())
  (foot, corner) = (gap_middle(d(3)) + at(0.0, 8.5), gap_middle(d(3)) + at(8.0, 6.0))
  expect [d(2), d(3), d(6), h(8)].map(gap => mark_shown(tab, gap)) == [none, :amber, none, :amber]
  expect is_amber(color_at(tab, foot)) and not is_amber(color_at(tab, corner))
  tab.press("n")
  tab.reload()
  wait_for_a_frame()
  expect [d(2), d(3), d(6), h(8)].map(gap => mark_shown(tab, gap)) == [none, :red, :red, :red]
  expect is_red(color_at(tab, corner)) and not is_red(color_at(tab, foot))
}

// Whether 12 pixels of the color could lie side by side here, judging by the two at their ends.
fn is_12_px_wide(tab: BrowserTab, middle: Point, is_it: fn(TestColor) -> Bool) -> Bool {
  [-6.0, 5.0].all(across => is_it(tab.color_at(gorge(), middle.x.round() + across, middle.y)))
}

test "each red mark and each of Lead's markers shows 12 px wide, clear of the tags" {
  set_time_limit(120s)
  (width, base_of_mark) = each((390, 3.5), (1280, 5.0))
  tab = open_game(games.year_seven())
  tab.resize(width, 800)
  wait(600ms)
  for gap in [d(3), d(4), d(5), d(6), h(3), h(4), h(5), h(7), h(8)] {
    expect is_12_px_wide(tab, pixel_of(tab, gap_middle(gap)) + at(0.0, base_of_mark), is_red)
  }

  game = games.year_seven().game()
  sprouts = gaps_where(gap => game.refusal_of(Job { task: :lead, gap }) is none)
  expect sprouts.size == 31
  for gap in sprouts {
    expect is_12_px_wide(tab, pixel_of(tab, gap_middle(gap)), it => it.r > 195 and it.b > 170)
  }
}

test "a twist's dial shows whole beside its mark and its ring" {
  set_time_limit(120s)
  (width, rim) = each((390, 4.5), (1280, 8.5))
  brace = upper_brace(14)
  tab = open_game(Diary {
    years: [jobs_of(:lead, [h(8)]), jobs_of(:lead, [brace]), [], []],
    jobs: jobs_of(:twist, [brace]),
  })

  expect mark_shown(tab, brace) == some(:red)
  tab.click("Bamboo")
  tab.resize(width, 800)
  wait(600ms)
  center = pixel_of(tab, label_point(tab, brace))
  for pixel in geometry.sample(8, turn => center + geometry.polar(turn * math.tau, rim)) {
    color = tab.color_at(gorge(), pixel.x, pixel.y)
    expect (color.r, color.g, color.b) == (27, 51, 40)
  }
}

// The seventh monsoon pulls with 40 kg. The middle root has 26 kg of wood and the two beside it
// have 34, and footsteps add 3 to each in the spring. The next to the east has 40, but it's
// rotting.
test "a warning marks each root that the monsoon will snap, and bamboo lifts it" {
  set_time_limit(120s)
  tab = open_game(games.deck_years(6))
  wait_for_a_frame()
  expect deck_places.filter(gap => mark_shown(tab, gap) == some(:red)) == [d(3), d(4), d(5), d(6)]
  expect note_at(tab, d(4)).last() == "This monsoon will snap it."
  tab.click("Clear rot")
  click_gap(tab, d(6))
  tab.click("Bamboo")
  click_gap(tab, d(3))
  click_gap(tab, d(4))
  wait_for_a_frame()
  expect deck_places.filter(gap => mark_shown(tab, gap) == some(:red)) == [d(5)]
  pass_year_without_film(tab)
  expect tab.has_text(css(".toast"), "Year 7: 1 root snapped")
  expect tab.texts(css(".bearing")) == ["The banks aren't joined"]
}
