// The kg tags and the twists' dials, as they're drawn on the canvas.
import math
import test_tabs { BrowserTab, css, wait }
import ./picture/brush { Pen }
import ./picture/geometry { Point, at, polar }
import ./picture/lettering { Lettering }
import ./rules/diary { Diary }
import ./rules/games
import ./rules/places { d, deck_places, h, jobs_of, upper_brace }
import ./rules/player
import ./visits {
  click_gap, color_at, label_point, open_game, pass_year_without_film, wait_for_a_frame,
}

data UnseenLettering {}

UnseenLettering is Lettering {
  fn write(self, _pen: Pen, _text: Str, _center: Point, _size: F64, _color: Str) {}
}

// Each different thing that the next frames write, and where, apart from the warnings.
fn figures() -> List<(Text, Point)> {
  wait_for_a_frame()
  earlier = Lettering.write.calls.size
  wait(500ms)
  var written = List<(Text, Point)>()
  for call in Lettering.write.calls[earlier..] {
    figure: (Text, Point) = (call.args.text, call.args.center)
    if call.args.text != "!" and not written.has(figure) { written.push(figure) }
  }

  written
}

fn deck_tags(tab: BrowserTab, loads: [Int; 7]) -> List<(Text, Point)> {
  List.filled_by(7, i => ("{loads[i]} kg", label_point(tab, d(i + 1))))
}

// Each root sprouted with 2 kg of wood, and has put on 8 a year. The sixth had 40 when it began to
// rot, and has lost a quarter of that.
test "each tag says what its own root could carry, less its rot and its stone"
    with test_tabs, Lettering = UnseenLettering {} {
  set_time_limit(120s)
  tab = open_game(games.deck_years(6))
  expect figures() == deck_tags(tab, [50, 42, 34, 26, 34, 30, 50])
  tab.click("Stone")
  click_gap(tab, d(2))
  expect figures() == deck_tags(tab, [50, 32, 34, 26, 34, 30, 50])
  tab.click("Undo")
  expect figures() == deck_tags(tab, [50, 42, 34, 26, 34, 30, 50])
}

test "on a braced bridge, the lowest tag is what the bridge bears"
    with test_tabs, Lettering = UnseenLettering {} {
  set_time_limit(120s)
  tab = open_game(player.whole_game())
  loads = figures().filter_map(((text, _)) => text.strip_suffix(" kg")?.to_int())
  expect loads.size >= 7 and loads.all(load => load >= 600)
  expect tab.texts(css(".bearing")) == ["The bridge bears {loads.min() else 0} kg"]
}

test "each dial counts down its own twist's seasons, and goes when it fuses"
    with test_tabs, Lettering = UnseenLettering {} {
  set_time_limit(120s)
  tab = open_game(Diary {
    years: [
      jobs_of(:lead, [h(1), upper_brace(1), h(8)]),
      jobs_of(:twist, [upper_brace(1)]) + jobs_of(:lead, [upper_brace(14)]),
    ],
  })

  older = label_point(tab, upper_brace(1))
  expect figures() == [("2", older)]
  tab.click("Twist")
  click_gap(tab, upper_brace(14))
  newer = label_point(tab, upper_brace(14))
  expect figures() == [("6", newer), ("2", older)]
  pass_year_without_film(tab)
  expect figures() == [("2", newer)]
}

// Which pixels of a small patch on the deck's dial have the cream that its figure is in.
fn dial_ink(tab: BrowserTab) -> List<Bool> {
  wait_for_a_frame()
  center = label_point(tab, d(4))
  List.filled_by(49, i => color_at(tab, center + at(F64(i % 7 - 3), F64(i / 7 - 3) * 1.4)).b > 140)
}

// The tests above stand in for the real lettering. This one doesn't know the digits' shapes, which
// depend on the machine's fonts.
test "a figure's ink reaches the canvas, and is different for another figure" with test_tabs {
  set_time_limit(120s)
  six = dial_ink(open_game(Diary { ..games.deck_years(4), jobs: jobs_of(:twist, [d(4)]) }))
  two = dial_ink(open_game(games.deck_years(5)))
  expect six != two
  for patch in [six, two] { expect patch.has(true) and patch.has(false) }
}

test "a tag's figure stands out from its paper, whether that's amber or green" with test_tabs {
  set_time_limit(120s)
  for (diary, is_amber) in [(games.deck_years(6), true), (player.first_years(9), false)] {
    tab = open_game(diary)
    center = label_point(tab, d(1))
    expect (color_at(tab, center + at(-21.0, 0.0)).r > 200) == is_amber
    across = List.filled_by(25, i => color_at(tab, center + at(F64(i - 12), 0.0)))
    expect across.any(it => it.r < 100) and across.any(it => it.r > 180)
  }
}

test "the tags tell the roots that could carry the next party from those that couldn't"
    with test_tabs {
  var diary = games.deck_years(6)
  diary.years.push(jobs_of(:bamboo, [d(3), d(4), d(5)]) + jobs_of(:clear, [d(6)]))
  diary.years.push([])
  tab = open_game(diary)
  is_amber = deck_places.map(gap => color_at(tab, label_point(tab, gap) + at(-20.0, 0.0)).r > 200)

  // Two years of footsteps have brought the end roots to 74 kg, and no other past 66.
  expect is_amber == [false, true, true, true, true, true, false]

  // A stone takes 10 kg from that.
  tab.click("Stone")
  click_gap(tab, d(1))
  wait_for_a_frame()
  expect color_at(tab, label_point(tab, d(1)) + at(-20.0, 0.0)).r > 200
}

test "a twist's dial is two thirds full after four seasons" with test_tabs {
  tab = open_game(games.deck_years(5))
  center = label_point(tab, d(4))
  is_filled = [0.1, 0.55, 0.85].map(
    turn => color_at(tab, center + polar((turn - 0.25) * math.tau, 9.0)).r > 180
  )
  expect is_filled == [true, true, false]
}
