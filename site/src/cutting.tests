// The Cut tool, as a player uses it.
import random
import test_tabs { css }
import ./notes
import ./picture/geometry
import ./picture/layout { gap_middle }
import ./rules/diary { Diary }
import ./rules/forecast { Forecast }
import ./rules/games
import ./rules/lattice
import ./rules/places { d, h, jobs_of, upper_brace }
import ./rules/player
import ./visits {
  click_at, click_gap, days_left, deck_ringed, east_end, gorge, mark_shown, note_at, note_shown,
  open_game, pass_year_without_film, pixel_of, point_to, saved_jobs, shows_wood, wait_for_a_frame,
  west_end,
}

with test_tabs

test "a root that's cut is gone, and its place can be led again that year" {
  set_time_limit(120s)
  tab = open_game(games.new_game())
  click_gap(tab, d(1))
  tab.press("6")
  wait_for_a_frame()
  expect shows_wood(tab, d(1), along: 0.15)
  click_gap(tab, d(1))
  expect tab.texts(css(".note strong")) == ["Deck root, not yet grown"]
  click_gap(tab, d(4))
  wait_for_a_frame()
  expect tab.texts(css(".refusal")) == ["There's no root there yet."]
  expect not shows_wood(tab, d(1), along: 0.15) and days_left(tab) == "3 days left"
  tab.press("1")
  click_gap(tab, d(1))
  for _ in 0..2 {
    point_to(tab, gap_middle(d(1)))
    expect tab.texts(css(".note strong")) == ["Deck root, bears 2 kg"]
    expect days_left(tab) == "1 day left"
    tab.reload()
  }
}

test "a cut needs a day, and Enter cuts where a drag doesn't" {
  set_time_limit(120s)
  led = jobs_of(:lead, [d(1), d(7), h(1)])
  tab = open_game(Diary { jobs: led })
  tab.click("Cut")
  click_gap(tab, d(1))
  expect tab.texts(css(".refusal")) == ["There aren't enough days left this year."]
  expect saved_jobs(tab) == led
  pass_year_without_film(tab)

  // The second drag ends where it began, on the root's middle.
  for path in [
    [west_end(d(1)), east_end(d(1))][..],
    [gap_middle(d(1)), east_end(d(1)), gap_middle(d(1))],
  ] {
    point_to(tab, path[0])
    tab.pointer_down()
    for point in path[1..] { point_to(tab, point) }
    tab.pointer_up()
  }

  expect days_left(tab) == "6 days left" and tab.count(css(".refusal")) == 0
  for key in ["right", "left", "enter"] { tab.press(key) }
  expect saved_jobs(tab) == jobs_of(:cut, [d(1)]) and days_left(tab) == "5 days left"
}

test "a tap cuts, and a finger's drag doesn't" {
  tab = open_game(games.deck_years(1))
  tab.click("Cut")
  (middle, tip) = (pixel_of(tab, gap_middle(d(1))), pixel_of(tab, east_end(d(1))))
  tab.finger_down(gorge(), middle.x, middle.y)
  tab.finger_move(gorge(), tip.x, tip.y)
  tab.finger_up()
  expect saved_jobs(tab).is_empty()
  tab.finger_down(gorge(), middle.x, middle.y)
  tab.finger_up()
  expect saved_jobs(tab) == jobs_of(:cut, [d(1)])
}

test "a root that others live by has no marker, and says why, until they've been cut" {
  set_time_limit(120s)
  tab = open_game(games.deck_years(2))
  tab.set_reduced_motion(true)
  tab.click("Cut")
  expect deck_ringed(tab) == [d(2), d(6)]
  click_gap(tab, d(1))
  expect tab.texts(css(".refusal"))
    == ["Other roots live by that one, and would die without it. Cut them first."]
  expect days_left(tab) == "6 days left"
  click_gap(tab, d(2))
  expect deck_ringed(tab) == [d(1), d(6)]
  click_gap(tab, d(1))
  expect saved_jobs(tab) == jobs_of(:cut, [d(2), d(1)])
}

test "a click near the end of a root that can't be cut leaves the brace beside it" {
  set_time_limit(120s)
  brace = upper_brace(2)
  tab = open_game(Diary {
    years: [jobs_of(:lead, [d(1), h(1)]), jobs_of(:lead, [d(2), brace]), []],
  })

  tab.resize(1280, 800)
  tab.press("6")
  click_at(tab, geometry.at(351.0, 397.0))
  expect tab.has_text(css(".game"), "Other roots live by that one")
  expect days_left(tab) == "6 days left"
  click_gap(tab, brace)
  expect saved_jobs(tab) == jobs_of(:cut, [brace]) and days_left(tab) == "5 days left"
}

test "a double click cuts one root" {
  set_time_limit(120s)
  tab = open_game(Diary { years: games.finished_game().years[..20] })
  tab.resize(1280, 800)
  tab.press("6")
  tab.point_at(gorge(), 602.0, 415.0)
  tab.double_click(gorge())
  expect saved_jobs(tab) == jobs_of(:cut, [d(4)]) and days_left(tab) == "8 days left"
  expect tab.texts(css(".refusal")) == ["There's no root there yet."]
}

// Each game has places that are empty, that can be cut and that can't, side by side.
test "a click anywhere along a place cuts that root or none, as its note showed beforehand" {
  set_time_limit(120s)
  (seed, diary) = each((1, games.year_seven()), (2, player.first_years(12)))
  (tab, game) = (open_game(diary), diary.game())
  var dice = random.new(seed)
  for _ in 0..30 {
    gap = dice.below(lattice.gap_count)
    along = [0.03, 0.1, 0.2, 0.8, 0.9, 0.97][dice.below(6)]

    // Cut is taken up while the pointer rests where another tool has chosen.
    tab.press("{1 + dice.below(5)}")
    point_to(tab, layout.gap_curve(gap).point(along))
    tab.press("6")
    note = notes.note_on(game.bridge, gap, Forecast.of(game))
    expect note_shown(tab)[..2] == [note.title, note.facts.join(" ")]
    for _ in 0..2 {
      tab.pointer_down()
      tab.pointer_up()
    }

    expect saved_jobs(tab) == jobs_of(:cut, [gap]).filter(job => game.refusal_of(job) is none)
    tab.press("ctrl+z")
  }
}

test "taking up Cut keeps a place that the keys chose, wherever the pointer rests" {
  tab = open_game(games.deck_years(1))
  point_to(tab, gap_middle(d(7)))
  for key in ["4", "right", "6", "enter"] { tab.press(key) }
  expect saved_jobs(tab) == jobs_of(:cut, [d(1)])
}

test "the keeper stops asking to twist a root that's cut, and Undo brings it back" {
  set_time_limit(120s)
  (tab, brace) = (open_game(games.loose_brace()), upper_brace(1))
  before = note_at(tab, brace)
  expect before[1].contains("Its tip is loose") and before[1].contains("It has 18 kg of wood")
  expect tab.has_text(css(".advice"), "Twist them together")
  expect tab.texts(css(".tool-twist .waiting")) == ["1"]
  tab.click("Cut")
  click_gap(tab, brace)
  expect days_left(tab) == "5 days left" and tab.count(css(".tool-twist .waiting")) == 0
  expect tab.has_text(css(".advice"), "Lead the deck on from both banks")
  tab.click("Undo")
  expect note_at(tab, brace) == before and days_left(tab) == "6 days left"
}

test "nothing asks for a twist, or promises a fusion, where the wood has been cut away" {
  set_time_limit(120s)
  brace = upper_brace(1)
  tab = open_game(games.loose_brace(jobs: jobs_of(:twist, List.filled(each(0, 1), brace))))
  tab.click("Cut")
  click_gap(tab, h(1))
  note = note_at(tab, brace)
  expect note[0].ends_with("18 kg")
  expect note[1].starts_with("The wood that its tip met has been cut away. It has")
  expect tab.count(css(".tool-twist .waiting, .at-risk")) == 0
  expect tab.has_text(css(".advice"), "Lead the deck on from both banks")
}

test "a cut takes the root's stone, and opens its triangle" {
  set_time_limit(120s)
  brace = upper_brace(1)
  var diary = games.loose_brace(jobs: jobs_of(:twist, [brace]) + jobs_of(:bamboo, [brace]))
  for _ in 0..2 { diary.end_year() }
  tab = open_game(diary)
  expect note_at(tab, h(1))[0] == "Handrail, bears 40 kg"
  expect tab.has_text(css(".note"), "from 1 triangle")
  tab.click("Stone")
  click_gap(tab, brace)
  expect tab.has_text(css(".note"), "for its stone")
  tab.click("Cut")
  click_gap(tab, brace)
  expect tab.texts(css(".note strong")) == ["Upper brace, not yet grown"]
  note = note_at(tab, h(1))
  expect note[0] == "Handrail, bears 34 kg" and note[1].starts_with("It has 34 kg of wood.")
  expect days_left(tab) == "4 days left"
}

test "the almanac and the marks drop an amber root that's cut" {
  tab = open_game(games.year_six())
  expect tab.texts(css(".forecast")) == ["This monsoon steady", "The next heavy 8 at risk"]
  tab.click("Cut")
  click_gap(tab, h(5))
  wait_for_a_frame()
  expect tab.texts(css(".forecast")) == ["This monsoon steady", "The next heavy 7 at risk"]
  expect [h(4), h(5)].map(gap => mark_shown(tab, gap)) == [:amber, none]
  expect days_left(tab) == "5 days left"
}

test "cutting the deck parts the banks, until that's undone after a reload" {
  set_time_limit(120s)
  tab = open_game(games.year_seven())
  panels = css(".at-risk, .bearing, .days")
  expect tab.texts(panels) == ["9 at risk", "The bridge bears 26 kg", "7 days left"]
  tab.click("Cut")
  click_gap(tab, d(4))
  expect tab.texts(panels) == ["8 at risk", "The banks aren't joined", "6 days left"]
  tab.reload()
  tab.click("Undo")
  expect tab.texts(panels) == ["9 at risk", "The bridge bears 26 kg", "7 days left"]
}

test "the year's report doesn't count a cut" {
  // Left alone, this brace fuses in year 4, and nothing else happens.
  brace = upper_brace(1)
  var diary = games.loose_brace(jobs: jobs_of(:twist, [brace]) + jobs_of(:bamboo, [brace]))
  diary.end_year()
  (cuts, reports) = each((0, 1), (1, 0))
  tab = open_game(Diary { ..diary, jobs: jobs_of(:cut, List.filled(cuts, brace)) })
  pass_year_without_film(tab)
  expect tab.texts(css(".date")) == ["Year 5 Dry season"] and tab.count(css(".toast")) == reports
}
