import json
import test_tabs { css, role, wait }
import ./picture/geometry { at }
import ./rules/diary { Diary }
import ./rules/games
import ./rules/places { d, h, jobs_of }
import ./visits { click_gap, color_at, days_left, open_game, saved_jobs, shows_wood }

with test_tabs

test "a year plays its four seasons, and the root that was led grows across its gap" {
  tab = open_game(games.new_game())
  click_gap(tab, d(1))
  expect not shows_wood(tab, d(1), along: 0.8)
  clear_sky = color_at(tab, at(0.0, -300.0))
  tab.click("Let the year pass")
  expect tab.texts(css(".date")) == ["Year 1 Spring"]
  wait(2s)
  expect tab.texts(css(".date")) == ["Year 1 Monsoon"]
  expect color_at(tab, at(0.0, -300.0)).r < clear_sky.r - 30
  wait(3s)
  expect tab.texts(css(".date")) == ["Year 2 Dry season"]
  expect days_left(tab) == "6 days left" and tab.is_disabled("Undo")
  expect shows_wood(tab, d(1), along: 0.8)
}

test "no work is done while the year passes, and a second press only skips ahead" {
  tab = open_game(games.new_game())
  tab.press("n")
  click_gap(tab, d(1))
  tab.click("Skip ahead")
  wait(500ms)
  expect tab.texts(css(".date")) == ["Year 2 Dry season"] and saved_jobs(tab).is_empty()
}

test "holding the key down passes one year" {
  tab = open_game(games.new_game())
  tab.key_down("n")
  for _ in 0..12 {
    wait(500ms)
    tab.key_repeat("n")
  }

  expect tab.texts(css(".date")) == ["Year 2 Dry season"]
}

test "a reload in the middle of a year comes back to its end" {
  tab = open_game(games.new_game())
  tab.click("Let the year pass")
  tab.reload()
  expect tab.texts(css(".date")) == ["Year 2 Dry season"]
}

test "the time-lapse runs from the first year to this one, and changes nothing" {
  tab = open_game(games.deck_years(6))
  click_gap(tab, h(1))
  tab.click("Album")
  tab.click("Watch it grow")
  expect tab.texts(css(".date")) == ["Year 1 Looking back"]
  tab.press("ctrl+z")
  wait(750ms)
  expect tab.texts(css(".date")) == ["Year 2 Looking back"] and not shows_wood(tab, d(4))
  wait(4s)
  expect tab.texts(css(".date")) == ["Year 7 Dry season"] and shows_wood(tab, d(4))
  expect saved_jobs(tab) == jobs_of(:lead, [h(1)])
}

test "a double click on Skip ahead doesn't pass the next year too" {
  tab = open_game(games.new_game())
  tab.click("Let the year pass")
  tab.click(css(".move-on"))
  wait(260ms)
  tab.click(css(".move-on"))
  wait(1s)
  expect tab.texts(css(".date")) == ["Year 2 Dry season"]
}

// The film may end at a first press, or by itself just as the player reaches for the button.
test "a press that just misses any film passes no year, and one after a look at the bridge does" {
  set_time_limit(120s)
  (is_time_lapse, is_skipped) = (each(false, true), each(false, true))
  tab = open_game(games.deck_years(2))
  for button in if is_time_lapse { ["Album", "Watch it grow"][..] } else { ["Let the year pass"] } {
    tab.click(button)
  }

  if is_skipped { tab.press("n") }
  expect test_tabs.becomes_true(6s, () => tab.is_visible("Let the year pass"))
  year = if is_time_lapse { 3 } else { 4 }
  tab.press("n")
  expect tab.texts(css(".date")) == ["Year {year} Dry season"]
  tab.click("Let the year pass")
  expect tab.texts(css(".date")) == ["Year {year} Dry season"]
  wait(500ms)
  tab.click("Let the year pass")
  expect tab.texts(css(".date")) == ["Year {year} Spring"]
}

type Sight = year_film | time_lapse | new_photo

test "whatever's on show goes when another tab leaves the gorge, and stays if it only does a job" {
  set_time_limit(120s)
  sight = each(Sight.all)
  tab = open_game(games.deck_years(if sight == :time_lapse { 6 } else { 5 }))
  match sight {
    :year_film => tab.click("Let the year pass")
    :time_lapse => for button in ["Album", "Watch it grow"] { tab.click(button) }
    :new_photo => for button in ["Let the year pass", "Skip ahead"] { tab.click(button) }
  }

  wait(500ms)
  tab.store(:local, "diary", json.encode(Diary {
    ..games.deck_years(6),
    jobs: jobs_of(:lead, [h(1)]),
  }))

  expect tab.is_visible(if sight == :new_photo { "The first child" } else { "Skip ahead" })
  tab.store(:local, "diary", json.encode(Diary { seed: 5 }))
  expect tab.count(role(:dialog)) == 0 and tab.texts(css(".date")) == ["Year 1 Dry season"]
}
