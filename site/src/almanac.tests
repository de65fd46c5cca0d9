import test_tabs { BrowserTab, css, wait }
import ./rules/games
import ./rules/places { d }
import ./rules/player
import ./visits { click_gap, open_game }

with test_tabs

fn forecasts(tab: BrowserTab) -> List<Text> { tab.texts(css(".forecast")) }

test "the count of amber roots follows each job and undo" {
  tab = open_game(games.year_six())
  expect forecasts(tab) == ["This monsoon steady", "The next heavy 8 at risk"]
  tab.click("Bamboo")
  click_gap(tab, d(3))
  expect forecasts(tab) == ["This monsoon steady", "The next heavy 7 at risk"]
  tab.click("Undo")
  expect forecasts(tab) == ["This monsoon steady", "The next heavy 8 at risk"]
}

test "the count of red roots waits for the film to end, so as not to give away its spores" {
  tab = open_game(games.year_six())
  tab.click("Let the year pass")
  expect forecasts(tab) == ["This monsoon steady", "The next heavy 8 at risk"]
  tab.click("Skip ahead")
  wait(500ms)
  tab.press("escape")
  expect forecasts(tab) == ["This monsoon heavy 9 at risk", "The next heavy"]
}

test "the almanac foretells two monsoons" {
  tab = open_game(player.first_years(5))
  expect tab.texts(css(".forecast")) == ["This monsoon steady", "The next heavy 5 at risk"]
}
