import test_tabs { wait }
import ./rules/games
import ./rules/places { h }
import ./visits { click_gap, open_game }

test "sound is off at first, stays on once it's chosen, and plays through a year" with test_tabs {
  tab = open_game(games.deck_years(5))
  expect tab.attribute("Sound", "aria-pressed") == "false"
  tab.click("Sound")
  tab.reload()
  expect tab.attribute("Sound", "aria-pressed") == "true"
  click_gap(tab, h(1))
  tab.click("Let the year pass")
  wait(6s)
  expect tab.is_visible("Crossing now")
}
