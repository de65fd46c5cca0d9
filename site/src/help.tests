import test_tabs { css, role, wait }
import ./rules/games
import ./visits { open_game, saved_jobs }

with test_tabs

test "the game's keys do nothing while the help is open" {
  tab = open_game(games.deck_years(2))
  tab.press("?")
  expect tab.is_visible("How to grow a bridge")
  tab.press("n")
  tab.press("escape")
  expect tab.count(role(:dialog)) == 0 and tab.texts(css(".date")) == ["Year 3 Dry season"]
}

test "the help explains the marks and Prop up, and P does nothing behind it" {
  tab = open_game(games.deck_years(6))
  tab.press("?")
  for words in [
    "red triangle", "amber diamond", "The almanac counts", "Prop up, or P", "lit in blue",
    "would die anyway",
  ] {
    expect tab.has_text(role(:dialog), words)
  }

  tab.press("p")
  expect saved_jobs(tab).is_empty()
}

test "the help has a line for Cut" {
  tab = open_game(games.new_game())
  tab.press("?")
  expect tab.texts(css(".help li")).last()
    == "Cut away a root that you don't want, unless others live by it. A drag cuts nothing."
}

test "starting again asks first, and empties the album" {
  tab = open_game(games.deck_years(6))
  tab.click("Help")
  tab.click("Start in a new gorge")
  tab.click("Stay")
  expect tab.texts(css(".date")) == ["Year 7 Dry season"]
  tab.click("Start in a new gorge")
  tab.click("Start again")
  expect tab.texts(css(".date")) == ["Year 1 Dry season"]
  tab.click("Album")
  expect tab.count(css(".blank")) == 5
}

test "starting again in the middle of a year doesn't bring the old bridge's photo" {
  tab = open_game(games.deck_years(5))
  tab.click("Let the year pass")
  for button in ["Help", "Start in a new gorge", "Start again"] { tab.click(button) }
  wait(12s)
  expect tab.count(role(:dialog)) == 0 and tab.texts(css(".date")) == ["Year 1 Dry season"]
}

test "starting again in another tab doesn't bring the old bridge's photo to this one" {
  set_time_limit(120s)
  tab = open_game(games.deck_years(5))
  other = test_tabs.open_tab("/")
  other.set_frame_rate(4)
  tab.click("Let the year pass")
  for button in ["Help", "Start in a new gorge", "Start again"] { other.click(button) }
  wait(12s)
  expect tab.count(role(:dialog)) == 0 and tab.texts(css(".date")) == ["Year 1 Dry season"]
}
