// The page as a whole.
import test_tabs { css }
import ./rules/games
import ./rules/player
import ./visits { click_gap, gorge, open_game }

with test_tabs

// This is the example in README.md.
test "a new player gets the first child across in six years" {
  set_time_limit(120s)
  tab = test_tabs.open_tab("/")
  tab.set_frame_rate(4)
  for jobs in games.deck_years(6).years {
    expect tab.texts(css(".bearing")) == ["The banks aren't joined"]
    for planned in jobs {
      tab.click(tools.label_of(planned.task))
      click_gap(tab, planned.gap)
    }

    tab.click("Let the year pass")
    tab.click("Skip ahead")
    test_tabs.wait(1s)
  }

  expect tab.is_visible("The first child")
}

test "nothing that's pressed at random breaks the page" {
  set_time_limit(120s)
  tab = open_game(player.first_years(9))
  tab.run_random_steps(40)
  expect tab.count(gorge()) == 1
}
