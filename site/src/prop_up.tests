// Prop up, as a player uses it.
import test_tabs { BrowserTab, css }
import ./rules/games
import ./rules/places { d, h, jobs_of, upper_brace }
import ./visits { click_gap, days_left, mark_shown, open_game, saved_jobs, wait_for_a_frame }

with test_tabs

fn at_risk(tab: BrowserTab) -> List<Text> { tab.texts(css(".at-risk")) }

test "P props the amber roots in turn, leaves Lead in hand, and can be undone" {
  set_time_limit(120s)
  tab = open_game(games.year_six())
  for _ in 0..2 { tab.press("p") }
  expect saved_jobs(tab) == jobs_of(:bamboo, [d(3), d(5)])
  expect days_left(tab) == "4 days left" and at_risk(tab) == ["6 at risk"]
  expect tab.attribute("Lead", "aria-pressed") == "true"
  tab.click("Undo")
  wait_for_a_frame()
  expect days_left(tab) == "5 days left" and at_risk(tab) == ["7 at risk"]
  expect [d(3), d(5)].map(gap => mark_shown(tab, gap)) == [none, :amber]
  for _ in 0..5 { tab.click("Prop up") }
  wait_for_a_frame()
  expect saved_jobs(tab) == jobs_of(:bamboo, [d(3), d(5), d(4), h(8), h(7), h(3)])
  expect [h(3), h(4), h(5)].map(gap => mark_shown(tab, gap)) == [none, :amber, :amber]
  expect tab.is_disabled("Prop up")

  // The keys still work, though the button that had the focus is disabled.
  tab.press("ctrl+z")
  expect not tab.is_disabled("Prop up")
}

test "the fourth press saves the way across, and a reload changes nothing" {
  set_time_limit(120s)
  tab = open_game(games.year_seven())
  for presses in 0..8 {
    expect tab.is_visible("This year will break the way across.") == (presses < 4)
    tab.press("p")
  }

  for _ in 0..2 {
    wait_for_a_frame()
    expect saved_jobs(tab) == jobs_of(:bamboo, [d(6), d(3), d(5), d(4), h(8), h(7), h(3)])
    expect [h(3), h(4), h(5)].map(gap => mark_shown(tab, gap)) == [none, :red, :red]
    expect at_risk(tab) == ["2 at risk"] and tab.count(css(".refusal, .breaking")) == 0
    tab.reload()
  }
}

test "a new twist on old bamboo turns amber, and P clears it" {
  (tab, brace) = (open_game(games.loose_brace()), upper_brace(1))
  expect at_risk(tab).is_empty() and tab.is_disabled("Prop up")
  tab.click("Twist")
  click_gap(tab, brace)
  wait_for_a_frame()
  expect mark_shown(tab, brace) == some(:amber)
  expect tab.texts(css(".danger-ahead")) == ["Its twist will work loose next year."]
  tab.press("p")
  wait_for_a_frame()
  expect saved_jobs(tab) == jobs_of(:twist, [brace]) + jobs_of(:bamboo, [brace])
  expect mark_shown(tab, brace) is none and tab.count(css(".danger-ahead")) == 0
}

test "holding P, or Enter on the button, does one job" {
  key = each("p", "enter")
  tab = open_game(games.year_six())
  if key == "enter" { tab.focus("Prop up") }
  tab.key_down(key)
  for _ in 0..4 { tab.key_repeat(key) }
  expect saved_jobs(tab) == jobs_of(:bamboo, [d(3)])
}

test "nothing is propped while either film plays" {
  tab = open_game(games.year_six())
  for button in each(["Album", "Watch it grow"][..], ["Let the year pass"][..]) {
    tab.click(button)
  }

  tab.press("p")
  expect tab.is_disabled("Prop up") and saved_jobs(tab).is_empty()
}

test "two tabs that take turns prop different roots" {
  tabs = [open_game(games.year_six()), test_tabs.open_tab("/")]
  for turn in 0..3 { tabs[turn % 2].press("p") }
  expect saved_jobs(tabs[1]) == jobs_of(:bamboo, [d(3), d(5), d(4)])
}

test "P passes over a root that would be cut off, until the one that feeds it can be saved" {
  set_time_limit(120s)
  tab = open_game(games.neglected_handrail(each(10, 11)))
  expect at_risk(tab) == ["3 at risk"]
  for _ in 0..2 { tab.press("p") }
  expect saved_jobs(tab) == jobs_of(:bamboo, [h(1)]) and tab.is_disabled("Prop up")
  expect at_risk(tab) == ["2 at risk"] and tab.has_text(css(".advice"), "There's rot in the wood")
  tab.click("Clear rot")
  click_gap(tab, h(2))
  for _ in 0..2 { tab.press("p") }
  expect saved_jobs(tab)[2..] == jobs_of(:bamboo, [h(2), h(3)])
  expect at_risk(tab).is_empty() and days_left(tab) == "2 days left"
}
