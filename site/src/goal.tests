import test_tabs { BrowserTab, css, wait }
import ./picture/geometry { at }
import ./rules/forecast { Forecast }
import ./rules/games
import ./rules/places { d }
import ./visits { click_gap, color_at, open_game, pass_year_without_film }

with test_tabs

const break_warning = "This year will break the way across."

fn goal(tab: BrowserTab) -> List<Text> { tab.texts(css(".goal small, .goal p")) }

// The child's dress is the only strong red on the bridge once its twists have fused.
fn shows_child(tab: BrowserTab) -> Bool {
  List
    .filled_by(30, i => color_at(tab, at(-150.0 + F64(i) * 10.0, 8.0)))
    .any(it => it.r > 200 and it.g < 90)
}

test "the child waits until the middle has fused, and then crosses" {
  tab = open_game(games.deck_years(5))
  expect goal(tab) == ["Waiting to cross", "A child 25 kg", "The banks aren't joined"]
  tab.click("Let the year pass")
  expect test_tabs.becomes_true(6s, () => tab.is_visible("Crossing now"))
  expect goal(tab) == ["Crossing now", "A child 25 kg", "The bridge bears 26 kg"]
  expect not shows_child(tab)
  wait(3250ms)
  expect shows_child(tab)
  wait(4s)

  // The middle root sprouted with 2 kg of wood, and has put on 8 kg in each of three years.
  expect goal(tab)
    == ["Waiting to cross", "A full basket 70 kg", "The bridge bears 26 kg", break_warning]
  expect tab.attribute(css("progress"), "max") == "70"
  expect tab.attribute(css("progress"), "value") == "26"
}

test "a stone's weight comes off what the bridge bears" {
  tab = open_game(games.deck_years(6))
  tab.click("Stone")
  click_gap(tab, d(4))
  expect tab.texts(css(".bearing")) == ["The bridge bears 16 kg"]
  expect tab.texts(css(".note strong")) == ["Deck root, bears 26 kg, less 10 for its stone"]
}

test "the goal warns of a break only while the banks are joined, and won't stay so" {
  tab = open_game(games.year_six())
  tab.press("n")
  expect not tab.is_visible(break_warning)
  tab.reload()
  expect tab.is_visible(break_warning)
  pass_year_without_film(tab)
  expect goal(tab) == ["Waiting to cross", "A full basket 70 kg", "The banks aren't joined"]
}

test "a time-lapse doesn't warn of a break in a year that had none" {
  var diary = games.year_seven(propped: [d(6), d(3), d(5), d(4)])
  while not Forecast.of(diary.game()).breaks_the_way() { diary.end_year() }
  tab = open_game(diary)
  expect tab.is_visible(break_warning)
  for button in ["Album", "Watch it grow"] { tab.click(button) }
  expect test_tabs.becomes_true(6s, () => tab.has_text(css(".bearing"), "The bridge bears"))
  expect tab.is_visible("Looking back") and not tab.is_visible(break_warning)
}
