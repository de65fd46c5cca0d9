import json
import test_tabs { BrowserTab, css, wait }
import ./visits { deck_years, open_game }

with test_tabs

// A tab that the browser has frozen doesn't hear what the others save meanwhile.
fn save_unheard(tab: BrowserTab, diary: Diary) {
  tab.store(:local, "diary", json.encode(diary), is_heard: false)
}

test "a tab that still shows year 3 doesn't let year 7's monsoon take the bridge" {
  tab = open_game(deck_years(2))
  save_unheard(tab, deck_years(6))
  tab.click("Let the year pass")
  wait(500ms)
  expect tab.texts(css(".date, .bearing")) == ["Year 7 Dry season", "The bridge bears 26 kg"]
}
