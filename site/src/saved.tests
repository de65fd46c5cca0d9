import json
import test_tabs { BrowserTab, css, wait }
import ./rules/games
import ./rules/places { d, h, jobs_of, upper_brace }
import ./visits { click_gap, days_left, open_game, saved_jobs }

with test_tabs

// A tab that the browser has frozen doesn't hear what the others save meanwhile.
fn save_unheard(tab: BrowserTab, diary: Diary) {
  tab.store(:local, "diary", json.encode(diary), is_heard: false)
}

test "a tab that still shows year 3 doesn't let year 7's monsoon take the bridge" {
  tab = open_game(games.deck_years(2))
  save_unheard(tab, games.deck_years(6))
  tab.click("Let the year pass")
  wait(500ms)
  expect tab.texts(css(".date, .bearing")) == ["Year 7 Dry season", "The bridge bears 26 kg"]
}

test "a double click in a tab that's behind doesn't pass the year that it has just caught up with" {
  tab = open_game(games.deck_years(2))
  save_unheard(tab, games.deck_years(6))
  tab.double_click(css(".move-on"))
  expect tab.stored(:local, "diary") == json.encode(games.deck_years(6))
}

// Every way that a player can change the saved game.
type Deed = work | undo | pass_year | start_over

fn carry_out(tab: BrowserTab, deed: Deed) {
  match deed {
    :work => click_gap(tab, d(3))
    :undo => tab.click("Undo")
    :pass_year => tab.click("Let the year pass")
    :start_over => for button in ["Help", "Start in a new gorge", "Start again"] {
      tab.click(button)
    }
  }
}

test "a tab changes only the game that it shows, and otherwise catches up" {
  set_time_limit(120s)
  shown = Diary { ..games.deck_years(2), jobs: jobs_of(:lead, [h(1)]) }
  (newer, date, days) = each(
    (Diary { ..shown, jobs: shown.jobs + jobs_of(:lead, [h(8)]) }, "Year 3", "2 days left"),
    (Diary { ..games.deck_years(3), jobs: shown.jobs }, "Year 4", "4 days left"),
    (Diary { ..shown, seed: 5 }, "Year 3", "4 days left"),
  )

  tab = open_game(shown)
  for deed in Deed.all {
    tab.store(:local, "diary", json.encode(shown))
    save_unheard(tab, newer)
    carry_out(tab, deed)
    expect tab.stored(:local, "diary") == json.encode(newer)
    expect tab.texts(css(".date, .days")) == ["{date} Dry season", days]
    expect tab.has_text(css(".toast"), "This game has moved on in another tab")
  }
}

const unreadable_words = "Your saved bridge couldn't be read. Any work here will take its place."

test "a player whose save can't be read is told so" {
  tab = open_game(games.deck_years(6))
  tab.store(:local, "diary", `{"seed":4,"years":[[{"task":"lead","gap":51}]]}`)
  tab.reload()
  expect tab.texts(css(".refusal")) == [unreadable_words]
}

test "however a save is damaged, the page says so, and keeps its text even after new work" {
  set_time_limit(120s)
  sound = json.encode(games.deck_years(6))
  tab = open_game(games.deck_years(6))
  for damaged in [
    sound.first_bytes(sound.size / 2),
    sound.replace("twist", "graft"),
    sound.replace("34", "51"),
    sound.replace(`"seed":4`, `"seed":-4`),
    "null",
  ] {
    expect tab.count(css(".refusal")) == 0
    tab.store(:local, "diary", damaged)
    tab.reload()
    expect tab.texts(css(".refusal")) == [unreadable_words]
    expect tab.stored(:local, "diary") == damaged
    click_gap(tab, d(1))
    expect saved_jobs(tab) == jobs_of(:lead, [d(1)])
    expect tab.stored(:local, "diary.unread") == damaged

    // Otherwise the next would be kept under "diary.unread.2".
    tab.store(:local, "diary.unread", none)
  }
}

test "a save that's damaged while the game is open is mended by the next job" {
  is_heard = each(true, false)
  tab = open_game(games.deck_years(6))
  tab.store(:local, "diary", "null", is_heard: is_heard)
  click_gap(tab, h(1))
  expect tab.stored(:local, "diary")
    == json.encode(Diary { ..games.deck_years(6), jobs: jobs_of(:lead, [h(1)]) })
  expect tab.count(css(".refusal")) == 0
}

test "work that couldn't be saved is kept, and is saved once there's room" {
  tab = open_game(games.deck_years(6))
  tab.set_storage_full(true)
  click_gap(tab, h(1))
  click_gap(tab, h(8))
  tab.set_storage_full(false)
  click_gap(tab, upper_brace(1))
  expect saved_jobs(tab) == jobs_of(:lead, [h(1), h(8), upper_brace(1)])
}

test "two tabs share one game, and one year's days" {
  first = open_game(games.new_game())
  second = test_tabs.open_tab("/")
  click_gap(first, d(1))
  click_gap(second, d(1))
  click_gap(second, d(7))
  expect days_left(first) == "2 days left" and days_left(second) == "2 days left"
  expect saved_jobs(first) == jobs_of(:lead, [d(1), d(7)])
}

test "the game goes on when nothing more can be saved" {
  tab = open_game(games.new_game())
  tab.set_storage_full(true)
  click_gap(tab, d(1))
  click_gap(tab, d(7))
  expect days_left(tab) == "2 days left"
}

test "a save that can't be read starts a new game" {
  tab = open_game(games.new_game())
  tab.store(:local, "diary", `{"seed":4,"years":[[{"task":"lead","gap":51}]]}`)
  tab.reload()
  expect tab.texts(css(".date")) == ["Year 1 Dry season"]
}
