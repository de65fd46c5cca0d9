import test_tabs { css, role, wait }
import ./picture/geometry
import ./picture/layout
import ./rules/games
import ./rules/places { d, h, jobs_of }
import ./rules/player
import ./visits { click_gap, days_left, east_end, open_game, pass_year_without_film, saved_jobs }

with test_tabs

test "an empty album says what each crossing will take" {
  tab = open_game(games.new_game())
  tab.press("a")
  expect tab.count(css("figure")) == 0 and tab.is_disabled("Watch it grow")
  expect tab.texts(css(".blank small"))
    == [25, 70, 160, 360, 600].map(load => "will cross when the bridge bears {load} kg")
}

test "a first crossing gets its photo once, even if its film is skipped, and brings a helper" {
  tab = open_game(games.deck_years(5))
  tab.click("Let the year pass")
  tab.click("Skip ahead")
  wait(1s)
  expect tab.texts(css("h3, figure small"))
    == ["The first child", "Year 6, when Iba kept the bridge"]
  tab.click("Keep growing")
  expect days_left(tab) == "7 days left"
  pass_year_without_film(tab)
  expect tab.count(role(:dialog)) == 0 and tab.texts(css(".date")) == ["Year 8 Dry season"]
  tab.reload()
  tab.click("Album")
  expect tab.texts(css("figure h3")) == ["The first child"] and tab.count(css(".blank")) == 4
}

test "the child's photo says that a neighbor comes to help" {
  tab = open_game(games.year_six())
  pass_year_without_film(tab)
  expect tab.texts(css(".outcome"))
    == ["Another neighbor comes to help, so each year has one more day of work."]
}

test "a photo shows the bridge as it was that day" {
  tab = open_game(player.whole_game())
  tab.click("Album")
  expect tab.texts(css("figure small"))
    == [(6, "Iba"), (10, "Iba"), (16, "Daphi"), (21, "Daphi"), (26, "Larisa")].map(
      ((year, keeper)) => "Year {year}, when {keeper} kept the bridge"
    )

  // The east half of the handrail was grown after the child crossed.
  expect not shows_handrail(tab, :child) and shows_handrail(tab, :village)
}

test "a photo still shows a root that has since been cut" {
  tab = open_game(games.year_seven())
  tab.click("Cut")
  click_gap(tab, d(4))
  expect saved_jobs(tab) == jobs_of(:cut, [d(4)])
  tab.click("Album")
  expect photo_shows_wood(tab, :child, layout.gap_curve(d(4)).point(0.2))
}

fn shows_handrail(tab: test_tabs.BrowserTab, party: Party) -> Bool {
  photo_shows_wood(tab, party, east_end(h(5)))
}

fn photo_shows_wood(tab: test_tabs.BrowserTab, party: Party, point: geometry.Point) -> Bool {
  photo = role(:img, "{story.title_of(party)} on the bridge")
  camera = camera_for(party)
  pixel = camera.to_pixel(point) * (tab.bounding_box(photo).width / camera.width)
  color = tab.color_at(photo, pixel.x, pixel.y)
  color.r > color.g
}

test "the last crossing says how long the bridge took" {
  var diary = player.whole_game()
  diary.jobs = diary.years.pop() else []
  tab = open_game(diary)
  pass_year_without_film(tab)
  expect tab.texts(css(".outcome"))
    == ["You grew a bridge for the whole village in 26 years, over 3 generations."]
}
