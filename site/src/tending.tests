// Using a tool, with the mouse, a finger or the keys.
import test_tabs { BrowserTab, css }
import ./picture/layout { gap_middle }
import ./rules/games
import ./rules/places { d, h, jobs_of, upper_brace }
import ./rules/player
import ./visits {
  click_gap, days_left, east_end, gorge, open_game, pixel_of, point_to, saved_jobs, west_end,
}

with test_tabs

test "a click leads a root for two days, and Undo gives them back, even after a reload" {
  tab = open_game(games.new_game())
  expect days_left(tab) == "6 days left" and tab.is_disabled("Undo")
  click_gap(tab, d(1))
  click_gap(tab, d(7))
  expect days_left(tab) == "2 days left"
  tab.reload()
  tab.click("Undo")
  expect days_left(tab) == "4 days left" and saved_jobs(tab) == jobs_of(:lead, [d(1)])
}

test "a job that can't be done says why, and costs nothing" {
  tab = open_game(games.new_game())
  click_gap(tab, d(4))
  expect tab.texts(css(".refusal")) == ["A root has to sprout from a tree, or from living wood."]
  click_gap(tab, d(1))
  expect tab.count(css(".refusal")) == 0
  click_gap(tab, d(1))
  expect tab.texts(css(".refusal")) == ["A root is already growing there."]
  for gap in [d(7), h(1), h(8)] { click_gap(tab, gap) }
  expect tab.texts(css(".refusal")) == ["There aren't enough days left this year."]
  expect saved_jobs(tab) == jobs_of(:lead, [d(1), d(7), h(1)])
}

fn refusal_at(tab: BrowserTab, tool: Str, gap: Gap) -> List<Text> {
  tab.click(tool)
  click_gap(tab, gap)
  tab.texts(css(".refusal"))
}

test "each tool says why it has nothing to do on a root that was just led" {
  set_time_limit(120s)
  tab = open_game(games.new_game())
  click_gap(tab, d(1))
  for (tool, reason) in [
    ("Twist", "That root is still on its way. Give it a year."),
    ("Stone", "A stone would slip off a loose root. Let it fuse first."),
    ("Bamboo", "That bamboo is new."),
    ("Clear rot", "That root is sound."),
  ] {
    expect refusal_at(tab, tool, d(1)) == [reason] and days_left(tab) == "4 days left"
  }
}

test "a root that has settled has no tip to twist" {
  tab = open_game(games.year_seven())
  expect refusal_at(tab, "Twist", d(1)) == ["That root has no loose tip to twist."]
}

test "a drag from the landing leads a root the way that it goes" {
  tab = open_game(games.new_game())
  point_to(tab, west_end(upper_brace(1)))
  tab.pointer_down()
  point_to(tab, east_end(upper_brace(1)))
  tab.pointer_up()
  expect saved_jobs(tab) == jobs_of(:lead, [upper_brace(1)])
}

test "a drag to and fro lays each stone once, and only a click lifts one" {
  tab = open_game(player.first_years(2))
  tab.click("Stone")
  point_to(tab, west_end(d(1)))
  tab.pointer_down()
  for point in [east_end(d(3)), west_end(d(1))] { point_to(tab, point) }
  tab.pointer_up()
  expect saved_jobs(tab) == jobs_of(:stone, [d(1), d(2)])
  click_gap(tab, d(1))
  expect saved_jobs(tab).size == 3
}

test "a tap works, and a touch that's interrupted doesn't" {
  tab = open_game(games.new_game())
  pixel = pixel_of(tab, gap_middle(d(1)))
  tab.finger_down(gorge(), pixel.x, pixel.y)
  tab.cancel_touch()
  expect days_left(tab) == "6 days left"
  tab.finger_down(gorge(), pixel.x, pixel.y)
  tab.finger_up()
  expect saved_jobs(tab) == jobs_of(:lead, [d(1)])
}

test "the keyboard chooses a tool and a place, and works there" {
  tab = open_game(player.first_years(4))
  expect tab.texts(css(".tool-twist .waiting")) == ["1"]
  for key in ["2", "left", "enter"] { tab.press(key) }
  expect saved_jobs(tab) == jobs_of(:twist, [d(4)])
  expect tab.count(css(".tool-twist .waiting")) == 0
  tab.press("ctrl+z")
  expect saved_jobs(tab).is_empty()
}

test "a held arrow key goes on through the places" {
  tab = open_game(games.new_game())
  tab.key_down("right")
  for _ in 0..4 { tab.key_repeat("right") }
  tab.key_up("right")
  tab.press("enter")
  expect saved_jobs(tab) == jobs_of(:lead, [d(1)])
}
