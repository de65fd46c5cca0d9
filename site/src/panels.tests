// The panels that float over the gorge.
import test_tabs { BoundingBox, css }
import ./picture/geometry { Point, at }
import ./picture/layout { gap_middle }
import ./rules/storms { d, jobs_of }
import ./visits { days_left, open_game, pixel_of, saved_jobs, tap_at }

with test_tabs

fn middle_of(box: BoundingBox) -> Point { at(box.x + box.width / 2.0, box.y + box.height / 2.0) }

test "a tap on a root's note cuts nothing" {
  tab = open_game(storms.year_seven())
  tab.resize(375, 553)
  tab.tap("Bamboo")
  tap_at(tab, pixel_of(tab, gap_middle(d(6))))
  tab.tap("Cut")
  tap_at(tab, middle_of(tab.bounding_box(css(".note"))))
  expect saved_jobs(tab) == jobs_of(:bamboo, [d(6)])
  expect tab.texts(css(".bearing, .note strong, .refusal, .days"))
    == ["The bridge bears 26 kg", "Deck root, bears 30 kg", "6 days left"]
}

test "a tap on the almanac cuts nothing" {
  tab = open_game(storms.finished_game())
  tab.resize(667, 375)
  tab.tap("Cut")
  tap_at(tab, at(60.0, 90.0))
  expect days_left(tab) == "11 days left"
}
