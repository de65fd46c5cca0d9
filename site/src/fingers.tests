// Pinches, and what comes before and after them.
import test_tabs
import ./picture/layout { gap_middle }
import ./rules/storms { d, jobs_of }
import ./visits { days_left, open_game, pixel_of, saved_jobs, screen, tap_at }

with test_tabs

test "a pinch does no job when one finger lifts first, and a tap works straight afterward" {
  (tool, y) = each(("Lead", 355.0), ("Bamboo", 340.0))
  tab = open_game(storms.year_seven())
  tab.resize(390, 800)
  tab.tap(tool)
  tab.finger_down(screen(), 150.0, y, finger: 1)
  tab.finger_down(screen(), 240.0, y, finger: 2)
  tab.finger_move(screen(), 108.0, y, finger: 1)
  tab.finger_move(screen(), 282.0, y, finger: 2)
  tab.finger_up(finger: 1)
  tab.finger_move(screen(), 284.0, y, finger: 2)
  tab.finger_up(finger: 2)
  expect days_left(tab) == "7 days left"
  tab.tap("Bamboo")
  tap_at(tab, pixel_of(tab, gap_middle(d(6))))
  expect saved_jobs(tab) == jobs_of(:bamboo, [d(6)])
}
