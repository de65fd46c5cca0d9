// Pinches, and what comes before and after them.
import random
import test_tabs { BrowserTab, css }
import ./picture/geometry { Point, at }
import ./picture/layout { gap_middle }
import ./rules/games
import ./rules/lattice { Gap, gap_count }
import ./rules/places { d, jobs_of }
import ./rules/work { Task }
import ./tools
import ./visits { days_left, open_game, pixel_of, saved_jobs, screen, tap_at }

with test_tabs

test "a pinch does no job when one finger lifts first, and a tap works straight afterward" {
  (tool, y) = each(("Lead", 355.0), ("Bamboo", 340.0))
  tab = open_game(games.year_seven())
  tab.resize(390, 800)
  tab.tap(tool)
  tab.finger_down(screen(), 150.0, y, finger: 1)
  tab.finger_down(screen(), 240.0, y, finger: 2)
  tab.finger_move(screen(), 108.0, y, finger: 1)
  tab.finger_move(screen(), 282.0, y, finger: 2)
  tab.finger_up(finger: 1)
  tab.finger_move(screen(), 284.0, y, finger: 2)
  tab.finger_up(finger: 2)
  expect days_left(tab) == "7 days left"
  tab.tap("Bamboo")
  tap_at(tab, pixel_of(tab, gap_middle(d(6))))
  expect saved_jobs(tab) == jobs_of(:bamboo, [d(6)])
}

// Most fingers land on a place, and the rest on a panel.
fn somewhere(tab: BrowserTab, edit dice: random.Rng) -> Point {
  if dice.below(4) > 0 { return pixel_of(tab, gap_middle(dice.below(gap_count))) }
  box = tab.bounding_box(css([".almanac", ".advice", ".days"][dice.below(3)]))
  at(box.x + box.width / 2.0, box.y + box.height / 2.0)
}

test "from a second finger's landing to the last one's lifting, nothing tries a job" {
  set_time_limit(120s)
  task = each(Task.all)
  var dice = random.new(Int(task))
  tab = open_game(games.year_seven())
  tab.resize(390, 800)
  tab.press(tools.key_of(task))
  for _ in 0..5 {
    var held = List<Int>(), landed = 0
    while landed < 2 or not held.is_empty() {
      point = somewhere(tab, edit dice)
      step = if landed < 2 { 0 } else { dice.below(6) }
      if step == 0 and landed < 5 {
        landed += 1
        held.push(landed)
        tab.finger_down(screen(), point.x, point.y, finger: landed)
      } else if step <= 2 {
        tab.finger_move(screen(), point.x, point.y, finger: held[dice.below(held.size)])
      } else if step == 3 {
        tab.press("p")
      } else {
        tab.finger_up(finger: held.remove(dice.below(held.size)))
      }

      expect saved_jobs(tab).is_empty() and tab.count(css(".refusal")) == 0
    }
  }

  tab.press("p")
  expect saved_jobs(tab) == jobs_of(:bamboo, [d(6)])
}

fn drag_to(tab: BrowserTab, gap: Gap) {
  pixel = pixel_of(tab, gap_middle(gap))
  tab.finger_move(screen(), pixel.x, pixel.y)
}

test "what a drag did before a pinch stays done, and the next drag works however the pinch ended" {
  is_interrupted = each(false, true)
  tab = open_game(games.year_seven())
  tab.resize(390, 800)
  tab.tap("Bamboo")
  for first in [1, 5] {
    start = pixel_of(tab, gap_middle(d(first)))
    tab.finger_down(screen(), start.x, start.y)
    drag_to(tab, d(first + 1))
    tab.finger_down(screen(), 60.0, 60.0, finger: 2)
    tab.finger_up(finger: 2)
    drag_to(tab, d(first + 2))
    if is_interrupted { tab.cancel_touch() } else { tab.finger_up() }
  }

  expect saved_jobs(tab) == jobs_of(:bamboo, [d(1), d(2), d(5), d(6)])
}
