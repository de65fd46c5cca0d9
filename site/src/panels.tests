// The panels take the pointer, so no job is done through one.
import random
import test_tabs { BoundingBox, BrowserTab, css, wait }
import ./picture/geometry { Point, at }
import ./picture/layout { gap_middle }
import ./rules/games
import ./rules/places { d, h, jobs_of, upper_brace }
import ./rules/work { Task }
import ./tools
import ./visits {
  click_at, covers, days_left, open_game, pixel_of, point_to, saved_jobs, screen, tap_at,
}

with test_tabs

fn middle_of(box: BoundingBox) -> Point { at(box.x + box.width / 2.0, box.y + box.height / 2.0) }

test "a tap on a root's note cuts nothing" {
  tab = open_game(games.year_seven())
  tab.resize(375, 553)
  tab.tap("Bamboo")
  tap_at(tab, pixel_of(tab, gap_middle(d(6))))
  tab.tap("Cut")
  tap_at(tab, middle_of(tab.bounding_box(css(".note"))))
  expect saved_jobs(tab) == jobs_of(:bamboo, [d(6)])
  expect tab.texts(css(".bearing, .note strong, .refusal, .days"))
    == ["The bridge bears 26 kg", "Deck root, bears 30 kg", "6 days left"]
}

test "a tap on the almanac cuts nothing" {
  tab = open_game(games.finished_game())
  tab.resize(667, 375)
  tab.tap("Cut")
  tap_at(tab, at(60.0, 90.0))
  expect days_left(tab) == "11 days left"
}

type Percent = Int where 0 <= it <= 100

// As much of the panel as is in the window, or none if there's no room for a finger.
fn part_shown(tab: BrowserTab, panel: Str) -> BoundingBox? {
  (window, box) = (tab.bounding_box(screen()), tab.bounding_box(css(panel)))
  (x, y) = (max(box.x, 0.0), max(box.y, 0.0))
  (width, height) =
    (min(box.x + box.width, window.width) - x, min(box.y + box.height, window.height) - y)
  if min(width, height) < 2.0 { none } else { BoundingBox { x, y, width, height } }
}

fn point_in(box: BoundingBox, across: Percent, down: Percent) -> Point {
  at(box.x + 1.0, box.y + 1.0)
    + at((box.width - 2.0) * F64(across), (box.height - 2.0) * F64(down)) / 100.0
}

// Any job that's tried is either saved or refused aloud.
fn has_tried_a_job(tab: BrowserTab) -> Bool {
  not saved_jobs(tab).is_empty() or tab.count(css(".refusal")) > 0
}

// Each run takes seconds, so this draws its own few cases. Its windows go down to some in which the
// panels can't keep clear of the span.
test "no click or tap on any part of a panel tries a job, with any tool and at any size" {
  set_time_limit(120s)
  task = each(Task.all)
  var dice = random.new(Int(task))
  (width, height) = (320 + dice.below(500), 280 + dice.below(300))
  (across, down) = (dice.below(101), dice.below(101))
  tab = open_game(games.finished_game())
  tab.resize(width, height)
  tab.press(tools.key_of(task))
  for panel in [".almanac", ".goal", ".note", ".advice"] {
    tab.press("shift+right")
    box = part_shown(tab, panel) else continue

    // The corners are rounded, but a finger can't tell that.
    for (x, y) in [(across, down), (0, 0), (100, 0), (0, 100), (100, 100)] {
      tap_at(tab, point_in(box, x, y))
      expect not has_tried_a_job(tab)
    }

    click_at(tab, point_in(box, across, down))
    expect not has_tried_a_job(tab)
  }
}

test "a drag that goes under a panel does no job there" {
  tab = open_game(games.finished_game())
  tab.resize(568, 280)
  tab.press("4")
  almanac = tab.bounding_box(css(".almanac"))
  (start, hidden) = (pixel_of(tab, gap_middle(d(1))), pixel_of(tab, gap_middle(h(1))))
  expect covers(almanac, hidden) and not covers(almanac, start)
  tab.finger_down(screen(), start.x, start.y)
  tab.finger_move(screen(), hidden.x, hidden.y)
  tab.finger_up()
  expect saved_jobs(tab) == jobs_of(:bamboo, [d(1), upper_brace(1)])
  expect days_left(tab) == "9 days left"
}

test "a drag that begins on a panel tries no job" {
  tab = open_game(games.finished_game())
  tab.resize(568, 280)
  tab.press("4")
  almanac = tab.bounding_box(css(".almanac"))
  hidden = pixel_of(tab, gap_middle(h(1)))
  expect covers(almanac, hidden)
  tab.finger_down(screen(), 2.0, 2.0)
  tab.finger_move(screen(), hidden.x, hidden.y)
  tab.finger_up()
  expect not has_tried_a_job(tab)
}

test "a note stays while the mouse is on it, so that a click can't land behind it" {
  tab = open_game(games.year_seven())
  tab.resize(667, 375)
  point_to(tab, gap_middle(d(4)))
  click_at(tab, point_in(tab.bounding_box(css(".note")), 50, 0))
  expect tab.count(css(".note")) == 1 and not has_tried_a_job(tab)
  tab.hover("Undo")
  expect tab.count(css(".note")) == 0
}

test "a note that comes and goes under a resting mouse leaves the keys' choice alone" {
  tab = open_game(games.year_seven())
  tab.press("shift+right")
  corner = point_in(tab.bounding_box(css(".note")), 10, 10)
  tab.point_at(screen(), corner.x, corner.y)
  for _ in 0..4 {
    tab.press("shift+right")
    wait(500ms)
    expect tab.count(css(".note")) == 1
  }
}
