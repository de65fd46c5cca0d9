// The panels that float over the gorge.
import random
import test_tabs { BoundingBox, BrowserTab, css, wait }
import ./notes
import ./picture/camera { Camera }
import ./picture/geometry { Point, at }
import ./picture/layout { gap_middle }
import ./rules/diary { Diary }
import ./rules/forecast { Forecast }
import ./rules/game { Game }
import ./rules/games
import ./rules/lattice { Gap, gaps_where }
import ./rules/places { d, h, jobs_of, lower_brace }
import ./rules/player
import ./rules/work { Task }
import ./tools
import ./visits {
  click_at, days_left, note_shown, open_game, pass_year_without_film, pixel_of, point_to,
  saved_jobs, screen, tap_at,
}

with test_tabs

fn middle_of(box: BoundingBox) -> Point { at(box.x + box.width / 2.0, box.y + box.height / 2.0) }

fn covers(box: BoundingBox, pixel: Point) -> Bool {
  box.x <= pixel.x <= box.x + box.width and box.y <= pixel.y <= box.y + box.height
}

test "a tap on a root's note cuts nothing" {
  tab = open_game(games.year_seven())
  tab.resize(375, 553)
  tab.tap("Bamboo")
  tap_at(tab, pixel_of(tab, gap_middle(d(6))))
  tab.tap("Cut")
  tap_at(tab, middle_of(tab.bounding_box(css(".note"))))
  expect saved_jobs(tab) == jobs_of(:bamboo, [d(6)])
  expect tab.texts(css(".bearing, .note strong, .refusal, .days"))
    == ["The bridge bears 26 kg", "Deck root, bears 30 kg", "6 days left"]
}

test "a tap on the almanac cuts nothing" {
  tab = open_game(games.finished_game())
  tab.resize(667, 375)
  tab.tap("Cut")
  tap_at(tab, at(60.0, 90.0))
  expect days_left(tab) == "11 days left"
}

type Percent = Int where 0 <= it <= 100

// As much of the panel as is in the window, or none if there's no room for a finger.
fn part_shown(tab: BrowserTab, panel: Str) -> BoundingBox? {
  (window, box) = (tab.bounding_box(screen()), tab.bounding_box(css(panel)))
  (x, y) = (max(box.x, 0.0), max(box.y, 0.0))
  (width, height) =
    (min(box.x + box.width, window.width) - x, min(box.y + box.height, window.height) - y)
  if min(width, height) < 2.0 { none } else { BoundingBox { x, y, width, height } }
}

fn point_in(box: BoundingBox, across: Percent, down: Percent) -> Point {
  at(box.x + 1.0, box.y + 1.0)
    + at((box.width - 2.0) * F64(across), (box.height - 2.0) * F64(down)) / 100.0
}

// Any job that's tried is either saved or refused aloud.
fn has_tried_a_job(tab: BrowserTab) -> Bool {
  not saved_jobs(tab).is_empty() or tab.count(css(".refusal")) > 0
}

// Each run takes seconds, so this draws its own few cases. Its windows go down to some in which the
// panels can't keep clear of the span.
test "no click or tap on any part of a panel tries a job, with any tool and at any size" {
  set_time_limit(120s)
  task = each(Task.all)
  var dice = random.new(Int(task))
  (width, height) = (320 + dice.below(500), 280 + dice.below(300))
  (across, down) = (dice.below(101), dice.below(101))
  tab = open_game(games.finished_game())
  tab.resize(width, height)
  tab.press(tools.key_of(task))
  for panel in [".almanac", ".goal", ".note", ".advice"] {
    tab.press("shift+right")
    box = part_shown(tab, panel) else continue

    // The corners are rounded, but a finger can't tell that.
    for (x, y) in [(across, down), (0, 0), (100, 0), (0, 100), (100, 100)] {
      tap_at(tab, point_in(box, x, y))
      expect not has_tried_a_job(tab)
    }

    click_at(tab, point_in(box, across, down))
    expect not has_tried_a_job(tab)
  }
}

test "a drag that goes under a panel does no job there" {
  tab = open_game(games.finished_game())
  tab.resize(568, 280)
  tab.press("4")
  almanac = tab.bounding_box(css(".almanac"))
  hidden = pixel_of(tab, gap_middle(h(1)))
  expect covers(almanac, hidden)
  tab.finger_down(screen(), 2.0, 2.0)
  tab.finger_move(screen(), hidden.x, hidden.y)
  tab.finger_up()
  expect not has_tried_a_job(tab)
}

test "a note stays while the mouse is on it, so that a click can't land behind it" {
  tab = open_game(games.year_seven())
  tab.resize(667, 375)
  point_to(tab, gap_middle(d(4)))
  click_at(tab, point_in(tab.bounding_box(css(".note")), 50, 0))
  expect tab.count(css(".note")) == 1 and not has_tried_a_job(tab)
  tab.hover("Undo")
  expect tab.count(css(".note")) == 0
}

// Whatever's off the screen, over a panel or a place, or missing from the chosen place's note.
fn faults(tab: BrowserTab, game: Game, chosen: Gap) -> List<Text> {
  (window, panels) = (tab.bounding_box(screen()), tab.bounding_boxes(css(".panel")))
  camera = Camera.fitting(window.width, window.height)
  var found = List<Text>()
  for box in panels {
    if not is_within(box, window) { found.push("{box} runs off the screen") }
    if panels.count(other => other.overlaps(box)) > 1 { found.push("{box} overlaps a panel") }
    hidden = gaps_where(gap => covers(box, camera.to_pixel(gap_middle(gap))))
    if not hidden.is_empty() { found.push("{box} covers {hidden.size} places") }
  }

  note = notes.note_on(game.bridge, chosen, Forecast.of(game))
  words = [note.title] + note.facts + note.figures + [note.warning else ""]
  shown = note_shown(tab).join(" ")
  if shown != words.join(" ").trim() { found.push("the note says only: {shown}") }
  found
}

fn is_within(inner: BoundingBox, outer: BoundingBox) -> Bool {
  corner = at(inner.x, inner.y)
  covers(outer, corner) and covers(outer, corner + at(inner.width, inner.height))
}

const common_sizes: List<(Int, Int)> = [
  (360, 560), (375, 553), (390, 800), (667, 375), (800, 600), (1366, 650), (1280, 800),
]

test "whichever place is chosen, its note is whole, and no panel covers a place" {
  set_time_limit(120s)
  diary = each(games.year_seven(), games.finished_game())
  (width, height) = each(common_sizes)
  (tab, game) = (open_game(diary, has_touch_screen: width < 800), diary.game())
  tab.resize(width, height)
  for gap in gaps_where(_ => true).sorted_by(gap => gap_middle(gap).x) {
    tab.press("shift+right")
    expect faults(tab, game, gap) == []
  }
}

// No note that a search of the first gorge found was longer than this brace's.
fn longest_note() -> (Diary, Gap) {
  brace = lower_brace(1)
  (
    Diary { ..player.first_years(24), jobs: jobs_of(:bamboo, [brace]) + jobs_of(:stone, [brace]) },
    brace,
  )
}

// The party with the longest name is waiting, and the goal has its warning.
fn tallest_goal() -> (Diary, Gap) {
  var diary = player.first_years(11, seed: 5, builds_braces: false)
  for _ in 0..2 { diary.end_year() }
  (diary, d(4))
}

// README.md gives these limits.
fn is_large_enough(width: Int, height: Int) -> Bool {
  if height > width { width >= 360 and height >= 553 } else { width >= 667 and height >= 375 }
}

// The smallest windows, those on each side of a change of layout, and others drawn at random.
fn many_sizes() -> List<(Int, Int)> {
  heights = [375, 520, 521, 553, 640, 641, 799, 800]
  var sizes =
    [360, 553, 666, 667, 840, 841, 1021].flat_map(width => heights.map(height => (width, height)))

  var dice = random.new(1)
  for _ in 0..40 { sizes.push((360 + dice.below(1200), 375 + dice.below(600))) }
  sizes.filter(((width, height)) => is_large_enough(width, height))
}

test "the wordiest panels are whole and clear of the places, in any window that's large enough" {
  set_time_limit(120s)
  (diary, chosen) = each(longest_note(), tallest_goal())

  // A touch screen gets larger buttons and type.
  (tab, game) = (open_game(diary, has_touch_screen: each(false, true)), diary.game())
  for gap in gaps_where(_ => true).sorted_by(gap => gap_middle(gap).x) {
    tab.press("shift+right")
    if gap == chosen { break }
  }

  expect tab.has_text(css(".note"), "Its stone is too heavy")
    or tab.has_text(css(".goal"), "The orange harvest") and tab.count(css(".breaking")) == 1
  for (width, height) in many_sizes() {
    tab.resize(width, height)
    expect (width, height, faults(tab, game, chosen)) == (width, height, [])
  }
}

test "the year's report and the news of a new keeper cover no place" {
  set_time_limit(120s)
  (width, height) = each(common_sizes)
  var diary = player.first_years(24)
  diary.jobs = diary.years.pop() else []
  tab = open_game(diary, has_touch_screen: width < 800)
  tab.resize(width, height)
  pass_year_without_film(tab)
  wait(500ms)
  toasts = tab.bounding_boxes(css(".toast"))
  expect toasts.size == 2 and toasts.all(box => is_within(box, tab.bounding_box(screen())))
  camera = Camera.fitting(F64(width), F64(height))
  expect gaps_where(gap => toasts.any(box => covers(box, camera.to_pixel(gap_middle(gap))))) == []
}

test "a note that comes and goes under a resting mouse leaves the keys' choice alone" {
  tab = open_game(games.year_seven())
  tab.press("shift+right")
  corner = point_in(tab.bounding_box(css(".note")), 10, 10)
  tab.point_at(screen(), corner.x, corner.y)
  for _ in 0..4 {
    tab.press("shift+right")
    wait(500ms)
    expect tab.count(css(".note")) == 1
  }
}
