// Where the panels are, in windows of every size.
import random
import test_tabs { BoundingBox, BrowserTab, css, wait }
import ./notes
import ./picture/camera { Camera }
import ./picture/geometry { at }
import ./picture/layout { gap_middle }
import ./rules/diary { Diary }
import ./rules/forecast { Forecast }
import ./rules/game { Game }
import ./rules/games
import ./rules/lattice { Gap, gaps_where }
import ./rules/places { d, jobs_of, lower_brace }
import ./rules/player
import ./visits { covers, note_shown, open_game, pass_year_without_film, pixel_of, screen }

with test_tabs

// Whatever's off the screen, over a panel or a place, or missing from the chosen place's note.
fn faults(tab: BrowserTab, game: Game, chosen: Gap) -> List<Text> {
  (window, panels) = (tab.bounding_box(screen()), tab.bounding_boxes(css(".panel")))
  camera = Camera.fitting(window.width, window.height)
  var found = List<Text>()
  for box in panels {
    if not is_within(box, window) { found.push("{box} runs off the screen") }
    if panels.count(other => other.overlaps(box)) > 1 { found.push("{box} overlaps a panel") }
    hidden = gaps_where(gap => covers(box, camera.to_pixel(gap_middle(gap))))
    if not hidden.is_empty() { found.push("{box} covers {hidden.size} places") }
  }

  note = notes.note_on(game.bridge, chosen, Forecast.of(game))
  words = [note.title] + note.facts + note.figures + [note.warning else ""]
  shown = note_shown(tab).join(" ")
  if shown != words.join(" ").trim() { found.push("the note says only: {shown}") }
  found
}

fn is_within(inner: BoundingBox, outer: BoundingBox) -> Bool {
  corner = at(inner.x, inner.y)
  covers(outer, corner) and covers(outer, corner + at(inner.width, inner.height))
}

const common_sizes: List<(Int, Int)> = [
  (360, 560), (375, 553), (390, 800), (667, 375), (800, 600), (1366, 650), (1280, 800),
]

test "whichever place is chosen, its note is whole, and no panel covers a place" {
  set_time_limit(120s)
  diary = each(games.year_seven(), games.finished_game())
  (width, height) = each(common_sizes)
  (tab, game) = (open_game(diary, has_touch_screen: width < 800), diary.game())
  tab.resize(width, height)
  for gap in gaps_where(_ => true).sorted_by(gap => gap_middle(gap).x) {
    tab.press("shift+right")
    expect faults(tab, game, gap) == []
  }
}

// No note that a search of the first gorge found was longer than this brace's.
fn longest_note() -> (Diary, Gap) {
  brace = lower_brace(1)
  (
    Diary { ..player.first_years(24), jobs: jobs_of(:bamboo, [brace]) + jobs_of(:stone, [brace]) },
    brace,
  )
}

// The party with the longest name is waiting, and the goal has its warning.
fn tallest_goal() -> (Diary, Gap) {
  var diary = player.first_years(11, seed: 5, builds_braces: false)
  for _ in 0..2 { diary.end_year() }
  (diary, d(4))
}

// README.md gives these limits.
fn is_large_enough(width: Int, height: Int) -> Bool {
  if height > width { width >= 360 and height >= 553 } else { width >= 667 and height >= 375 }
}

// The smallest windows, those on each side of a change of layout, and others drawn at random.
fn many_sizes() -> List<(Int, Int)> {
  heights = [375, 520, 521, 553, 640, 641, 799, 800]
  var sizes =
    [360, 553, 666, 667, 840, 841, 1021].flat_map(width => heights.map(height => (width, height)))

  var dice = random.new(1)
  for _ in 0..40 { sizes.push((360 + dice.below(1200), 375 + dice.below(600))) }
  sizes.filter(((width, height)) => is_large_enough(width, height))
}

test "the wordiest panels are whole and clear of the places, in any window that's large enough" {
  set_time_limit(120s)
  (diary, chosen) = each(longest_note(), tallest_goal())

  // A touch screen gets larger buttons and type.
  (tab, game) = (open_game(diary, has_touch_screen: each(false, true)), diary.game())
  for gap in gaps_where(_ => true).sorted_by(gap => gap_middle(gap).x) {
    tab.press("shift+right")
    if gap == chosen { break }
  }

  expect tab.has_text(css(".note"), "Its stone is too heavy")
    or tab.has_text(css(".goal"), "The orange harvest") and tab.count(css(".breaking")) == 1
  for (width, height) in many_sizes() {
    tab.resize(width, height)
    expect (width, height, faults(tab, game, chosen)) == (width, height, [])
  }
}

test "the year's report and the news of a new keeper cover no place" {
  set_time_limit(120s)
  (width, height) = each(common_sizes)
  var diary = player.first_years(24)
  diary.jobs = diary.years.pop() else []
  tab = open_game(diary, has_touch_screen: width < 800)
  tab.resize(width, height)
  pass_year_without_film(tab)
  wait(500ms)
  toasts = tab.bounding_boxes(css(".toast"))
  expect toasts.size == 2 and toasts.all(box => is_within(box, tab.bounding_box(screen())))
  camera = Camera.fitting(F64(width), F64(height))
  expect gaps_where(gap => toasts.any(box => covers(box, camera.to_pixel(gap_middle(gap))))) == []
}

test "on a phone, held either way, nothing spills over or covers the span" {
  set_time_limit(120s)

  // The first has many days to show, and the second has every warning.
  tab = open_game(each(player.first_years(21), games.year_seven()))
  for (width, height) in [(375, 667), (390, 800), (667, 375), (844, 390)] {
    tab.resize(width, height)
    corner = pixel_of(tab, at(-400.0, -95.0))
    size = pixel_of(tab, at(400.0, 105.0)) - corner
    span = BoundingBox { x: corner.x, y: corner.y, width: size.x, height: size.y }
    for panel in tab.bounding_boxes(css(".panel")) {
      expect not panel.overlaps(span) and panel.x >= 0.0 and panel.x + panel.width <= F64(width)
    }
  }
}

fn right_of(box: BoundingBox) -> F64 { box.x + box.width }

test "each label is whole and inside its own button, and the bar is inside the window" {
  set_time_limit(120s)

  // A finished game has the most days to show.
  tab = open_game(player.whole_game())
  expect tab.texts(css(".tool span"))
    == ["Lead", "Twist", "Stone", "Bamboo", "Clear rot", "Cut", "Prop up"]

  // After the phones, each is the narrowest window that has its layout.
  for (width, height) in [(390, 800), (667, 375), (360, 740), (761, 375), (841, 700), (1021, 700)] {
    tab.resize(width, height)
    (bar, buttons) = (tab.bounding_box(css(".bar")), tab.bounding_boxes(css(".bar button")))
    expect bar.x >= 0.0 and right_of(bar) <= F64(width)
    expect buttons[0].x > bar.x and buttons.all(button => right_of(button) < right_of(bar))
    for i, label in tab.bounding_boxes(css(".tool span")) {
      expect label.x >= buttons[i].x + 2.0 and right_of(label) <= right_of(buttons[i]) - 2.0
      expect right_of(buttons[i]) <= buttons[i + 1].x or buttons[i + 1].y > label.y
    }
  }
}
