// Ways for page tests to open a game and to point at its places, and read back what it shows.
import json
import test_tabs { BoundingBox, BrowserTab, TestColor, css, open_blank_tab, wait }
import ./outlook
import ./picture/camera { Camera }
import ./picture/geometry { Point, at }
import ./picture/labels
import ./picture/layout
import ./picture/sizes { Sizes }
import ./rules/diary { Diary }
import ./rules/forecast { Mark }
import ./rules/lattice { Gap }
import ./rules/places { deck_places }
import ./rules/work { Job }

// Few frames are drawn, since each takes a while without a graphics card.
pub fn open_game(diary: Diary, has_touch_screen: Bool = false) -> BrowserTab {
  tab = open_blank_tab()
  if has_touch_screen { tab.add_touch_screen() }
  tab.store(:local, "diary", json.encode(diary))
  tab.set_frame_rate(4)
  tab.visit("/")
  tab
}

// The canvas shows a change only at its next frame.
pub fn wait_for_a_frame() { wait(300ms) }

// The first N passes the year, and the second skips its film.
pub fn pass_year_without_film(tab: BrowserTab) {
  for _ in 0..2 { tab.press("n") }
  wait(500ms)
}

pub fn gorge() -> Text { css("#gorge") }

pub fn west_end(gap: Gap) -> Point { layout.gap_curve(gap).from }

pub fn east_end(gap: Gap) -> Point { layout.gap_curve(gap).to }

pub fn pixel_of(tab: BrowserTab, point: Point) -> Point {
  box = tab.bounding_box(gorge())
  Camera.fitting(box.width, box.height).to_pixel(point)
}

pub fn color_at(tab: BrowserTab, point: Point) -> TestColor {
  pixel = pixel_of(tab, point)
  tab.color_at(gorge(), pixel.x, pixel.y)
}

// Wood is redder than it's green, and the hills behind it are the other way round. By default this
// looks a third of the way along the gap, clear of any stone or marker.
pub fn shows_wood(tab: BrowserTab, gap: Gap, along: F64 = 0.3) -> Bool {
  curve = layout.gap_curve(gap)
  [-2.0, 0.0, 2.0]
    .map(offset => color_at(tab, curve.beside(along, offset)))
    .any(it => it.r > it.g + 8)
}

pub fn is_red(color: TestColor) -> Bool { color.r > 200 and color.g < 80 }

pub fn is_amber(color: TestColor) -> Bool { color.r > 240 and 150 < color.g < 180 and color.b < 50 }

// This looks just beside the mark's "!".
pub fn mark_shown(tab: BrowserTab, gap: Gap) -> Mark? {
  color = color_at(tab, layout.gap_middle(gap) + at(4.5, 3.0))
  if is_red(color) { :red } else if is_amber(color) { :amber } else { none }
}

// The deck's places that show this color, at this offset from their middles.
fn deck_showing(tab: BrowserTab, offset: Point, is_it: fn(TestColor) -> Bool) -> List<Gap> {
  wait_for_a_frame()
  deck_places.filter(gap => is_it(color_at(tab, layout.gap_middle(gap) + offset)))
}

pub fn deck_lit_in_blue(tab: BrowserTab) -> List<Gap> {
  deck_showing(tab, at(10.0, -10.0), it => it.r < 40 and it.b > 240)
}

// A tool's ring is either cream or gold.
pub fn deck_ringed(tab: BrowserTab) -> List<Gap> {
  deck_showing(tab, at(0.0, -13.0), it => it.r > 240 and it.g > 200)
}

// Where the tag or the dial is that's tied to this root.
pub fn label_point(tab: BrowserTab, gap: Gap) -> Point {
  (game, box) = (saved_diary(tab).game(), tab.bounding_box(gorge()))
  sizes = Sizes.of(Camera.fitting(box.width, box.height))
  along = layout.gap_curve(gap).points()
  labels.place(game.bridge, outlook.tags_for(game), sizes)
      .first_where(label => along.any(point => (point - label.knot).length() < 0.1))
      .map(label => label.patch.center)
    else panic("that root has no label")
}

pub fn point_to(tab: BrowserTab, point: Point) {
  pixel = pixel_of(tab, point)
  tab.point_at(gorge(), pixel.x, pixel.y)
}

// The title and the paragraphs of the note that's on show.
pub fn note_shown(tab: BrowserTab) -> List<Text> { tab.texts(css(".note > *")) }

pub fn note_at(tab: BrowserTab, gap: Gap) -> List<Text> {
  point_to(tab, layout.gap_middle(gap))
  note_shown(tab)
}

pub fn click_gap(tab: BrowserTab, gap: Gap) {
  point_to(tab, layout.gap_middle(gap))
  tab.pointer_down()
  tab.pointer_up()
}

// This is the whole window, for a pointer that's to land on whatever is in front.
pub fn screen() -> Text { css(".game") }

pub fn covers(box: BoundingBox, pixel: Point) -> Bool {
  box.x <= pixel.x <= box.x + box.width and box.y <= pixel.y <= box.y + box.height
}

pub fn tap_at(tab: BrowserTab, pixel: Point) {
  tab.finger_down(screen(), pixel.x, pixel.y)
  tab.finger_up()
}

pub fn click_at(tab: BrowserTab, pixel: Point) {
  tab.point_at(screen(), pixel.x, pixel.y)
  tab.pointer_down()
  tab.pointer_up()
}

pub fn days_left(tab: BrowserTab) -> Text { tab.texts(css(".days")).join("") }

fn saved_diary(tab: BrowserTab) -> Diary {
  json.try_decode<Diary>(tab.stored(:local, "diary") else "") else panic("no diary is saved")
}

// This year's jobs, as they've been saved.
pub fn saved_jobs(tab: BrowserTab) -> List<Job> { saved_diary(tab).jobs }
