// What's on show. A year is saved the moment that it's begun, and then its film is played, so a
// reload or a skip can't change how it turns out.
import widgets/toasts
import ./film { Shot }
import ./notes
import ./rules/game { Game, Photo }
import ./saved
import ./sounds
import ./story

// The shot that's playing, and how much of it has gone by.
pub var shot: Shot? = none
pub var share = 0.0

// What's open over the gorge.
pub type Overlay = album | help | new_photo(Photo)

pub var overlay: Overlay? = none

var game_before_film: Game? = none
var is_skipping = false

pub live is_playing = @game_before_film is not none

// While a film plays, the figures stay as they were, so as not to give away its ending.
pub live game = @game_before_film else saved.game
pub live bridge = @shot?.before else saved.game.bridge

pub live regulars = film.regulars(saved.game)

pub action pass_year() {
  skip if running

  if @is_playing or pause.running { return }
  before = saved.game
  if not saved.end_year() { return pause() }
  year = before.year_ahead()
  var shots = film.seasons_of(year, before.year)
  new_photo = copy saved.game.album.get(before.album.size)
  if new_photo is some(photo) { shots.push(film.first_crossing(photo)) }
  await play(shots, before)
  if notes.report_of(year, before.year) is some(report) { toasts.show(report) }
  if story.handover_after(before.year) is some(news) { toasts.show(news) }
  if new_photo is some(photo) { @overlay = :new_photo(photo) }
}

pub action look_back() {
  skip if running

  if @is_playing { return }
  @overlay = none
  await play(film.time_lapse(saved.record), saved.game)
}

pub fn open(overlay: Overlay) { @overlay = overlay }

pub fn close_overlay() { @overlay = none }

// Stops any film, without the news that would have followed it.
pub fn clear() {
  pass_year.stop()
  look_back.stop()
  (@game_before_film, @shot, @overlay) = (none, none, none)
}

// Another tab may be the one that starts a new gorge.
task leave_with_the_gorge {
  restart on saved.seed

  clear()
}

pub fn skip_ahead() { @is_skipping = true }

fn play(shots: [Shot], before: Game) {
  (@game_before_film, @is_skipping) = (before, false)
  for next in shots {
    (@shot, @share) = (next, 0.0)
    if not @is_skipping { sounds.accompany(next) }
    await run_for(next.seconds)
  }

  (@game_before_film, @shot) = (none, none)
  pause()
}

// A year can't be undone, so a press passes none for a moment after a film ends or this tab catches
// up with another. It was meant for what was on show before.
action pause() {
  restart if running

  await sleep(500ms)
}

// A hidden tab gets no frames, so a long wait between two counts as a short one.
const longest_frame_seconds = 0.25

fn run_for(seconds: F64) {
  var last_frame = Clock.monotonic()
  while @share < 1.0 and not @is_skipping {
    _ = await Window.next_frame()
    now = Clock.monotonic()
    passed = min(F64((now - last_frame).ms()) / 1000.0, longest_frame_seconds)
    @share = min(@share + passed / seconds, 1.0)
    last_frame = now
  }
}
