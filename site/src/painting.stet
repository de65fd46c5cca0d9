// Keeps the gorge's canvas painted, a frame at a time.
import browser
import ./film
import ./outlook
import ./picture/brush { Pen }
import ./picture/camera { Camera }
import ./picture/labels
import ./picture/marks
import ./picture/scene { Backdrop }
import ./picture/sizes { Sizes }
import ./saved
import ./showing
import ./tending

// These are set again for the canvas, whenever its size changes.
var marker_sizes = Sizes.of(Camera.fitting(1280.0, 800.0))

live placed_labels = labels.place(saved.game.bridge, outlook.tags, @marker_sizes)

// The canvas is set up afresh each time that it's resized, or the browser resets its graphics.
pub fn animate(canvas: HTMLCanvasElement) {
  loop {
    fit = Fit.of(canvas)
    @marker_sizes = Sizes.of(fit.framing)
    pen = scene.fitted_pen(canvas, fit.camera)
    await paint_until_stale(canvas, fit, pen)
    await wait_for_graphics(pen)
  }
}

// The framing counts the page's pixels, and the camera the screen's. Both are kept, since zooming
// the browser can change the first and leave the second as it was.
data Fit { framing: Camera, camera: Camera }

// More pixels than this would cost more than they'd show.
const sharpest_ratio = 2.0

fn Fit.of(canvas: HTMLCanvasElement) -> Fit {
  framing = Camera.fitting(F64(max(canvas.client_width, 1)), F64(max(canvas.client_height, 1)))
  Fit { framing, camera: framing.sharpened(min(window.device_pixel_ratio, sharpest_ratio)) }
}

// Returns once the canvas has been resized or wiped.
fn paint_until_stale(canvas: HTMLCanvasElement, fit: Fit, pen: Pen) {
  var backdrop = Backdrop(fit.camera), seconds = 0.0
  while Fit.of(canvas) == fit {
    paint(pen, edit backdrop, seconds)
    now = await Window.next_frame()
    if brush.is_wiped(pen) or backdrop.is_wiped() { return }
    if not should_keep_still() { seconds = now / 1000.0 }
  }
}

// With the picture's clock stopped, the mist, the rain and the passers-by keep still.
fn should_keep_still() -> Bool { Window.matches_media("(prefers-reduced-motion: reduce)") }

// Nothing that's painted before the graphics are back would be kept. A browser that can't be asked
// never takes them away.
fn wait_for_graphics(pen: Pen) {
  while pen.is_context_lost() catch _ { false } { _ = await Window.next_frame() }
}

fn paint(pen: Pen, edit backdrop: Backdrop, seconds: F64) {
  if showing.shot is some(shot) {
    return shot.scene(showing.share).paint(pen, edit backdrop, seconds)
  }

  film.everyday_scene(saved.game, showing.regulars, seconds).paint(pen, edit backdrop, seconds)

  marks.paint_guides(pen, tending.tool, tending.targets, tending.chosen)
  if outlook.picked_out is some(gap) { marks.paint_picked_out(pen, gap, @marker_sizes) }
  labels.paint(pen, @placed_labels)
  marks.paint_targets(pen, tending.tool, tending.targets, tending.chosen, @marker_sizes, seconds)
  for gap in outlook.amber { marks.paint_mark(pen, gap, :amber, @marker_sizes) }
  for gap in outlook.red { marks.paint_mark(pen, gap, :red, @marker_sizes) }
}
