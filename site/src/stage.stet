// The canvas, which fills the window behind the controls.
import browser
import extra/gestures
import ./film
import ./outlook
import ./picture/brush { Pen }
import ./picture/camera { Camera }
import ./picture/geometry { Point, at }
import ./picture/labels
import ./picture/marks
import ./picture/picking
import ./picture/scene { Backdrop }
import ./picture/sizes { Sizes }
import ./saved
import ./showing
import ./tending

// These are set again for the canvas, whenever its size changes.
var marker_sizes = Sizes.of(Camera.fitting(1280.0, 800.0))

live placed_labels = labels.place(saved.game.bridge, outlook.tags, @marker_sizes)

pub view Stage() {
  var pointers = gestures.Pointers.new()

  <canvas
    id="gorge"
    role="application"
    aria-label="The gorge. The left and right arrows choose a place, and Enter works there. With Shift, they stop at every place."
    tabindex="0"
    class.has-target={tending.chosen is some(gap) and tending.targets.has(gap)}
    on.mount={await animate(element)}
    on.pointerdown={if event.button == 0 { @pointers.press(event) }}
    on.pointermove={
      here = point_of(event, event.x, event.y)
      if @pointers.move(event) is some(motion) and motion.pointer_count == 1 {
        drag(event, point_of(event, motion.x - motion.dx, motion.y - motion.dy), here)
      }

      tending.point_at(here)
    }
    on.pointerup={
      if @pointers.lift(event) {
        tending.point_at(point_of(event, event.x, event.y))
        tending.work_on_chosen()
      }
    }
    on.pointercancel={@pointers.cancel(event)}
    on.pointerleave={
      // If the note went as the mouse came onto it, a click on it would land on the gorge.
      if not event.touch and not is_under(".note", at(event.x, event.y)) { tending.look_away() }
    }
    on.keydown.enter={if not event.repeat { tending.work_on_chosen() }}
  ></canvas>
}

fn point_of(event: PointerEvent, x: F64, y: F64) -> Point {
  Camera.fitting(event.width, event.height).to_picture(at(x, y))
}

// The canvas goes on hearing a drag that has gone under a panel.
fn drag(event: PointerEvent, from: Point, to: Point) {
  camera = Camera.fitting(event.width, event.height)
  for passing in picking.gaps_passed(from, to) {
    if not is_under(".panel, .toast", camera.to_pixel(passing.point)) {
      tending.drag_over(passing.gap)
    }
  }
}

fn is_under(selector: Str, pixel: Point) -> Bool {
  document.element_from_point(pixel.x, pixel.y)?.closest(selector) is not none
}

// More pixels than this would cost more than they'd show.
const sharpest_ratio = 2.0

// This one counts the page's pixels, however fine the screen's are.
fn framing_of(canvas: HTMLCanvasElement) -> Camera {
  Camera.fitting(F64(max(canvas.client_width, 1)), F64(max(canvas.client_height, 1)))
}

fn camera_for(canvas: HTMLCanvasElement) -> Camera {
  framing_of(canvas).sharpened(min(window.device_pixel_ratio, sharpest_ratio))
}

fn animate(canvas: HTMLCanvasElement) {
  loop {
    (framing, camera) = (framing_of(canvas), camera_for(canvas))
    @marker_sizes = Sizes.of(framing)
    pen = scene.fitted_pen(canvas, camera)
    var backdrop = Backdrop(camera), seconds = 0.0

    // Zooming the browser can change the framing, and leave the screen's pixels as they were.
    while framing_of(canvas) == framing and camera_for(canvas) == camera {
      paint(pen, edit backdrop, seconds)
      now = await Window.next_frame()
      if brush.is_wiped(pen) or backdrop.is_wiped() { break }

      // With its clock stopped, the mist, the rain and the passers-by keep still.
      if not Window.matches_media("(prefers-reduced-motion: reduce)") { seconds = now / 1000.0 }
    }

    // Nothing that's painted before the graphics are back would be kept. A browser that can't be
    // asked never takes them away.
    while pen.is_context_lost() catch _ { false } { _ = await Window.next_frame() }
  }
}

fn paint(pen: Pen, edit backdrop: Backdrop, seconds: F64) {
  if showing.shot is some(shot) {
    return shot.scene(showing.share).paint(pen, edit backdrop, seconds)
  }

  film.everyday_scene(saved.game, showing.regulars, seconds).paint(pen, edit backdrop, seconds)

  marks.paint_guides(pen, tending.tool, tending.targets, tending.chosen)
  if outlook.picked_out is some(gap) { marks.paint_picked_out(pen, gap, @marker_sizes) }
  labels.paint(pen, @placed_labels)
  marks.paint_targets(pen, tending.tool, tending.targets, tending.chosen, @marker_sizes, seconds)
  for gap in outlook.amber { marks.paint_mark(pen, gap, :amber, @marker_sizes) }
  for gap in outlook.red { marks.paint_mark(pen, gap, :red, @marker_sizes) }
}
