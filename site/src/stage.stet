// The canvas, which fills the window behind the controls, and hears the pointer.
import browser
import extra/gestures
import ./painting
import ./picture/camera { Camera }
import ./picture/geometry { Point, at }
import ./picture/picking
import ./tending

pub view Stage() {
  <canvas
    id="gorge"
    role="application"
    aria-label="The gorge. The left and right arrows choose a place, and Enter works there. With Shift, they stop at every place."
    tabindex="0"
    class.has-target={tending.chosen is some(gap) and tending.targets.has(gap)}
    on.mount={await painting.animate(element)}
    on.pointerdown={press(event)}
    on.pointermove={move(event)}
    on.pointerup={lift(event)}
    on.pointercancel={@pointers.cancel(event)}
    on.pointerleave={leave(event)}
    on.keydown.enter={if not event.repeat { tending.work_on_chosen() }}
  ></canvas>
}

// This tells a click or a tap from a drag.
var pointers = gestures.Pointers.new()

// A finger counts as the main button too.
const main_button = 0

fn press(event: PointerEvent) {
  if event.button == main_button { @pointers.press(event) }
}

fn move(event: PointerEvent) {
  here = point_of(event, event.x, event.y)
  if @pointers.move(event) is some(motion) and motion.pointer_count == 1 {
    drag(event, point_of(event, motion.x - motion.dx, motion.y - motion.dy), here)
  }

  tending.point_at(here)
}

fn lift(event: PointerEvent) {
  is_click = @pointers.lift(event)
  if is_click {
    tending.point_at(point_of(event, event.x, event.y))
    tending.work_on_chosen()
  }
}

// If the note went as the mouse came onto it, a click on it would land on the gorge.
fn leave(event: PointerEvent) {
  if not event.touch and not is_under(".note", at(event.x, event.y)) { tending.look_away() }
}

fn point_of(event: PointerEvent, x: F64, y: F64) -> Point {
  Camera.fitting(event.width, event.height).to_picture(at(x, y))
}

// The canvas goes on hearing a drag that has gone under a panel.
fn drag(event: PointerEvent, from: Point, to: Point) {
  camera = Camera.fitting(event.width, event.height)
  for passing in picking.gaps_passed(from, to) {
    if not is_under(".panel, .toast", camera.to_pixel(passing.point)) {
      tending.drag_over(passing.gap)
    }
  }
}

fn is_under(selector: Str, pixel: Point) -> Bool {
  document.element_from_point(pixel.x, pixel.y)?.closest(selector) is not none
}
