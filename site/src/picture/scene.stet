// Puts the picture together, from back to front.
import browser
import ../rules/crossing { Crossing }
import ../rules/network { Network }
import ./banks
import ./brush { Pen }
import ./camera { Camera }
import ./mood { Mood }
import ./people
import ./procession { Procession }
import ./rain
import ./span
import ./trees
import ./valley

// The parts that never move take the longest to paint, so they're painted once and kept.
pub type Backdrop {
  pub readonly camera: Camera,
  hills: HTMLCanvasElement,
  banks: HTMLCanvasElement,
  span: HTMLCanvasElement,
  painted_bridge: Network = Network(),
}

pub fn Backdrop.new(camera: Camera) -> Backdrop {
  Backdrop {
    camera,
    hills: layer(camera, pen => valley.paint_hills(pen, camera)),
    banks: layer(camera, paint_banks),
    span: layer(camera, _ => {}),
  }
}

pub fn Backdrop.is_wiped(self) -> Bool {
  [@hills, @banks, @span].any(canvas => brush.is_wiped(pen_of(canvas)))
}

// A bridge that isn't growing is kept too, until it changes.
fn Backdrop.paint_resting(edit self, pen: Pen, bridge: Network) {
  if bridge != @painted_bridge {
    span.paint_span(fitted_pen(@span, @camera), bridge, bridge, 1.0)
    @painted_bridge = bridge
  }

  paste(pen, @span)
}

fn paint_banks(pen: Pen) {
  for side in [-1, 1] {
    pen.save()
    pen.scale(side, 1)
    banks.paint_bank(pen, side)
    trees.paint_tree(pen, side)
    pen.restore()
  }
}

fn layer(camera: Camera, paint_layer: fn(Pen)) -> HTMLCanvasElement {
  canvas = document.create_element("canvas")
  paint_layer(fitted_pen(canvas, camera))
  canvas
}

// Sizes the canvas for the camera, which wipes it.
pub fn fitted_pen(canvas: HTMLCanvasElement, camera: Camera) -> Pen {
  canvas.width = camera.width.to_int_clamped(low: 1)
  canvas.height = camera.height.to_int_clamped(low: 1)
  pen = pen_of(canvas)
  brush.aim(pen, camera)
  pen
}

fn pen_of(canvas: HTMLCanvasElement) -> Pen {
  canvas.get_context("2d") else panic("a canvas has a 2D context")
}

fn paste(pen: Pen, canvas: HTMLCanvasElement) {
  pen.save()
  pen.reset_transform()
  pen.draw_image(canvas, 0, 0)
  pen.restore()
}

// One instant of the gorge. The bridge is this share of the way from `before` to `after`.
pub data Scene {
  year: Int,
  before: Network,
  after: Network,
  share: F64 = 1.0,
  mood: Mood = mood.dry_season,
  procession: Procession? = none,
}

pub fn Scene.of(year: Int, bridge: Network) -> Scene {
  Scene { year, before: bridge, after: bridge }
}

pub fn Scene.of_crossing(year: Int, crossing: Crossing, share: F64) -> Scene {
  // The bridge that's drawn under a party is the one that was judged to bear it.
  claim result.before == crossing.bridge and result.after == crossing.bridge

  Scene { ..Scene.of(year, crossing.bridge), procession: Procession { crossing, share } }
}

pub fn Scene.paint(self, pen: Pen, edit backdrop: Backdrop, seconds: F64) {
  valley.paint_sky(pen, backdrop.camera, @mood, seconds)
  paste(pen, backdrop.hills)
  valley.paint_mist(pen, seconds)
  valley.paint_river(pen, @mood, seconds)
  paste(pen, backdrop.banks)
  if @before == @after {
    backdrop.paint_resting(pen, @after)
  } else {
    span.paint_span(pen, @before, @after, @share)
  }

  people.paint_keeper(pen, @year)
  if @procession is some(walking) { walking.paint(pen) }
  rain.paint_weather(pen, backdrop.camera, @mood, seconds)
}
