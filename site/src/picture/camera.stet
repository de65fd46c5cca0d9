import ./geometry { Point, at }

// How the picture is fitted into a canvas. The canvas's pixels are `scale` times the picture's
// units, and the picture's origin is at the pixel `origin`.
pub data Camera { width: F64, height: F64, scale: F64, origin: Point }

// From one of these widths to the other, a unit of the picture is a pixel, if the height allows.
// The first is the span's 880 units and a little of each bank, and a narrower window shrinks the
// picture to keep that in view. A window that's wider than the second enlarges the picture.
const least_width = 930.0
const most_width = 1280.0

// This much of the picture's height stays in view, which leaves room for the panels.
const least_height = 720.0

// But a very short window crops the sky and the river, so that the roots are large enough to tap.
// Its height never puts more than this many units in a pixel.
const most_units_per_pixel = 1.4

// How far down the window the span is. An upright one has its controls stacked higher below it.
const span_level = 0.48
const upright_span_level = 0.41

pub fn Camera.fitting(width: F64, height: F64) -> Camera {
  width_in_view = width.clamp(least_width, most_width)
  height_in_view = min(least_height, height * most_units_per_pixel)
  scale = min(width / width_in_view, height / height_in_view)
  level = if is_upright(width, height) { upright_span_level } else { span_level }
  Camera { width, height, scale, origin: at(width / 2.0, height * level) }
}

fn is_upright(width: F64, height: F64) -> Bool { height > width }

pub fn Camera.is_upright(self) -> Bool { is_upright(@width, @height) }

// The same view, on a canvas that has `ratio` times as many pixels each way.
pub fn Camera.sharpened(self, ratio: F64) -> Camera {
  Camera {
    width: (@width * ratio).round(),
    height: (@height * ratio).round(),
    scale: @scale * ratio,
    origin: @origin * ratio,
  }
}

pub fn Camera.to_picture(self, pixel: Point) -> Point { (pixel - @origin) / @scale }

pub fn Camera.to_pixel(self, point: Point) -> Point { point * @scale + @origin }

pub fn Camera.top_left(self) -> Point { @to_picture(at(0.0, 0.0)) }

pub fn Camera.bottom_right(self) -> Point { @to_picture(at(@width, @height)) }
