import ./geometry { Point, at }

// How the picture is fitted into a canvas. The canvas's pixels are `scale` times the picture's
// units, and the picture's origin is at the pixel `origin`.
pub data Camera { width: F64, height: F64, scale: F64, origin: Point }

const least_height = 720.0

// A narrow window shows little more than the span, so that the roots are as large as they can be.
pub fn Camera.fitting(width: F64, height: F64) -> Camera {
  scale = min(width / width.clamp(930.0, 1280.0), height / min(least_height, height * 1.4))

  // In an upright window, the controls are stacked higher below the span.
  Camera {
    width,
    height,
    scale,
    origin: at(width / 2.0, height * (if height > width { 0.41 } else { 0.48 })),
  }
}

pub fn Camera.is_upright(self) -> Bool { @height > @width }

// The same view, on a canvas that has `ratio` times as many pixels each way.
pub fn Camera.sharpened(self, ratio: F64) -> Camera {
  Camera {
    width: (@width * ratio).round(),
    height: (@height * ratio).round(),
    scale: @scale * ratio,
    origin: @origin * ratio,
  }
}

pub fn Camera.to_picture(self, pixel: Point) -> Point { (pixel - @origin) / @scale }

pub fn Camera.to_pixel(self, point: Point) -> Point { point * @scale + @origin }

pub fn Camera.top_left(self) -> Point { @to_picture(at(0.0, 0.0)) }

pub fn Camera.bottom_right(self) -> Point { @to_picture(at(@width, @height)) }
