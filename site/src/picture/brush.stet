// The few kinds of mark that the whole picture is made of.
import browser
import math { pi, tau }
import ./camera { Camera }
import ./geometry { Point, at, mix, polar, scatter }

pub type Pen = CanvasRenderingContext2D

pub data Color { red: F64, green: F64, blue: F64 }
pub Color is vector

pub fn rgb(red: Int, green: Int, blue: Int) -> Color {
  Color { red: F64(red), green: F64(green), blue: F64(blue) }
}

pub fn Color.toward(self, other: Color, share: F64) -> Color {
  self + (other - self) * share.clamp(0.0, 1.0)
}

pub fn Color.css(self, opacity: F64 = 1.0) -> Text {
  "rgb({@red.round()} {@green.round()} {@blue.round()} / {opacity.to_fixed(3)})"
}

pub fn aim(pen: Pen, camera: Camera) {
  pen.set_transform(camera.scale, 0, 0, camera.scale, camera.origin.x, camera.origin.y)
  pen.line_cap = :round
  pen.line_join = :round
}

// When the browser resets its graphics, a canvas loses its pixels, and its pen forgets its aim.
// That can still be seen afterward, by a tab that was hidden at the time.
pub fn is_wiped(pen: Pen) -> Bool { pen.line_join != :round }

pub fn fill_view(pen: Pen, camera: Camera) {
  (corner, size) = (camera.top_left(), camera.bottom_right() - camera.top_left())
  pen.fill_rect(corner.x, corner.y, size.x, size.y)
}

pub fn fade_down(pen: Pen, top: F64, bottom: F64, from: Str, to: Str) -> CanvasGradient {
  gradient = pen.create_linear_gradient(0, top, 0, bottom)
  gradient.add_color_stop(0, from)
  gradient.add_color_stop(1, to)
  gradient
}

pub fn outline(pen: Pen, points: [Point]) {
  pen.begin_path()
  for point in points { pen.line_to(point.x, point.y) }
}

// Strokes the path that was last outlined.
pub fn ink(pen: Pen, color: Str, width: F64) {
  pen.stroke_style = color
  pen.line_width = width
  pen.stroke()
}

pub fn line(pen: Pen, points: [Point], color: Str, width: F64) {
  outline(pen, points)
  ink(pen, color, width)
}

pub fn shape(pen: Pen, points: [Point], color: Str) {
  outline(pen, points)
  pen.fill_style = color
  pen.fill()
}

pub fn oval(pen: Pen, center: Point, width: F64, height: F64, color: Str, angle: F64 = 0.0) {
  pen.begin_path()
  pen.ellipse(center.x, center.y, width / 2.0, height / 2.0, angle, 0, tau)
  pen.fill_style = color
  pen.fill()
}

pub fn dot(pen: Pen, center: Point, radius: F64, color: Str) {
  oval(pen, center, radius * 2.0, radius * 2.0, color)
}

// An oval that fades to nothing at its edge.
pub fn glow(pen: Pen, center: Point, width: F64, height: F64, color: Color, opacity: F64) {
  pen.save()
  pen.translate(center.x, center.y)
  pen.scale(width / 2.0, height / 2.0)
  gradient = pen.create_radial_gradient(0, 0, 0, 0, 0, 1)
  gradient.add_color_stop(0, color.css(opacity: opacity))
  gradient.add_color_stop(1, color.css(opacity: 0.0))
  pen.fill_style = gradient
  pen.fill_rect(-1, -1, 2, 2)
  pen.restore()
}

// Fills a band along the points, whose width depends on how far along it is, from 0 to 1.
pub fn ribbon(pen: Pen, points: [Point], color: Str, width_at: fn(F64) -> F64) {
  last = points.size - 1
  var left = List<Point>(), right = List<Point>()
  for i, point in points {
    angle = (points[min(i + 1, last)] - points[max(i - 1, 0)]).angle()
    across = polar(angle + pi / 2.0, width_at(F64(i) / F64(last)) / 2.0)
    left.push(point + across)
    right.push(point - across)
  }

  shape(pen, left + right.reversed(), color)
}

pub fn leaf(pen: Pen, stalk: Point, angle: F64, length: F64, color: Str) {
  (tip, middle) = (stalk + polar(angle, length), stalk + polar(angle, length * 0.45))
  across = polar(angle + pi / 2.0, length * 0.42)
  pen.begin_path()
  pen.move_to(stalk.x, stalk.y)
  pen.quadratic_curve_to(middle.x + across.x, middle.y + across.y, tip.x, tip.y)
  pen.quadratic_curve_to(middle.x - across.x, middle.y - across.y, stalk.x, stalk.y)
  pen.fill_style = color
  pen.fill()
}

// A spray of arching fronds.
pub fn fern(pen: Pen, foot: Point, size: F64, key: Int, color: Str) {
  for frond in 0..6 {
    lean = mix(-1.25, 1.25, F64(frond) / 5.0) + scatter(key, frond, low: -0.15, high: 0.15)
    reach = polar(lean - pi / 2.0, size * scatter(key, frond + 9, low: 0.75, high: 1.1))
    droop = at(reach.x * 0.35, reach.x.abs() * 0.3)
    curve = geometry.Curve {
      from: foot,
      bend: foot + at(reach.x * 0.4, reach.y),
      to: foot + reach + droop,
    }

    ribbon(pen, curve.points(steps: 6), color, t => size * 0.17 * (t * pi).sin() + 0.4)
  }
}
