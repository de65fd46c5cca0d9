// Points, curves and repeatable chance. In the picture, y points down, and the origin is midway
// between the two landings.

pub data Point { x: F64 = 0.0, y: F64 = 0.0 }
pub Point is vector

pub fn at(x: F64, y: F64) -> Point { Point { x, y } }

pub fn Point.length(self) -> F64 { @x.hypot(@y) }

pub fn Point.angle(self) -> F64 { @y.atan2(@x) }

pub fn Point.toward(self, other: Point, share: F64) -> Point { self + (other - self) * share }

pub fn polar(angle: F64, length: F64) -> Point { at(angle.cos(), angle.sin()) * length }

pub fn mix(from: F64, to: F64, share: F64) -> F64 { from + (to - from) * share }

// Goes from 0 to 1 with a gentle start and end.
pub fn ease(share: F64) -> F64 {
  t = share.clamp(0.0, 1.0)
  t * t * (3.0 - 2.0 * t)
}

// A number from `low` to `high` that looks random, but is always the same for the same keys.
pub fn scatter(key: Int, salt: Int, low: F64 = 0.0, high: F64 = 1.0) -> F64 {
  noise = (F64(key) * 12.9898 + F64(salt) * 78.233).sin() * 43758.5453
  mix(low, high, noise - noise.floor())
}

// A quadratic Bézier curve. Along it, t goes from 0 to 1.
pub data Curve { from: Point, bend: Point, to: Point }

pub fn Curve.point(self, t: F64) -> Point { @from.toward(@bend, t).toward(@bend.toward(@to, t), t) }

pub fn Curve.angle(self, t: F64) -> F64 { (@bend.toward(@to, t) - @from.toward(@bend, t)).angle() }

// The point that's this far to one side of the curve.
pub fn Curve.beside(self, t: F64, offset: F64) -> Point {
  angle = @angle(t)
  @point(t) + at(-angle.sin(), angle.cos()) * offset
}

pub fn Curve.reversed(self) -> Curve { Curve { from: @to, bend: @bend, to: @from } }

pub fn Curve.points(self, steps: Size = 10) -> List<Point> { sample(steps, t => @point(t)) }

pub fn sample(steps: Size, point_at: fn(F64) -> Point) -> List<Point> {
  List.filled_by(steps + 1, i => point_at(F64(i) / F64(steps)))
}

// Rounds off a line's corners, and keeps its ends.
pub fn smoothed(points: [Point], passes: Int = 3) -> List<Point> {
  if passes == 0 or points.size < 3 { return points }
  var cut: List<Point> = [points[0]]
  for i in 1..points.size {
    cut.push(points[i - 1].toward(points[i], 0.25))
    cut.push(points[i - 1].toward(points[i], 0.75))
  }

  cut.push(points[points.size - 1])
  smoothed(cut, passes: passes - 1)
}
