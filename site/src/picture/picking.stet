// Which gap someone means by a tap, a drag or an arrow key.
import ../rules/lattice { Gap, gaps_where }
import ./geometry { Point }
import ./layout { gap_curve, gap_middle }

const tap_reach = 42.0
const drag_reach = 18.0

// A gap where the tool can be used counts as this much nearer than it is.
const target_pull = 10.0

// The ends of a gap are left out, since it shares them with its neighbors.
fn distance_to(gap: Gap, point: Point) -> F64 {
  curve = gap_curve(gap)
  geometry.sample(6, t => curve.point(0.2 + t * 0.6)).map(it => (it - point).length()).min()
    else 0.0
}

pub fn gap_near(point: Point, targets: [Gap]) -> Gap? {
  gaps_where(gap => distance_to(gap, point) <= tap_reach)
    .min_by(gap => distance_to(gap, point) - (if targets.has(gap) { target_pull } else { 0.0 }))
}

// This goes by the whole of each gap's line and by nothing else, so no job changes its answer.
pub fn nearest_gap(point: Point) -> Gap? {
  nearest = try gaps_where(_ => true).min_by(gap => distance_to_line(gap, point))
  if distance_to(nearest, point) <= tap_reach { nearest } else { none }
}

fn distance_to_line(gap: Gap, point: Point) -> F64 {
  line = gap_curve(gap).points()
  closest = List.filled_by(line.size - 1, i => closest_on_line(line[i], line[i + 1], point))
  closest.map(it => (it - point).length()).min() else panic("a line has two ends")
}

// The point is where a drag came closest to the gap's middle.
pub data Passing { gap: Gap, point: Point }

// The gaps whose middles a drag has passed, in the order that it passed them.
pub fn gaps_passed(from: Point, to: Point) -> List<Passing> {
  gaps_where(_ => true)
    .map(gap => Passing { gap, point: closest_on_line(from, to, gap_middle(gap)) })
    .filter(it => (it.point - gap_middle(it.gap)).length() <= drag_reach)
    .sorted_by(it => (gap_middle(it.gap) - from).length())
}

fn closest_on_line(from: Point, to: Point, point: Point) -> Point {
  (along, offset) = (to - from, point - from)
  if along.length() == 0.0 { return from }
  from.toward(
    to,
    ((along.x * offset.x + along.y * offset.y) / along.length().powi(2)).clamp(0.0, 1.0),
  )
}

// The next target to the east or the west, going round at the end.
pub fn next_target(current: Gap?, targets: [Gap], side: lattice.Side) -> Gap? {
  direction = if side == :east { 1.0 } else { -1.0 }
  in_order = targets.sorted_by(gap => gap_middle(gap).x * direction)
  from = current else return in_order.first()
  in_order.first_where(gap => gap_middle(gap).x * direction > gap_middle(from).x * direction)
    else in_order.first()
}
