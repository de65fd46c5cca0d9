// Which gap someone means by a tap, a drag or an arrow key.
import ../rules/lattice { Gap, gaps_where }
import ./geometry { Point }
import ./layout { gap_curve, gap_middle }

const tap_reach = 42.0
const drag_reach = 18.0

// A gap where the tool can be used counts as this much nearer than it is.
const target_pull = 10.0

// Of the gaps within reach, this picks the one whose middle part is nearest, but leans toward those
// where the tool can be used.
pub fn pick_leaning(point: Point, targets: [Gap]) -> Gap? {
  gaps_where(gap => is_in_reach(gap, point)).min_by(gap => {
    distance_to_middle_part(gap, point) - (if targets.has(gap) { target_pull } else { 0.0 })
  })
}

// This picks the gap whose whole line is nearest, whatever is in it, so no job changes its answer.
// If that gap is out of reach, it picks none.
pub fn pick_by_line(point: Point) -> Gap? {
  nearest = try gaps_where(_ => true).min_by(gap => distance_to_whole_line(gap, point))
  if is_in_reach(nearest, point) { nearest } else { none }
}

// Both ways of picking measure their reach from a gap's middle part.
fn is_in_reach(gap: Gap, point: Point) -> Bool { distance_to_middle_part(gap, point) <= tap_reach }

// This leaves out a fifth of the gap at each end, since it shares its ends with its neighbors.
fn distance_to_middle_part(gap: Gap, point: Point) -> F64 {
  curve = gap_curve(gap)
  geometry.sample(6, t => curve.point(0.2 + t * 0.6)).map(it => (it - point).length()).min()
    else 0.0
}

fn distance_to_whole_line(gap: Gap, point: Point) -> F64 {
  line = gap_curve(gap).points()
  closest = List.filled_by(line.size - 1, i => closest_on_segment(line[i], line[i + 1], point))
  closest.map(it => (it - point).length()).min() else panic("a line has two ends")
}

// The point is where a drag came closest to the gap's middle.
pub data Passing { gap: Gap, point: Point }

// The gaps whose middles a drag has passed, in the order that it passed them.
pub fn gaps_passed(from: Point, to: Point) -> List<Passing> {
  gaps_where(_ => true)
    .map(gap => Passing { gap, point: closest_on_segment(from, to, gap_middle(gap)) })
    .filter(it => (it.point - gap_middle(it.gap)).length() <= drag_reach)
    .sorted_by(it => (gap_middle(it.gap) - from).length())
}

fn closest_on_segment(from: Point, to: Point, point: Point) -> Point {
  (along, offset) = (to - from, point - from)
  if along.length() == 0.0 { return from }
  from.toward(
    to,
    ((along.x * offset.x + along.y * offset.y) / along.length().powi(2)).clamp(0.0, 1.0),
  )
}

// The next target to the east or the west, going round at the end.
pub fn next_target(current: Gap?, targets: [Gap], side: lattice.Side) -> Gap? {
  direction = if side == :east { 1.0 } else { -1.0 }
  in_order = targets.sorted_by(gap => gap_middle(gap).x * direction)
  from = current else return in_order.first()
  in_order.first_where(gap => gap_middle(gap).x * direction > gap_middle(from).x * direction)
    else in_order.first()
}
