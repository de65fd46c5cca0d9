// Where the lattice's spots and gaps are in the picture.
import ../rules/lattice { Gap, Spot, column_of, ends_of, is_deck, row_of, tree_spots }
import ./geometry { Curve, Point, at, scatter }

const column_width = 55.0
const sag = 30.0

pub fn spot_point(spot: Spot) -> Point {
  x = F64(column_of(spot) - lattice.last_column / 2) * column_width
  deck_height = sag * (1.0 - (x / (7.0 * column_width)).powi(2))
  rise = match row_of(spot) {
    :rail => 80.0 + (x / 440.0).powi(4) * 22.0
    :deck => 0.0
    :keel => -72.0
  }

  // Nothing that has grown is quite regular.
  stray = if tree_spots.has(spot) { 0.0 } else if row_of(spot) == :deck { 3.0 } else { 8.0 }
  at(x, deck_height - rise) + at(scatter(spot, 1) * 2.0 - 1.0, scatter(spot, 2) * 2.0 - 1.0) * stray
}

// The line that a root takes across the gap, from west to east.
pub fn gap_curve(gap: Gap) -> Curve {
  ends = ends_of(gap)
  (from, to) = (spot_point(ends.west), spot_point(ends.east))
  slack = if is_deck(gap) {
    at(0.0, 3.0)
  } else {
    at(scatter(gap, 3, low: -11.0, high: 11.0), scatter(gap, 4, low: 3.0, high: 15.0))
  }

  Curve { from, bend: from.toward(to, 0.5) + slack, to }
}

// The same line, from the root's base to its tip.
pub fn root_curve(gap: Gap, heading: lattice.Side) -> Curve {
  if heading == :east { gap_curve(gap) } else { gap_curve(gap).reversed() }
}

pub fn gap_middle(gap: Gap) -> Point { gap_curve(gap).point(0.5) }

// How far a root's surface is from its line.
pub fn root_radius(wood: F64) -> F64 { 0.8 + wood.sqrt() * 0.66 }
