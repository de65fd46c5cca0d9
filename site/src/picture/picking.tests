import ../rules/places { d }
import ../rules/root

test "a tap on a gap's middle picks it, even when all the others are targets" {
  for gap in 0..lattice.gap_count {
    expect pick_leaning(gap_middle(gap), gaps_where(other => other != gap)) == gap
  }
}

test "a tap on a loose tip picks the root that can be twisted" {
  expect pick_leaning(gap_curve(d(4)).to, [d(4)]) == d(4)
  expect pick_leaning(geometry.at(0.0, -300.0), [d(4)]) is none
}

test "a point anywhere along a gap's line is nearest to that gap" {
  for gap in 0..lattice.gap_count {
    for percent in 1..100 {
      expect pick_by_line(gap_curve(gap).point(F64(percent) / 100.0)) == gap
    }
  }
}

type Across = Int where -480 <= it <= 480
type Down = Int where -180 <= it <= 180

test "no gap is nearer than the nearest, and a point on any wood has one" (x: Across, y: Down) {
  point = geometry.at(F64(x), F64(y))
  distances = gaps_where(_ => true)
    .map(gap => gap_curve(gap).points(steps: 200).map(it => (it - point).length()).min() else 0.0)

  match pick_by_line(point) {
    some(gap) => expect distances.all(it => it > distances[gap] - 0.5) and distances[gap] <= 42.5
    none => expect distances.all(it => it > layout.root_radius(F64(root.thickest_wood)))
  }
}

test "a drag along the deck passes none of the braces" {
  expect gaps_passed(gap_curve(d(4)).to, gap_curve(d(3)).from).map(it => it.gap) == [d(4), d(3)]
}

test "an arrow key visits every target in turn" {
  for side in lattice.Side.all {
    var current: Gap? = none, seen = Set<Gap>()
    for _ in 0..lattice.gap_count {
      current = next_target(current, gaps_where(_ => true), side)
      if current is some(gap) { seen.add(gap) }
    }

    expect seen.size == lattice.gap_count
  }
}
