// The twists' dials and the kg tags. Each goes as near to its root as it can, while keeping clear
// of the marks, the markers and the other labels.
import browser
import math { tau }
import ../rules/lattice { Gap, gaps_where }
import ../rules/network { Network }
import ../rules/root { seasons_to_fuse }
import ./brush { Pen, dot, line }
import ./geometry { Point, at, polar }
import ./layout { gap_middle }
import ./lettering { Lettering }
import ./marks { cream, gold }
import ./sizes { Sizes }

pub data Tag { gap: Gap, load: Int, is_enough: Bool }

pub type Face = dial(seasons_held: Int) | tag(Tag)

// All that's within `radius` of a level line, which goes `arm` to each side of the center.
pub data Patch { center: Point, radius: F64, arm: F64 = 0.0 }

fn Patch.overlaps(self, other: Patch) -> Bool {
  apart = other.center - @center
  at(max(apart.x.abs() - @arm - other.arm, 0.0), apart.y).length() < @radius + other.radius
}

// A string ties a label to `knot`, which is on its root.
pub data Label { face: Face, knot: Point, patch: Patch }

pub fn place(bridge: Network, tags: [Tag], sizes: Sizes) -> List<Label> {
  // Room is kept at every gap, so that the labels stay put as marks and markers come and go.
  var taken =
    gaps_where(_ => true).map(gap => Patch { center: gap_middle(gap), radius: marks.reach(sizes) })
  var labels = dials_on(bridge, sizes) + tags.map(tag => label_for(tag, sizes))
  for edit label in labels {
    // A tag only moves straight down or up, so that it stays in line with its root.
    label.patch = nearest_clear(label.patch, if label.face is :tag(_) { 2 } else { 24 }, taken)
    taken.push(label.patch)
  }

  labels
}

// Looks further and further out, in this many directions. There's always room beyond the span.
fn nearest_clear(wanted: Patch, directions: Int, taken: [Patch]) -> Patch {
  var distance = 0.0
  loop {
    for turn in 0..directions {
      offset = polar(tau * (0.25 + F64(turn) / F64(directions)), distance)
      patch = Patch { ..wanted, center: wanted.center + offset }
      if not taken.any(other => patch.overlaps(other)) { return patch }
    }

    distance += wanted.radius / 5.0
  }
}

fn dials_on(bridge: Network, sizes: Sizes) -> List<Label> {
  var dials = List<Label>()
  for gap in 0..lattice.gap_count {
    root = bridge.roots[gap] else continue
    :twisted(held) = root.tip else continue
    if not bridge.has_wood_at_tip(gap) { continue }
    knot = layout.root_curve(gap, root.heading).point(0.8)
    patch = Patch { center: knot + at(0.0, -15.0), radius: sizes.dial }
    dials.push(Label { face: :dial(held), knot, patch })
  }

  dials
}

fn label_for(tag: Tag, sizes: Sizes) -> Label {
  (knot, zoom) = (gap_middle(tag.gap), sizes.tag_zoom)
  patch = Patch { center: knot + at(0.0, 24.0), radius: 8.5 * zoom, arm: 15.0 * zoom }
  Label { face: :tag(tag), knot, patch }
}

const dial_color = "#1b3328"

pub fn paint(pen: Pen, labels: [Label]) {
  for label in labels {
    line(pen, [label.knot, label.patch.center], dial_color, label.patch.radius * 0.15)
  }

  for label in labels {
    match label.face {
      :dial(held) => paint_dial(pen, held, label.patch)
      :tag(tag) => paint_tag(pen, tag, label.patch)
    }
  }
}

fn paint_tag(pen: Pen, tag: Tag, patch: Patch) {
  (paper, print) = if tag.is_enough { ("#1f5c3a", cream) } else { ("#f5cd68", "#33240a") }
  arm = at(patch.arm, 0.0)
  line(pen, [patch.center - arm, patch.center + arm], paper, patch.radius * 2.0)
  Lettering.write(pen, "{tag.load} kg", patch.center, patch.radius * 1.3, print)
}

// A dial fills as its twist's seasons in contact go by.
fn paint_dial(pen: Pen, held: Int, patch: Patch) {
  (center, radius) = (patch.center, patch.radius)
  dot(pen, center, radius, dial_color)
  swept = F64(held) / F64(seasons_to_fuse) * tau
  rim = geometry.sample(12, t => center + polar(t * swept - tau / 4.0, radius * 0.875))
  line(pen, rim, gold, radius * 0.25)
  Lettering.write(pen, "{seasons_to_fuse - held}", center, radius * 1.1, cream)
}
