// The markers over the bridge: where a tool can be used, what each root bears, and what's in
// danger.
import browser
import math { tau }
import ../rules/forecast { Mark }
import ../rules/lattice { Gap }
import ../rules/network { Network }
import ../rules/root { seasons_to_fuse }
import ../rules/work { Task }
import ./brush { Pen, dot, ink, line, outline }
import ./geometry { Point, at }
import ./layout { gap_curve, gap_middle }
import ./lettering { Lettering }
import ./sizes { Sizes }

const cream = "#fff8e0"
const gold = "#ffd45e"
const shadow = "rgb(20 44 34 / 0.6)"

pub fn paint_targets(
  pen: Pen,
  task: Task,
  targets: [Gap],
  chosen: Gap?,
  sizes: Sizes,
  seconds: F64,
) {
  if chosen is some(gap) {
    line(pen, gap_curve(gap).points(), "rgb(255 244 190 / 0.4)", 24.0)
  }

  for gap in targets {
    if task == :lead {
      paint_sprout(pen, gap, chosen == gap, sizes, seconds)
    } else {
      ring(
        pen,
        gap_middle(gap),
        sizes.ring + (seconds * 3.0).sin(),
        if chosen == gap { gold } else { cream },
      )
    }
  }
}

// The deck's markers stand out from the rest, since it matters most.
fn paint_sprout(pen: Pen, gap: Gap, is_chosen: Bool, sizes: Sizes, seconds: F64) {
  is_deck = lattice.ends_of(gap).is_along(:deck)
  color = if is_deck { gold } else if is_chosen { cream } else { "rgb(255 248 224 / 0.8)" }
  radius = if is_chosen {
    sizes.ring
  } else if is_deck {
    sizes.deck_sprout + (seconds * 3.0).sin()
  } else {
    sizes.sprout
  }

  pen.set_line_dash([1.0, 7.0])
  line(pen, gap_curve(gap).points(), color, radius * 0.27)
  pen.set_line_dash(List<F64>())
  middle = gap_middle(gap)
  if is_deck or is_chosen { dot(pen, middle, radius + 1.5, shadow) }
  dot(pen, middle, radius, color)
  for arm in [at(radius * 0.45, 0.0), at(0.0, radius * 0.45)] {
    line(pen, [middle - arm, middle + arm], "#2c5a3c", radius * 0.22)
  }
}

fn ring(pen: Pen, center: Point, radius: F64, color: Str) {
  outline(pen, geometry.sample(24, t => center + geometry.polar(t * tau, radius)))
  ink(pen, shadow, 5.5)
  ink(pen, color, 3.0)
}

pub data Tag { gap: Gap, load: Int, is_enough: Bool }

pub fn tag_point(gap: Gap) -> Point { gap_middle(gap) + at(0.0, 24.0) }

pub fn paint_tag(pen: Pen, tag: Tag, sizes: Sizes) {
  zoom = sizes.tag_zoom
  (paper, print) = if tag.is_enough { ("#1f5c3a", cream) } else { ("#f5cd68", "#33240a") }
  (center, arm) = (tag_point(tag.gap), at(15.0 * zoom, 0.0))
  line(pen, [center - arm, center + arm], paper, 17.0 * zoom)
  Lettering.write(pen, "{tag.load} kg", center, 11.0 * zoom, print)
}

// A mark is on its root's middle, where a tool's ring can go round it. Red is a triangle, and amber
// a diamond.
pub fn paint_mark(pen: Pen, gap: Gap, mark: Mark, sizes: Sizes) {
  (paper, print) = if mark == :red { ("#d8321e", "white") } else { ("#ffa51f", "#33240a") }
  corners: List<Point> = match mark {
    :red => [at(0.0, -0.9), at(0.85, 0.55), at(-0.85, 0.55)]
    :amber => [at(0.0, -0.85), at(0.85, 0.0), at(0.0, 0.85), at(-0.85, 0.0)]
  }

  center = gap_middle(gap)
  outline(pen, corners.map(corner => center + corner * sizes.mark))
  pen.close_path()
  ink(pen, print, sizes.mark * 0.55)

  // This stroke rounds the corners, and takes them out to the full width.
  ink(pen, paper, sizes.mark * 0.3)
  pen.fill_style = paper
  pen.fill()
  Lettering.write(pen, "!", center, sizes.mark * 1.15, print)
}

pub fn dial_point(gap: Gap, heading: lattice.Side) -> Point {
  layout.root_curve(gap, heading).point(0.7) + at(0.0, -15.0)
}

// A dial on each twist fills as its seasons in contact go by.
pub fn paint_dials(pen: Pen, bridge: Network, sizes: Sizes) {
  for gap in 0..lattice.gap_count {
    root = bridge.roots[gap] else continue
    :twisted(held) = root.tip else continue
    center = dial_point(gap, root.heading)
    dot(pen, center, sizes.dial, "#1b3328")
    swept = F64(held) / F64(seasons_to_fuse) * tau
    line(
      pen,
      geometry.sample(12, t => center + geometry.polar(t * swept - tau / 4.0, sizes.dial * 0.9)),
      gold,
      sizes.dial * 0.25,
    )
    Lettering.write(pen, "{seasons_to_fuse - held}", center, sizes.dial * 1.1, cream)
  }
}
