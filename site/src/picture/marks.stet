// The markers over the bridge: where a tool can be used, and what's in danger.
import browser
import math { tau }
import ../rules/forecast { Mark }
import ../rules/lattice { Gap, is_deck }
import ../rules/work { Task }
import ./brush { Pen, dot, ink, line, outline }
import ./geometry { Point, at }
import ./layout { gap_curve, gap_middle }
import ./lettering { Lettering }
import ./sizes { Sizes }

pub const cream = "#fff8e0"
pub const gold = "#ffd45e"
const blue = "#14a0ff"
const shadow = "rgb(20 44 34 / 0.6)"

// How far a mark or any tool's marker may reach from a gap's middle, with its pulse and outline.
pub fn reach(sizes: Sizes) -> F64 { max(sizes.ring + 3.75, sizes.mark * 1.3) }

// The root that the keeper wants propped is lit in blue, behind its mark and along each side, so
// that its rot and its bamboo still show.
pub fn paint_picked_out(pen: Pen, gap: Gap, sizes: Sizes) {
  (curve, radius) = (gap_curve(gap), reach(sizes))
  dot(pen, gap_middle(gap), radius, blue)
  for side in [-0.85, 0.85] {
    edge = geometry.sample(16, t => curve.beside(t, side * radius * (4.0 * t * (1.0 - t)).sqrt()))
    line(pen, edge, blue, radius * 0.25)
  }
}

// These lines run the length of a gap, so they go under the labels.
pub fn paint_guides(pen: Pen, task: Task, targets: [Gap], chosen: Gap?) {
  if chosen is some(gap) {
    line(pen, gap_curve(gap).points(), "rgb(255 244 190 / 0.4)", 24.0)
  }

  if task != :lead { return }
  pen.set_line_dash([1.0, 7.0])
  for gap in targets {
    width = if chosen == gap or is_deck(gap) { 3.2 } else { 1.8 }
    line(pen, gap_curve(gap).points(), sprout_color(gap), width)
  }

  pen.set_line_dash(List<F64>())
}

pub fn paint_targets(
  pen: Pen,
  task: Task,
  targets: [Gap],
  chosen: Gap?,
  sizes: Sizes,
  seconds: F64,
) {
  pulse = (seconds * 3.0).sin()
  for gap in targets {
    if task == :lead {
      paint_sprout(pen, gap, chosen == gap, sizes, pulse)
    } else {
      ring(pen, gap_middle(gap), sizes.ring + pulse, if chosen == gap { gold } else { cream })
    }
  }
}

// The deck's markers stand out from the rest, since it matters most.
fn sprout_color(gap: Gap) -> Str {
  if is_deck(gap) { gold } else { cream }
}

fn paint_sprout(pen: Pen, gap: Gap, is_chosen: Bool, sizes: Sizes, pulse: F64) {
  radius = if is_chosen {
    sizes.ring
  } else if is_deck(gap) {
    sizes.deck_sprout + pulse
  } else {
    sizes.sprout
  }

  middle = gap_middle(gap)
  if is_deck(gap) or is_chosen { dot(pen, middle, radius + 1.5, shadow) }
  dot(pen, middle, radius, sprout_color(gap))
  for arm in [at(radius * 0.45, 0.0), at(0.0, radius * 0.45)] {
    line(pen, [middle - arm, middle + arm], "#2c5a3c", radius * 0.22)
  }
}

fn ring(pen: Pen, center: Point, radius: F64, color: Str) {
  outline(pen, geometry.sample(24, t => center + geometry.polar(t * tau, radius)))
  ink(pen, shadow, 5.5)
  ink(pen, color, 3.0)
}

// A mark is on its root's middle, where a tool's ring can go round it. Red is a triangle, and amber
// a diamond.
pub fn paint_mark(pen: Pen, gap: Gap, mark: Mark, sizes: Sizes) {
  (paper, print) = if mark == :red { ("#d8321e", "white") } else { ("#ffa51f", "#33240a") }
  corners: List<Point> = match mark {
    :red => [at(0.0, -0.9), at(0.85, 0.55), at(-0.85, 0.55)]
    :amber => [at(0.0, -0.85), at(0.85, 0.0), at(0.0, 0.85), at(-0.85, 0.0)]
  }

  center = gap_middle(gap)
  outline(pen, corners.map(corner => center + corner * sizes.mark))
  pen.close_path()
  ink(pen, print, sizes.mark * 0.55)

  // This stroke rounds the corners, and takes them out to the full width.
  ink(pen, paper, sizes.mark * 0.3)
  pen.fill_style = paper
  pen.fill()
  Lettering.write(pen, "!", center, sizes.mark * 1.15, print)
}
