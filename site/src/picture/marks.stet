// The markers over the bridge: where a tool can be used, what each root bears, and what's in
// danger.
import browser
import math { tau }
import ../rules/lattice { Gap }
import ../rules/network { Network }
import ../rules/root { seasons_to_fuse }
import ../rules/work { Task }
import ./brush { Pen, dot, ink, line, outline }
import ./geometry { Point, at }
import ./layout { gap_curve, gap_middle }
import ./lettering { Lettering }

const cream = "#fff8e0"
const gold = "#ffd45e"
const shadow = "rgb(20 44 34 / 0.6)"

pub fn paint_targets(pen: Pen, task: Task, targets: [Gap], chosen: Gap?, seconds: F64) {
  if chosen is some(gap) {
    line(pen, gap_curve(gap).points(), "rgb(255 244 190 / 0.4)", 24.0)
  }

  for gap in targets {
    if task == :lead {
      paint_sprout(pen, gap, chosen == gap, seconds)
    } else {
      ring(
        pen,
        gap_middle(gap),
        13.0 + (seconds * 3.0).sin(),
        if chosen == gap { gold } else { cream },
      )
    }
  }
}

// The deck's markers stand out from the rest, since it matters most.
fn paint_sprout(pen: Pen, gap: Gap, is_chosen: Bool, seconds: F64) {
  is_deck = lattice.ends_of(gap).is_along(:deck)
  color = if is_deck { gold } else if is_chosen { cream } else { "rgb(255 248 224 / 0.8)" }
  radius = if is_chosen { 13.0 } else if is_deck { 11.5 + (seconds * 3.0).sin() } else { 6.5 }
  pen.set_line_dash([1.0, 7.0])
  line(pen, gap_curve(gap).points(), color, radius * 0.27)
  pen.set_line_dash(List<F64>())
  middle = gap_middle(gap)
  if is_deck or is_chosen { dot(pen, middle, radius + 1.5, shadow) }
  dot(pen, middle, radius, color)
  for arm in [at(radius * 0.45, 0.0), at(0.0, radius * 0.45)] {
    line(pen, [middle - arm, middle + arm], "#2c5a3c", radius * 0.22)
  }
}

fn ring(pen: Pen, center: Point, radius: F64, color: Str) {
  outline(pen, geometry.sample(24, t => center + geometry.polar(t * tau, radius)))
  ink(pen, shadow, 5.5)
  ink(pen, color, 3.0)
}

pub data Tag { gap: Gap, load: Int, is_enough: Bool }

pub fn tag_point(gap: Gap) -> Point { gap_middle(gap) + at(0.0, 24.0) }

pub fn paint_tag(pen: Pen, tag: Tag, zoom: F64) {
  (paper, print) = if tag.is_enough { ("#1f5c3a", cream) } else { ("#f5cd68", "#33240a") }
  (center, arm) = (tag_point(tag.gap), at(15.0 * zoom, 0.0))
  line(pen, [center - arm, center + arm], paper, 17.0 * zoom)
  Lettering.write(pen, "{tag.load} kg", center, 11.0 * zoom, print)
}

pub fn warning_point(gap: Gap) -> Point { gap_curve(gap).point(0.27) + at(0.0, -6.0) }

pub fn paint_warning(pen: Pen, gap: Gap) {
  center = warning_point(gap)
  brush.shape(
    pen,
    [center + at(0.0, -12.0), center + at(11.0, 8.0), center + at(-11.0, 8.0)],
    "#d8321e",
  )
  pen.close_path()
  ink(pen, cream, 1.8)
  Lettering.write(pen, "!", center + at(0.0, 1.0), 13.0, "white")
}

pub fn dial_point(gap: Gap, heading: lattice.Side) -> Point {
  layout.root_curve(gap, heading).point(0.7) + at(0.0, -15.0)
}

// A dial on each twist fills as its seasons in contact go by.
pub fn paint_dials(pen: Pen, bridge: Network) {
  for gap in 0..lattice.gap_count {
    root = bridge.roots[gap] else continue
    :twisted(held) = root.tip else continue
    center = dial_point(gap, root.heading)
    dot(pen, center, 10.0, "#1b3328")
    swept = F64(held) / F64(seasons_to_fuse) * tau
    line(
      pen,
      geometry.sample(12, t => center + geometry.polar(t * swept - tau / 4.0, 9.0)),
      gold,
      2.5,
    )
    Lettering.write(pen, "{seasons_to_fuse - held}", center, 11.0, cream)
  }
}
