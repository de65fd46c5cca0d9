// The markers that show where a tool can be used.
import browser
import math { tau }
import ../rules/lattice { Gap }
import ../rules/work { Task }
import ./brush { Pen, dot, ink, line, outline }
import ./geometry { Point, at }
import ./layout { gap_curve, gap_middle }

const cream = "#fff8e0"
const gold = "#ffd45e"
const shadow = "rgb(20 44 34 / 0.6)"

pub fn paint_targets(pen: Pen, task: Task, targets: [Gap], chosen: Gap?, seconds: F64) {
  if chosen is some(gap) {
    line(pen, gap_curve(gap).points(), "rgb(255 244 190 / 0.4)", 24.0)
  }

  for gap in targets {
    color = if chosen == gap { gold } else { cream }
    radius = if chosen == gap { 12.0 } else { 9.5 + (seconds * 3.0).sin() }
    if task == :lead {
      paint_sprout(pen, gap, radius, color)
    } else {
      ring(pen, gap_middle(gap), radius + 4.0, color)
    }
  }
}

fn paint_sprout(pen: Pen, gap: Gap, radius: F64, color: Str) {
  pen.set_line_dash([1.0, 7.0])
  line(pen, gap_curve(gap).points(), color, 2.6)
  pen.set_line_dash(List<F64>())
  middle = gap_middle(gap)
  dot(pen, middle, radius + 1.5, shadow)
  dot(pen, middle, radius, color)
  for arm in [at(4.5, 0.0), at(0.0, 4.5)] {
    line(pen, [middle - arm, middle + arm], "#2c5a3c", 2.2)
  }
}

fn ring(pen: Pen, center: Point, radius: F64, color: Str) {
  outline(pen, geometry.sample(24, t => center + geometry.polar(t * tau, radius)))
  ink(pen, shadow, 5.5)
  ink(pen, color, 3.0)
}
