// One root, with its bamboo, its stone, its rot and its twist.
import browser
import math { pi, tau }
import ../rules/lattice { Gap }
import ../rules/root { Root, bamboo_seasons, seasons_to_fuse, seasons_to_reach }
import ./brush { Color, Pen, dot, ink, line, outline, oval, rgb }
import ./geometry { Curve, at, mix, polar, sample, scatter }
import ./layout

// A root as it's drawn, which may be partway from one season to the next.
pub data Look {
  gap: Gap,
  curve: Curve,
  root: Root,
  wood: F64,
  reach: F64,
  bamboo: F64,
  is_dead: Bool = false,
}

pub fn Look.between(gap: Gap, before: Root, after: Root, share: F64) -> Look {
  Look {
    gap,
    curve: layout.root_curve(gap, after.heading),
    root: if share < 0.5 { before } else { after },
    wood: mix(F64(before.wood), F64(after.wood), share),
    reach: mix(reach_of(before), reach_of(after), share),
    bamboo: mix(F64(before.bamboo), F64(after.bamboo), share) / F64(bamboo_seasons),
  }
}

// How much of its gap the root has crossed.
fn reach_of(root: Root) -> F64 {
  match root.tip {
    :reaching(crept) => mix(0.25, 1.0, F64(crept) / F64(seasons_to_reach))
    else => 1.0
  }
}

fn Look.radius(self) -> F64 { layout.root_radius(@wood) }

// Young roots are a pale copper, and darken as they thicken.
fn Look.bark(self) -> Color {
  if @is_dead { return rgb(128, 126, 118) }
  rgb(222, 150, 92)
    .toward(rgb(150, 110, 70), @wood / 50.0)
    .toward(rgb(122, 98, 68), (@wood - 50.0) / 200.0)
}

// Bamboo yellows, and then goes gray and thin.
pub fn paint_bamboo(pen: Pen, look: Look) {
  if look.bamboo <= 0.0 { return }
  color = rgb(150, 140, 116)
    .toward(rgb(226, 196, 104), look.bamboo * 2.5)
    .toward(rgb(176, 208, 84), look.bamboo * 2.5 - 1.5)
  drop = at(0.0, look.radius() * 0.7 + 3.0)
  (from, to) = (look.curve.from + drop, look.curve.to + drop)
  pen.save()
  pen.global_alpha = pen.global_alpha * min(look.bamboo * 6.0, 1.0)
  pen.line_cap = :butt
  outline(pen, [from.toward(to, -0.05), from.toward(to, 1.05)])
  ink(pen, (color * 0.45).css(), 6.0 + look.bamboo * 2.0)
  ink(pen, color.css(), 4.0 + look.bamboo * 2.0)
  across = polar((to - from).angle() + pi / 2.0, 3.8)
  for node in 0..5 {
    center = from.toward(to, 0.06 + F64(node) * 0.22)
    line(pen, [center - across, center + across], (color * 0.55).css(), 1.6)
  }

  pen.restore()
}

// A root is a braid, which gains strands as it thickens.
pub fn paint_root(pen: Pen, look: Look) {
  strand_count = 1 + (look.wood.sqrt() / 2.7).to_int_clamped()
  width = look.radius() * 2.0 / F64(strand_count).pow(0.72)
  for strand in 0..strand_count {
    key = look.gap * 10 + strand
    (turns, phase) = (scatter(key, 1, low: 0.7, high: 1.5), F64(strand) * 2.4 + F64(look.gap))
    sway = max(look.radius() - width / 2.0, 1.6)
    outline(pen, sample(14, t => {
      along = t * look.reach
      look.curve.beside(
        along,
        (along * turns * tau + phase).sin() * sway * (0.55 + 0.45 * (along * pi).sin()),
      )
    }))

    bark = look.bark() * scatter(key, 2, low: 0.84, high: 1.14)
    ink(pen, (bark * 0.34).css(), width + 1.6)
    ink(pen, bark.css(), width)
    ink(pen, bark.toward(rgb(255, 240, 200), 0.2).css(), width * 0.3)
  }
}

// Old roots grow moss, ferns and beards of rootlets.
pub fn paint_greenery(pen: Pen, look: Look) {
  for i in 0..(look.wood / 28.0).to_int_clamped() {
    key = look.gap * 20 + i
    t = scatter(key, 3, low: 0.1, high: 0.9)
    top = look.curve.point(t) - at(0.0, look.radius() * 0.72)
    moss = rgb(84, 134, 52).toward(rgb(138, 176, 70), scatter(key, 4))
    oval(
      pen,
      top,
      scatter(key, 5, low: 8.0, high: 17.0),
      4.5,
      moss.css(),
      angle: look.curve.angle(t),
    )
    below = look.curve.point(scatter(key, 6)) + at(0.0, look.radius() * 0.8)
    if i % 2 == 0 { paint_rootlet(pen, below, key) }
    if i == 6 { brush.fern(pen, below, 15.0, key, "#5f9c48") }
  }
}

fn paint_rootlet(pen: Pen, top: geometry.Point, key: Int) {
  length = scatter(key, 7, low: 10.0, high: 44.0)
  line(
    pen,
    sample(5, t => top + at((t * 5.0 + F64(key)).sin() * 2.0 * t, t * length)),
    "#6b4e30",
    1.0,
  )
}

pub fn paint_burdens(pen: Pen, look: Look) {
  for i in 0..look.root.rot * 4 {
    key = look.gap * 20 + i
    center = look.curve.beside(
      scatter(key, 8, low: 0.15, high: 0.85),
      scatter(key, 9, low: -0.5, high: 0.5) * look.radius(),
    )
    dot(pen, center, 2.0 + look.radius() * 0.6, "rgb(40 22 44 / 0.85)")
    oval(pen, center - at(0.0, look.radius() * 0.6), 8.0, 4.0, "#e6d3ee")
  }

  if look.root.has_stone {
    center = look.curve.point(0.5) - at(0.0, look.radius() + 1.0)
    oval(pen, center, 40.0, 13.0, "#3e4644", angle: look.curve.angle(0.5))
    oval(pen, center - at(0.0, 1.0), 37.0, 10.0, "#a9b2b0", angle: look.curve.angle(0.5))
  }
}

pub fn paint_tip(pen: Pen, look: Look) {
  tip = look.curve.point(look.reach)
  match look.root.tip {
    :reaching(_) => brush.leaf(pen, tip, look.curve.angle(look.reach), 11.0, "#fff0c8")
    :settled => paint_knot(pen, look, 2)
    :touching => {
      curl =
        sample(12, t => look.curve.point(0.9) + polar(t * 5.5 + 1.0, 11.0 * t) - at(0.0, t * 9.0))
      line(pen, curl, "#fbe3b4", 2.4)
    }
    :twisted(held) => paint_binding(pen, look, F64(held) / F64(seasons_to_fuse))
    :fused => paint_knot(pen, look, 4)
  }
}

fn paint_knot(pen: Pen, look: Look, coils: Int) {
  for coil in 0..coils {
    angle = scatter(look.gap, coil + 10) * tau
    radius = look.radius() * 0.8 + 1.0
    outline(
      pen,
      sample(6, t => look.curve.to + polar(angle + t * 3.0, radius * (1.0 - 0.5 * (t * pi).sin()))),
    )
    ink(pen, (look.bark() * 0.34).css(), radius * 0.6 + 2.6)
    ink(pen, look.bark().css(), radius * 0.6 + 1.0)
  }
}

// The red cord that holds a twist fades into the bark as the roots take.
fn paint_binding(pen: Pen, look: Look, share: F64) {
  cord = rgb(226, 62, 44).toward(look.bark(), share * 0.6)
  for turn in 0..4 {
    t = 0.8 + F64(turn) * 0.05
    reach = look.radius() + 3.5
    outline(pen, [look.curve.beside(t, -reach), look.curve.beside(t + 0.03, reach)])
    ink(pen, "#4a1c12", 4.2)
    ink(pen, cord.css(), 2.6)
  }
}
