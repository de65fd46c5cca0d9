// A rubber fig, on the east bank unless it's mirrored. Its trunk is a bundle of roots, each of
// which climbs from the cliff to a bough.
import browser
import math { pi, tau }
import ./brush { Pen, dot, leaf, rgb, ribbon }
import ./geometry { Curve, Point, at, mix, polar, scatter, smoothed }

const stem_count = 20

pub fn paint_tree(pen: Pen, side: Int) {
  for cluster in 0..46 {
    paint_leaves(pen, cluster * side, crown_point(cluster * side), 0.0)
  }

  for strand in 0..16 { paint_hanging_root(pen, strand * side) }
  for stem in 0..stem_count { paint_stem(pen, stem, side) }
  paint_buttress(pen)
  for cluster in 50..84 {
    paint_leaves(pen, cluster * side, crown_point(cluster * side) + at(0.0, -22.0), 0.5)
  }

  for (i, foot) in [(1, at(468.0, -168.0)), (2, at(500.0, -70.0))] {
    brush.fern(pen, foot, 24.0, i * side, "#6aa04a")
  }
}

// The crown is a dome, with a flat underside.
fn crown_point(key: Int) -> Point {
  reach = polar(-pi * scatter(key, 1), scatter(key, 2).sqrt())
  at(500.0 + reach.x * 320.0, -252.0 + reach.y * 200.0)
}

fn paint_stem(pen: Pen, stem: Int, side: Int) {
  key = stem * side + 100

  // Stems are painted out of order, so that they seem to cross over and under each other.
  across = F64(stem * 7 % stem_count) / F64(stem_count - 1)
  waist = mix(443.0, 497.0, across)
  points = smoothed([
    at(
      mix(425.0, 640.0, across) + scatter(key, 1, low: -20.0, high: 30.0),
      scatter(key, 2, low: 90.0, high: 250.0),
    ),
    at(mix(444.0, 570.0, across) + scatter(key, 3, low: -8.0, high: 16.0), 66.0),
    at(mix(418.0, 528.0, across), 6.0),
    at(waist + scatter(key, 4, low: -6.0, high: 10.0), -50.0),
    at(waist + scatter(key, 5, low: -10.0, high: 10.0), -150.0),
    at(mix(370.0, 590.0, across), -222.0 - (across * pi).sin() * 30.0),
    at(mix(215.0, 780.0, across), -268.0 - (across * pi).sin() * 130.0),
  ])
  width = scatter(key, 6, low: 11.0, high: 19.0)
  bark = rgb(92, 72, 52)
    .toward(rgb(158, 134, 98), F64(stem) / F64(stem_count) * scatter(key, 7, low: 0.5, high: 1.1))
  paint_limb(pen, points.map(point => point + wander(point, key)), width, bark)
}

// Stems twine a little in the trunk, and more as they feel their way down the rock.
fn wander(point: Point, key: Int) -> Point {
  sway = (point.y / scatter(key, 14, low: 20.0, high: 34.0) + scatter(key, 15) * tau).sin()
  at(sway * (5.0 + max(point.y, 0.0) * 0.05), 0.0)
}

fn paint_limb(pen: Pen, points: [Point], width: F64, bark: brush.Color) {
  ribbon(pen, points, "#2e2318", t => width * taper(t) + 2.0)
  ribbon(pen, points, bark.css(), t => width * taper(t))
  shine = points.map(point => point + at(-width * 0.16, -1.0))
  ribbon(pen, shine, "rgb(235 215 165 / 0.2)", t => width * taper(t) * 0.3)
}

fn taper(t: F64) -> F64 { 0.12 + 0.88 * (t * pi).sin() }

// These reach out to the landing, where the deck sprouts.
fn paint_buttress(pen: Pen) {
  for (top, knee) in [
    (at(440.0, 96.0), at(432.0, 26.0)), (at(470.0, -120.0), at(452.0, -6.0)),
    (at(540.0, 30.0), at(450.0, -2.0)),
  ] {
    spur = smoothed([top, knee, at(404.0, 4.0), at(374.0, 0.0)])
    paint_limb(pen, spur, 15.0, rgb(140, 116, 84))
  }
}

fn paint_hanging_root(pen: Pen, key: Int) {
  top = at(scatter(key, 8, low: 215.0, high: 740.0), -270.0)
  length = scatter(key, 9, low: 60.0, high: if top.x < 440.0 { 125.0 } else { 220.0 })
  strand = Curve {
    from: top,
    bend: top + at(scatter(key, 10, low: -9.0, high: 9.0), length / 2.0),
    to: top + at(0.0, length),
  }

  ribbon(pen, strand.points(), "#6f5638", t => 2.6 - t * 1.9)
}

// `light` is higher for the clusters in front.
fn paint_leaves(pen: Pen, key: Int, center: Point, light: F64) {
  (shade, sunlit) = (rgb(22, 66, 48), rgb(134, 182, 82))
  dot(pen, center, 36.0, shade.toward(sunlit, light * 0.3).css())
  for i in 0..54 {
    angle = scatter(key * 60 + i, 11) * tau
    offset = polar(angle, scatter(key * 60 + i, 12).sqrt() * 44.0)
    green = shade.toward(sunlit, 0.16 + light * 0.6 - offset.y / 170.0 + scatter(i, key) * 0.18)
    stalk = center + at(offset.x * 1.25, offset.y * 0.8)
    leaf(pen, stalk, angle + scatter(i, 13, low: -0.6, high: 0.6), 19.0, green.css())
  }
}
