// The two cliffs, with the footpath along their tops and the village on the east one. Each is
// painted as if it were on the east, and `side` mirrors it.
import browser
import math { pi }
import ./brush { Pen, dot, fade_down, fern, line, oval, rgb, shape }
import ./geometry { Curve, Point, at, mix, polar, scatter, smoothed }

const far_out = 4000.0

const cliff_edge: List<Point> = [
  at(430.0, 3.0), at(376.0, 2.0), at(380.0, 20.0), at(420.0, 40.0), at(438.0, 78.0),
  at(424.0, 128.0), at(440.0, 160.0), at(392.0, 196.0), at(398.0, 240.0), at(346.0, 280.0),
  at(362.0, 350.0), at(326.0, 430.0), at(390.0, 600.0), at(340.0, 850.0), at(400.0, 1700.0),
]

pub fn paint_bank(pen: Pen, side: Int) {
  paint_thicket(pen, side)
  if side > 0 { paint_village(pen) } else { paint_standing_stones(pen) }
  paint_palm(pen, at(625.0, 0.0), 190.0, side)
  paint_palm(pen, at(790.0, 0.0), 230.0, side + 5)
  paint_cliff(pen, side)
  paint_footpath(pen, side)
}

fn paint_thicket(pen: Pen, side: Int) {
  for bush in 0..150 {
    key = bush * side
    center = at(500.0 + F64(bush) * 11.0, -scatter(key, 1) * min(20.0 + F64(bush) * 7.0, 110.0))
    green = rgb(44, 98, 72).toward(rgb(78, 134, 84), scatter(key, 2))
    dot(pen, center, scatter(key, 3, low: 22.0, high: 44.0), green.css())
    dot(pen, at(center.x, -10.0), 44.0, "#2f684b")
  }
}

fn paint_cliff(pen: Pen, side: Int) {
  edge = smoothed(
    cliff_edge.map(point => point + at(scatter(side, point.y.to_int_clamped()) * 10.0, 0.0)),
    passes: 2,
  )
  brush.outline(pen, edge + [at(far_out, 1700.0), at(far_out, 3.0)])
  pen.fill_style = fade_down(pen, 0.0, 380.0, "#5b5f4e", "#1c2e2a")
  pen.fill()
  pen.save()
  pen.clip()
  for slab in 0..420 { paint_slab(pen, slab * side) }
  line(pen, edge, "rgb(190 204 160 / 0.22)", 12.0)
  pen.restore()
  for i in 0..70 {
    foot = at(
      450.0 + scatter(i * side, 11).powi(2) * 900.0,
      scatter(i * side, 12, low: 60.0, high: 620.0),
    )
    green = rgb(98, 150, 72).toward(rgb(38, 88, 62), foot.y / 420.0)
    fern(pen, foot, scatter(i, 13, low: 20.0, high: 42.0), i, green.css())
  }

  for i in 0..7 {
    fern(pen, edge[20 + i * 4] + at(8.0, 4.0), 34.0, i * side, "#4f8a48")
  }
}

// The rock lies in level beds, with moss on their ledges.
fn paint_slab(pen: Pen, key: Int) {
  corner =
    at(300.0 + scatter(key, 5).powi(2) * 1500.0, (scatter(key, 6) * 26.0).floor() * 30.0 + 16.0)
  (width, height) =
    (scatter(key, 7, low: 50.0, high: 150.0), scatter(key, 8, low: 18.0, high: 34.0))
  corners = [at(0.0, 0.0), at(width, 3.0), at(width - 8.0, height), at(10.0, height - 2.0)]
  tone = if scatter(key, 9) < 0.6 { "rgb(8 20 18 / 0.16)" } else { "rgb(200 205 170 / 0.07)" }
  shape(pen, corners.map(offset => corner + offset), tone)
  if scatter(key, 10) < 0.4 {
    line(pen, [corner, corner + at(width * 0.7, 2.0)], "rgb(110 156 74 / 0.28)", 4.0)
  }
}

fn paint_footpath(pen: Pen, side: Int) {
  for i in 0..190 {
    x = 392.0 + F64(i) * 9.0
    green = rgb(78, 128, 58).toward(rgb(122, 164, 72), scatter(i * side, 15))
    oval(
      pen,
      at(x, 9.0 + scatter(i * side, 14) * 6.0),
      24.0,
      scatter(i, 16, low: 10.0, high: 24.0),
      green.css(),
    )
  }

  for i in 0..64 {
    oval(pen, at(398.0 + F64(i) * 27.0, 3.0), 25.0, 7.0, "#b4ab8c")
  }
}

fn paint_village(pen: Pen) {
  for (x, size) in [(715.0, 0.8), (584.0, 1.0), (860.0, 1.05), (1010.0, 0.85)] {
    pen.save()
    pen.translate(x, 2)
    pen.scale(size, size)
    paint_house(pen)
    pen.restore()
  }
}

// A house on stilts, whose thatch is shaped like an upturned boat.
fn paint_house(pen: Pen) {
  for x in [-34.0, -12.0, 12.0, 34.0] { line(pen, [at(x, 0.0), at(x, -16.0)], "#43301f", 4.0) }
  shape(pen, [at(-40.0, -13.0), at(40.0, -13.0), at(40.0, -58.0), at(-40.0, -58.0)], "#c29a62")
  for slat in -4..=4 {
    line(pen, [at(F64(slat) * 9.0, -14.0), at(F64(slat) * 9.0, -56.0)], "#9c7544", 1.0)
  }

  shape(pen, [at(-10.0, -13.0), at(10.0, -13.0), at(10.0, -48.0), at(-10.0, -48.0)], "#3a281a")
  roof =
    smoothed([at(-56.0, -44.0), at(-42.0, -88.0), at(0.0, -96.0), at(42.0, -88.0), at(56.0, -44.0)])
  shape(pen, roof, "#a68348")
  for straw in -9..=9 {
    x = F64(straw) * 5.6
    line(
      pen,
      [at(x * 0.6, -86.0), at(x, -43.0)],
      if straw % 2 == 0 { "#c7a660" } else { "#866636" },
      1.6,
    )
  }
}

// Stones like these are raised in the Khasi hills to remember those who came before.
fn paint_standing_stones(pen: Pen) {
  for (x, height) in [(566.0, 48.0), (592.0, 74.0), (618.0, 52.0)] {
    stone = [
      at(x - 11.0, 4.0),
      at(x - 10.0, -height),
      at(x + 8.0, -height - 5.0),
      at(x + 11.0, 4.0),
    ]
    shape(pen, smoothed(stone, passes: 2), "#8d968a")
    line(pen, [at(x - 6.0, -4.0), at(x - 5.0, -height * 0.7)], "#aab2a0", 3.0)
  }
}

// An areca palm.
fn paint_palm(pen: Pen, foot: Point, height: F64, key: Int) {
  crown = foot + at(scatter(key, 20, low: 10.0, high: 30.0), -height)
  line(
    pen,
    Curve { from: foot + at(22.0, 0.0), bend: foot + at(14.0, -height / 2.0), to: crown }.points(),
    "#8a8f72",
    4.5,
  )
  for frond in 0..9 {
    reach = polar(mix(-pi - 0.2, 0.2, F64(frond) / 8.0), 46.0)
    curve = Curve {
      from: crown,
      bend: crown + reach * 0.8 + at(0.0, -12.0),
      to: crown + reach + at(0.0, 12.0),
    }

    brush.ribbon(
      pen,
      curve.points(),
      if frond % 2 == 0 { "#3f7f48" } else { "#5c9a4e" },
      t => 9.0 * (t * pi).sin(),
    )
  }
}
