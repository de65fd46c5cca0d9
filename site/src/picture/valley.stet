// What lies behind the bridge: the sky, the hills, a far waterfall and the river.
import browser
import math
import ./brush { Color, Pen, dot, fade_down, glow, line, oval, rgb }
import ./camera { Camera }
import ./geometry { at, mix, sample, scatter, smoothed }
import ./mood { Mood }

const mist = rgb(232, 242, 228)
const far_down = 1600.0
const river_source = 168.0

pub fn paint_sky(pen: Pen, camera: Camera, mood: Mood, seconds: F64) {
  pen.fill_style = fade_down(pen, -460.0, -130.0, mood.sky.css(), mood.horizon.css())
  brush.fill_view(pen, camera)
  glow(pen, at(70.0, -215.0), 520.0, 420.0, rgb(255, 248, 214), mood.sun * 0.9)
  dot(pen, at(70.0, -215.0), 27.0, rgb(255, 253, 238).css(opacity: mood.sun))
  for cloud in 0..7 {
    x = drifted(cloud, seconds * 4.0, 1500.0)
    glow(pen, at(x, -230.0 - F64(cloud * cloud) * 16.0), 520.0, 70.0, rgb(255, 255, 255), 0.5)
  }
}

// Where something has drifted to, in a band that it leaves on one side and enters on the other.
fn drifted(key: Int, distance: F64, band: F64) -> F64 {
  (scatter(key, 1) * band + distance * scatter(key, 2, low: 0.6, high: 1.4)).floor_mod(band)
    - band / 2.0
}

// A ridge dips to `floor` where the river cuts through it, and climbs away on both sides.
data Ridge { floor: F64, notch: F64, climb: F64, crowns: F64, color: Color }

const plateau = Ridge {
  floor: -168.0,
  notch: 120.0,
  climb: 50.0,
  crowns: 3.0,
  color: rgb(160, 194, 190),
}

const ridges: List<Ridge> = [
  Ridge { floor: -15.0, notch: -40.0, climb: 260.0, crowns: 6.0, color: rgb(140, 183, 166) },
  Ridge { floor: 95.0, notch: 50.0, climb: 340.0, crowns: 9.0, color: rgb(116, 168, 142) },
  Ridge { floor: 186.0, notch: -5.0, climb: 400.0, crowns: 13.0, color: rgb(88, 146, 116) },
]

fn Ridge.height(self, x: F64) -> F64 {
  roll = (x / 83.0 + @floor).sin() * 8.0 + (x / 31.0 + @notch).sin() * 3.0
  @floor - @climb * ((x - @notch).abs() / 620.0).tanh() + roll
}

pub fn paint_hills(pen: Pen, camera: Camera) {
  paint_ridge(pen, camera, plateau)
  paint_waterfall(pen, -70.0, 9.0)
  paint_waterfall(pen, -44.0, 3.0)
  for ridge in ridges { paint_ridge(pen, camera, ridge) }
}

fn paint_ridge(pen: Pen, camera: Camera, ridge: Ridge) {
  (west, east) = (camera.top_left().x - 20.0, camera.bottom_right().x + 20.0)
  skyline = sample(200, t => at(mix(west, east, t), ridge.height(mix(west, east, t))))
  (top, bottom) = (ridge.floor - ridge.climb * 0.5, ridge.floor + 130.0)
  haze = ridge.color.toward(mist, 0.62 - ridge.crowns * 0.03)
  pen.fill_style = fade_down(pen, top, bottom, ridge.color.css(), haze.css())
  brush.outline(pen, skyline + [at(east, far_down), at(west, far_down)])
  pen.fill()

  // The crowns of trees stand along the skyline, and a few catch the light lower down.
  spacing = ridge.crowns * 1.1
  for i in (west / spacing).to_int_clamped()..(east / spacing).to_int_clamped() {
    x = F64(i) * spacing
    crown = at(x, ridge.height(x) + scatter(i, 3) * ridge.crowns)
    radius = ridge.crowns * scatter(i, 4, low: 0.6, high: 1.3)
    shade = ridge.color.toward(haze, (crown.y - top) / (bottom - top))
    dot(pen, crown, radius, shade.css())
    for depth in 1..4 {
      below =
        crown + at(scatter(i, depth + 5) * spacing, scatter(i, depth + 9) * ridge.crowns * 11.0)
      oval(pen, below, radius * 2.2, radius * 1.5, ridge.color.css(opacity: 0.2))
    }
  }
}

fn paint_waterfall(pen: Pen, x: F64, width: F64) {
  top = plateau.height(x)
  fall = sample(12, t => at(x + (t * 5.0).sin() * 1.5, mix(top, -10.0, t)))
  brush.ribbon(pen, fall, "rgb(255 255 255 / 0.75)", t => width * (0.7 + t))
  glow(pen, at(x, -25.0), width * 16.0, 90.0, rgb(255, 255, 255), 0.7)
}

pub fn paint_mist(pen: Pen, seconds: F64) {
  for bank in 0..5 {
    center = at(drifted(bank + 20, seconds * 7.0, 1500.0), -90.0 + F64(bank) * 55.0)
    glow(pen, center, 620.0, 110.0, mist, 0.42)
  }
}

pub fn paint_river(pen: Pen, mood: Mood, seconds: F64) {
  mud = rgb(150, 124, 88)
  (far, near) =
    (rgb(186, 230, 214).toward(mud, mood.flood), rgb(24, 128, 130).toward(mud * 0.6, mood.flood))
  east = smoothed([
    at(12.0, river_source),
    at(30.0, 186.0),
    at(170.0, 205.0),
    at(330.0, 235.0),
    at(700.0, 280.0),
  ])
  west = smoothed([
    at(-14.0, river_source),
    at(-70.0, 184.0),
    at(-130.0, 208.0),
    at(-330.0, 240.0),
    at(-700.0, 280.0),
  ])
  brush.outline(pen, east + [at(700.0, far_down), at(-700.0, far_down)] + west.reversed())
  pen.fill_style = fade_down(pen, river_source, 340.0, far.css(), near.css())
  pen.fill()
  for ripple in 0..70 { paint_ripple(pen, ripple, seconds) }
  for boulder in 0..16 { paint_boulder(pen, boulder) }
  if mood.flood > 0.0 { paint_flood(pen, mood.flood, seconds) }
}

// Ripples come toward the viewer, so they grow and speed up as they go.
fn paint_ripple(pen: Pen, key: Int, seconds: F64) {
  t = (scatter(key, 30) + seconds * 0.035).floor_mod(1.0)
  center = at(
    scatter(key, 31, low: -1.0, high: 1.0) * min(10.0 + t * t * 2600.0, 420.0),
    river_source + 8.0 + t * t * 520.0,
  )
  half = at(3.0 + t * 30.0, 0.0)
  shine = rgb(255, 255, 255).css(opacity: 0.5 * (t * math.pi).sin())
  line(pen, [center - half, center + half], shine, 0.8 + t * 2.0)
}

fn paint_boulder(pen: Pen, key: Int) {
  t = F64(key) / 15.0
  side = if key % 2 == 0 { 1.0 } else { -1.0 }
  foot = at(
    side * mix(50.0, 340.0, t.sqrt()) * scatter(key, 40, low: 0.55, high: 1.0),
    mix(192.0, 290.0, t),
  )
  size = mix(9.0, 34.0, t) * scatter(key, 41, low: 0.7, high: 1.2)
  oval(pen, foot, size * 2.7, size * 0.45, "rgb(255 255 255 / 0.45)")
  corners = [at(-1.1, 0.1), at(-1.0, -0.6), at(-0.2, -1.0), at(0.8, -0.7), at(1.1, 0.1)]
  brush.shape(pen, smoothed(corners.map(corner => foot + corner * size)), "#66786e")
  oval(pen, foot + at(0.0, -0.6) * size, size * 1.2, size * 0.45, "#93a58c", angle: 0.1)
}

// The fiercest flood comes up to the roots below the deck.
fn paint_flood(pen: Pen, flood: F64, seconds: F64) {
  for wave in 0..7 {
    level = mix(270.0, 96.0, flood) + F64(wave) * (26.0 + F64(wave) * 3.0)
    phase = seconds * (5.0 + F64(wave)) + F64(wave) * 2.0
    crest = sample(
      60,
      t => at(
        mix(-600.0, 600.0, t),
        level + ((t * 46.0 + phase).sin() + (t * 19.0 - phase).sin()) * 5.0,
      ),
    )
    water = rgb(214, 190, 146).toward(rgb(140, 112, 74), F64(wave) / 6.0)
    opacity = min(flood * 3.0, 0.85)
    brush.shape(
      pen,
      crest + [at(600.0, far_down), at(-600.0, far_down)],
      water.css(opacity: opacity),
    )
    line(pen, crest, mist.css(opacity: opacity * 0.7), 2.5)
  }
}
