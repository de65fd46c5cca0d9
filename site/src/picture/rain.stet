// The weather that's in front of everything else.
import browser
import ./brush { Pen }
import ./camera { Camera }
import ./geometry { scatter }
import ./mood { Mood, dry_season }

pub fn paint_weather(pen: Pen, camera: Camera, mood: Mood, seconds: F64) {
  if mood != dry_season {
    pen.global_composite_operation = :multiply
    pen.fill_style = mood.tint.css()
    brush.fill_view(pen, camera)
    pen.global_composite_operation = :source_over
  }

  if mood.rain > 0.0 { paint_rain(pen, camera, mood.rain, seconds) }
}

fn paint_rain(pen: Pen, camera: Camera, rain: F64, seconds: F64) {
  (corner, size) = (camera.top_left(), camera.bottom_right() - camera.top_left())
  slant = 0.1 + rain * 0.4
  pen.begin_path()
  for drop in 0..(rain * 520.0).to_int_clamped() {
    length = scatter(drop, 1, low: 16.0, high: 44.0)
    y = (scatter(drop, 2) * size.y + seconds * length * 34.0).floor_mod(size.y)
    x = (scatter(drop, 3) * size.x + y * slant).floor_mod(size.x)
    pen.move_to(corner.x + x, corner.y + y)
    pen.line_to(corner.x + x - length * slant, corner.y + y - length)
  }

  brush.ink(pen, "rgb(228 240 248 / 0.42)", 1.2)
}
