type Pixels = Int where 200 <= it <= 5000

test "the whole span is in view, whatever the window's shape" (width: Pixels, height: Pixels) {
  camera = Camera.fitting(F64(width), F64(height))
  expect camera.top_left().x < -450.0 and camera.top_left().y < -130.0
  expect camera.bottom_right().x > 450.0 and camera.bottom_right().y > 130.0
}
