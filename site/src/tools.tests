import test_tabs { BoundingBox, css }
import ./rules/player
import ./visits { open_game }

with test_tabs

fn right_of(box: BoundingBox) -> F64 { box.x + box.width }

test "each label is whole and inside its own button, and the bar is inside the window" {
  set_time_limit(120s)

  // A finished game has the most days to show.
  tab = open_game(player.whole_game())
  expect tab.texts(css(".tool span"))
    == ["Lead", "Twist", "Stone", "Bamboo", "Clear rot", "Cut", "Prop up"]

  // After the phones, each is the narrowest window that has its layout.
  for (width, height) in [(390, 800), (667, 375), (360, 740), (761, 375), (841, 700), (1021, 700)] {
    tab.resize(width, height)
    (bar, buttons) = (tab.bounding_box(css(".bar")), tab.bounding_boxes(css(".bar button")))
    expect bar.x >= 0.0 and right_of(bar) <= F64(width)
    expect buttons[0].x > bar.x and buttons.all(button => right_of(button) < right_of(bar))
    for i, label in tab.bounding_boxes(css(".tool span")) {
      expect label.x >= buttons[i].x + 2.0 and right_of(label) <= right_of(buttons[i]) - 2.0
      expect right_of(buttons[i]) <= buttons[i + 1].x or buttons[i + 1].y > label.y
    }
  }
}
