// How large the markers over the bridge are, in the picture's units. A phone shows the span so
// small that they couldn't be seen if they shrank with it.
import ./camera { Camera }

// Each of these but the last is half of a width.
pub data Sizes { mark: F64, ring: F64, sprout: F64, deck_sprout: F64, dial: F64, tag_zoom: F64 }

pub fn Sizes.of(camera: Camera) -> Sizes {
  pixel = 1.0 / camera.scale
  Sizes {
    mark: max(11.0, 7.0 * pixel),
    ring: max(13.0, 8.0 * pixel),
    sprout: max(6.5, 7.0 * pixel),
    deck_sprout: max(11.5, 8.0 * pixel),
    dial: max(10.0, 6.0 * pixel),
    tag_zoom: if camera.is_upright() { 1.6 } else { 1.0 },
  }
}
