// The fingers that are on the screen, whether on the gorge or on a panel.
import browser

var down = Set<Int>()

// This lasts from when a second finger comes down until the last one lifts.
pub var is_pinching = false

pub fn land(event: PointerEvent) {
  if not event.touch { return }

  // The browser knows when a finger is the only one, even if another's lifting was never heard.
  is_alone = browser.event_of(event.handle)?.as<browser.PointerEvent>()?.is_primary == true
  if is_alone { @down.clear() }
  @down.add(event.id)
  @is_pinching = not is_alone
}

pub fn lift(event: PointerEvent) {
  _ = @down.swap_remove(event.id)
  if @down.is_empty() { @is_pinching = false }
}
