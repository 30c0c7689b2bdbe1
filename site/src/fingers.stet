// Counts the fingers that have been on the map or its labels, and haven't been lifted since.
import browser

var down = Set<Int>()

pub live are_pinching = @down.size > 1

pub fn add(finger: PointerEvent) { @down.add(finger.id) }

pub fn remove(finger: PointerEvent) { @down.swap_remove(finger.id) }

// Nothing hears a finger that loses its label and then slides out of the window. But the browser
// says when a new finger is the only one, so any that are still counted then have been lost.
pub fn were_lost_before(press: PointerEvent) -> Bool {
  if not press.touch or @down.is_empty() { return false }
  browser.event_of(press.handle)?.as<browser.PointerEvent>() is some(own) and own.is_primary
}

pub fn clear() { @down.clear() }
