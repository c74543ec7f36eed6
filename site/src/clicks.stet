// Tells the second half of a double click or tap from a fresh press.
import browser { document, window }

// In milliseconds, from one click to the next press.
const longest_gap = 500.0

// How many pixels apart the two halves can be.
const mouse_slip = 8.0
const finger_slip = 48.0

data Click { x: F64, y: F64, time: F64 }

var latest: Click? = none
var before_latest: Click? = none

// This hears each click before any handler does, even in the help or on one of Stet's own notices.
pub fn watch() { document.on_click(event => record(event), capture: true) }

// A key's click has a count of 0, and is neither half.
fn record(event: browser.MouseEvent) {
  if event.detail == 0 { return }
  @before_latest = @latest
  @latest = Click { x: event.client_x, y: event.client_y, time: window.performance.now() }
}

// Whether a pointer that's coming down is a second half.
pub fn is_second_press(press: PointerEvent) -> Bool { follows(@latest, press) }

// The same for a click, which has been recorded by now.
pub fn is_second_click(click: PointerEvent) -> Bool {
  click.click_count > 0 and follows(@before_latest, click)
}

// The browser's count follows the player's own setting for how slow a double click can be. A finger
// has no count as it comes down, so this also goes by time and place.
fn follows(earlier: Click?, event: PointerEvent) -> Bool {
  first = earlier else return false
  slip = if event.touch or event.pen { finger_slip } else { mouse_slip }
  is_near = (event.client_x - first.x).hypot(event.client_y - first.y) <= slip
  event.click_count == 2 or (is_near and event.time_stamp - first.time <= longest_gap)
}

// Makes the next press a fresh one, however quick it is.
pub fn forget() { @latest = none }
