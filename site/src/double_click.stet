// The second half of a double click or tap never starts the belt, or moves a replay's slider that
// has appeared under it. All of that rule is here, with the three controls that keep it.
import browser { document, window }
import ./game

// In milliseconds, from one click to the next press.
const longest_gap = 500.0

// How many pixels apart the two halves can be.
const mouse_slip = 8.0
const finger_slip = 48.0

data Click { x: F64, y: F64, time: F64 }

var latest: Click? = none
var before_latest: Click? = none

// This hears each click before any handler does, even in the help or on one of Stet's own notices.
pub fn watch() { document.on_click(event => record(event), capture: true) }

// A key's click has a count of 0, and is neither half.
fn record(event: browser.MouseEvent) {
  if event.detail == 0 { return }
  @before_latest = @latest
  @latest = Click { x: event.client_x, y: event.client_y, time: window.performance.now() }
}

// A click on a Pressable or a Slider is never a first half, so that quick taps there all count.
fn forget() { @latest = none }

// The browser's count follows the player's own setting for how slow a double click can be. A finger
// has no count as it comes down, so this also goes by time and place.
fn is_second_half(event: PointerEvent, earlier: Click?) -> Bool {
  first = earlier else return false
  slip = if event.touch or event.pen { finger_slip } else { mouse_slip }
  is_near = (event.client_x - first.x).hypot(event.client_y - first.y) <= slip
  event.click_count == 2 or (is_near and event.time_stamp - first.time <= longest_gap)
}

// Anything inside this acts as the roller's button, for a mouse or a finger.
pub view Pressable(children: view(), ...div) {
  // To start the belt, a mouse waits for the mousedown that comes next, which counts its clicks.
  var waiting_mouse: Int? = none

  fn pointer_down(event: PointerEvent) {
    @waiting_mouse = if game.is_running or event.touch or event.pen { none } else { event.id }
    if @waiting_mouse is none { press(event, event.id) }
  }

  <div
    role="presentation"
    on.pointerdown={pointer_down(event)}
    on.mousedown={if @waiting_mouse.take() is some(id) { press(event, id) }}
    // Having this handler makes the element follow a pointer that leaves it while it's down.
    on.pointermove={}
    on.pointerup={game.release(:pointer(event.id))}
    on.pointercancel={game.release(:pointer(event.id))}
    on.click={forget()}
    on.contextmenu.prevent={}
    ...
  >
    children()
  </div>
}

fn press(event: PointerEvent, id: Int) {
  is_unmeant = is_second_half(event, @latest) and not game.is_running
  if event.button == 0 and not is_unmeant { game.hold(:pointer(id)) }
}

// A second half can pause, but can't carry on again.
pub view PauseButton(children: view(), ...button) {
  <button on.click={click_pause(event)} ...>children()</button>
}

// This click is the latest by now, unless a key made it, so any first half is the one before.
fn click_pause(event: PointerEvent) {
  is_unmeant =
    event.click_count > 0 and is_second_half(event, @before_latest) and not game.is_running
  if not is_unmeant { game.toggle_pause() }
}

// The browser moves a slider as a finger comes down, so a second half's touch is canceled.
pub view Slider(position: Int, on.move: Int, ...input) {
  var is_unmeant = false

  <input
    type="range"
    value={position}
    on.pointerdown={@is_unmeant = is_second_half(event, @latest)}
    on.touchstart={if @is_unmeant { event.prevent_default() }}
    on.click={forget()}
    on.input={on.move(value)}
    ...
  />
}
