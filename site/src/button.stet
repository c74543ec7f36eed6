// The one button that lowers the roller, and who is holding it.

// Several things can hold it at once, and it's down until the last of them lets go.
pub type Holder = key(name: Text) | pointer(id: Int)

var holders = Set<Holder>()

// A tap that's over before the next step still counts for that step.
var was_tapped = false

pub live is_held = not @holders.is_empty()

pub fn hold(holder: Holder) {
  @holders.add(holder)
  @was_tapped = true
}

pub fn release(holder: Holder) { @holders.swap_remove(holder) }

// Forgets every holder, even one that's still down.
pub fn let_go() {
  @holders = Set<Holder>()
  @was_tapped = false
}

// Whether the next step is pressed. This uses up a tap, so ask once for each step.
pub fn take_press() -> Bool {
  is_pressed = @is_held or @was_tapped
  @was_tapped = false
  is_pressed
}
