// Steps that the page tests share.
import test_tabs { BrowserTab, css, open_tab, wait }
import ./plays

// The window is small, since painting takes most of a test's time.
pub fn open_game() -> BrowserTab {
  tab = open_tab("/")
  tab.resize(640, 480)
  tab.set_frame_rate(20)
  wait(130ms)
  tab
}

// The first order has 16 ticks a second. Four of them take a whole number of frames, so a test that
// needs an exact count waits for a multiple of four.
pub fn wait_ticks(count: Int) { wait(1s * count / 16) }

// Presses Space, and waits a frame so that later steps fall between two ticks and not on one.
pub fn start(tab: BrowserTab) {
  tab.key_down("space")
  wait(50ms)
}

pub fn hold_for(tab: BrowserTab, ticks: Int) {
  tab.key_down("space")
  wait_ticks(ticks)
  tab.key_up("space")
}

// Plays the first order to the tick. The play has to begin with a press, which starts the belt.
pub fn play(tab: BrowserTab, beats: Str) {
  start(tab)
  var is_down = true
  for beat in beats.bytes {
    if beat == '#' and not is_down { tab.key_down("space") }
    if beat == '.' and is_down { tab.key_up("space") }
    is_down = beat == '#'
    wait_ticks(plays.sections_per_beat)
  }

  if is_down { tab.key_up("space") }
}

pub fn text(tab: BrowserTab, selector: Str) -> Text { tab.texts(css(selector)).join("|") }

pub fn heat(tab: BrowserTab) -> Int {
  value = tab.attribute(css("[role=meter]"), "aria-valuenow") else panic("the gauge has no value")
  value.to_int() else panic("the gauge's value isn't a number")
}
