// Steps that the page tests share.
import json
import test_tabs { BrowserTab, becomes_true, css, open_blank_tab, wait }
import ./art/factory { Camera }
import ./art/point { Point, xy }
import ./art/pose { Pose }
import ./bests { Bests, Score }
import ./boxes
import ./job { Job }
import ./orders { Order }
import ./play { Play }
import ./plays
import ./recordings { Recordings }

// The window is small, since painting takes most of a test's time.
pub fn open_game(has_touch: Bool = false) -> BrowserTab {
  tab = open_blank_tab()
  if has_touch { tab.add_touch_screen() }
  tab.visit("/")
  tab.resize(640, 480)
  tab.set_frame_rate(20)
  wait(130ms)
  tab
}

// The first order has 16 ticks a second. Four of them take a whole number of frames, so a test that
// needs an exact count waits for a multiple of four.
pub fn wait_ticks(count: Int) { wait(1s * count / 16) }

// Presses Space, and waits a frame so that later steps fall between two ticks and not on one.
pub fn start(tab: BrowserTab) {
  tab.key_down("space")
  wait(50ms)
}

pub fn hold_for(tab: BrowserTab, ticks: Int) {
  tab.key_down("space")
  wait_ticks(ticks)
  tab.key_up("space")
}

// Plays the first order to the tick. The play has to begin with a press, which starts the belt.
pub fn play(tab: BrowserTab, beats: Str) {
  start(tab)
  var is_down = true
  for beat in beats.bytes {
    if beat == '#' and not is_down { tab.key_down("space") }
    if beat == '.' and is_down { tab.key_up("space") }
    is_down = beat == '#'
    wait_ticks(plays.sections_per_beat)
  }

  if is_down { tab.key_up("space") }
}

// Opens an order's ticket, with the mattress lying as the order has it.
pub fn choose(tab: BrowserTab, order: Order) {
  tab.click(order.name)
  if order.is_turned { tab.click("Turn it around") }
}

// No belt is as fast as this frame rate, so every tick has a frame to itself.
const frames_per_second = 25

// Chooses an order, and makes a whole play's presses to the tick. The play has to begin with a
// press, which starts the belt. The rules alone play it alongside, and `look` is given their job at
// least once a beat.
pub fn wind_order(tab: BrowserTab, order: Order, whole: Play, look: fn(Job)) {
  choose(tab, order)
  tab.set_frame_rate(frames_per_second)
  wait(100ms)

  var job = Job(order.sections()), is_down = false, frames = 0
  while not job.is_finished() {
    is_held = whole.presses[job.position]
    if is_held and not is_down { tab.key_down("space") }
    if is_down and not is_held { tab.key_up("space") }
    is_down = is_held
    for _ in 0..plays.sections_per_beat {
      if whole.presses.get(job.position) != is_held { break }
      job.tick(is_held)
    }

    // A tick that falls just on a frame may be rounded into the next, so that one is waited for.
    due = job.position * frames_per_second / order.sections_per_second + 1
    wait(1s * (due - frames) / frames_per_second)
    frames = due
    look(job)
  }

  if is_down { tab.key_up("space") }
}

pub fn choose_and_hold(tab: BrowserTab, order: Order) -> Job {
  choose(tab, order)
  hold_to_end(tab, order)
}

// Holds the button from an order's first moment until its roll is finished, which needs few frames.
// Returns the job that the rules alone make of that.
pub fn hold_to_end(tab: BrowserTab, order: Order) -> Job {
  tab.set_frame_rate(10)
  tab.key_down("space")
  wait(1s * order.length / order.sections_per_second)
  expect becomes_true(3s, () => tab.is_visible("Skip"))
  tab.key_up("space")
  plays.held(order).job
}

pub fn text(tab: BrowserTab, selector: Str) -> Text { tab.texts(css(selector)).join("|") }

pub fn heat(tab: BrowserTab) -> Int {
  value = tab.attribute(css("[role=meter]"), "aria-valuenow") else panic("the gauge has no value")
  value.to_int() else panic("the gauge's value isn't a number")
}

pub fn picture_size(tab: BrowserTab) -> Point {
  canvas = tab.bounding_box(css("canvas"))
  xy(canvas.width, canvas.height)
}

// The camera that the factory is drawn with, in this tab's window.
pub fn camera_of(tab: BrowserTab, order: Order, pose: Pose) -> Camera {
  factory.camera_for(order, pose, picture_size(tab))
}

// Phones either way up, and larger windows on both sides of where the style sheet changes.
pub const window_sizes: List<(Int, Int)> = [
  (320, 480), (320, 568), (360, 640), (360, 720), (375, 539), (375, 553), (390, 660), (390, 750),
  (320, 720), (400, 720), (759, 720), (500, 540), (539, 500), (540, 320), (568, 320), (640, 360),
  (679, 320), (680, 320), (759, 540), (759, 660), (760, 539), (760, 540), (768, 1024), (844, 390),
  (1179, 540), (1180, 540), (1280, 800),
]

// Chooses an order, holds the button throughout, and skips to the review.
pub fn review_held(tab: BrowserTab, order: Order) {
  _ = choose_and_hold(tab, order)
  tab.click("Skip")
}

// All that the review's card says. The box and the mattress each have a title, a figure and a note.
pub data ShownReview {
  heading: Text,
  marks: Text,
  stars: Int,
  says_least: Bool,
  remark: Text,
  box: List<Text>,
  mattress: List<Text>,
}

pub fn read_review(tab: BrowserTab) -> ShownReview {
  stars = tab.count(css(".review .earned"))
  expect tab.name_of(css(".review .stars")) == "{stars} of 5 stars"
  says_least = tab.count(css(".least")) > 0
  if says_least { expect text(tab, ".least") == "One star is the least." }
  lines = tab.texts(css(".review :is(dt, dd b, dd small)"))
  expect lines.size == 6
  ShownReview {
    heading: text(tab, ".review h2"),
    marks: text(tab, ".review :is(.new-best, .practice, .turned)"),
    stars,
    says_least,
    remark: text(tab, ".review q"),
    box: lines[..3],
    mattress: lines[3..],
  }
}

// The marks, the stars, the box and the dents, on one line.
pub fn ShownReview.summary(self) -> Text {
  score = "{@stars.with_noun("star", "stars")}, {@box[1]}, {@mattress[2]}"
  if @marks.is_empty() { score } else { "{@marks}: {score}" }
}

// Waits for the roll to be finished, and skips to its review.
pub fn skip_to_review(tab: BrowserTab) -> ShownReview {
  expect becomes_true(40s, () => tab.is_visible("Skip"))
  tab.click("Skip")
  read_review(tab)
}

// What a replay shows: its step, the box so far, the ordered box, the dents and the heat.
pub fn moment(tab: BrowserTab) -> Text { "{text(tab, "#step, .figures dd")}|{heat(tab)}" }

// The same, as the rules alone have it after some of an order's presses.
pub fn expected_moment(order: Order, presses: [Bool]) -> Text {
  var job = Job(order.sections())
  for is_held in presses { job.tick(is_held) }
  "Step {presses.size} of {order.length + 34}|{boxes.smallest_for(job.roll)} cm|"
    + "{order.box_width} cm|{job.dent_count()} cm|{job.roller.heat}"
}

pub fn findings(tab: BrowserTab) -> Text { text(tab, ".findings :is(button, p)") }

pub fn all_saved(tab: BrowserTab) -> List<(Text, Text?)> {
  tab.stored_keys(:local).sorted().map(key => (key, tab.stored(:local, key)))
}

// Saves a play as its customer's only best, as the page would, and opens that customer's ticket.
pub fn save_best(tab: BrowserTab, order: Order, finished: Play) {
  var scores = Bests {}, presses = Recordings {}
  _ = scores.record(order.customer.name, Score(order, finished.job))
  presses.record(order, finished, none)
  tab.store(:local, "bests", json.encode(scores))
  tab.store(:local, "recordings", json.encode(presses))
  tab.click(order.name)
}
