// Which screen is on show, and how the player and the clock lead from one to the next.
import ./art/boxing
import ./art/unboxing
import ./belt
import ./boxes
import ./button { Holder }
import ./delivery { Delivery }
import ./forecast { Forecast }
import ./orders { Order }
import ./play { Play }
import ./replay { Replay }
import ./saving
import ./sound
import ./soundtrack

pub type Phase =
  | ready
  | winding
  | paused
  | boxing
  | opening
  | reviewed
  | replay_stopped(OpenReplay)
  | replay_running(OpenReplay)

pub data OpenReplay { replay: Replay, opened_from: Origin }

// A best's replay lies the way that it was played, so this keeps the ticket as the player left it.
pub type Origin = review | ticket(Order)

pub var phase = Phase.ready

// The order that's on show, with its mattress lying as it does on the belt.
pub var order = orders.book[0]

// Where the player last took over from a replay. It's none in a real play.
var takeover: Play? = none

// These three are set as a play finishes. They say how long its scene has been playing, whether it
// beat an earlier score, and how many stars the customer had before it.
pub var scene_seconds = 0.0
pub var is_new_best = false
var earlier_stars = 0

live opened: OpenReplay? = match @phase {
  :replay_stopped(it) | :replay_running(it) => it
  else => none
}

pub live replay = @opened?.replay
pub live is_practice = @takeover is not none
pub live is_on_belt = @phase is :ready | :winding | :paused
pub live is_delivering = @phase is :boxing | :opening
pub live is_running = @phase is :winding | :replay_running(_)
pub live is_paused = @phase is :paused | :replay_stopped(_)
pub live can_carry_on = @is_paused and not belt.job.is_finished()

pub live box_width = boxes.smallest_for(belt.job.roll)
pub live forecast = Forecast(belt.job, @order.lumps)
pub live sent: Delivery? = if belt.job.is_finished() { Delivery(belt.job) } else { none }
pub live review = @sent.map(it => delivery.review(it.box_width, @order.box_width, it.dent_count))
pub live best_play = saving.best_play_for(@order)
pub live next_order = orders.next_after(@order)

// Starting a play

// Shows a play just as it stands, with the button up and nothing left over from the last one.
fn show(take shown: Play, take next: Phase) {
  belt.load(shown)
  button.let_go()
  @phase = next
}

pub fn show_ticket(wanted: Order) {
  @order = wanted
  @takeover = none
  show(Play(@order.sections()), :ready)
}

pub fn turn_around() {
  // Turning never starts the belt, and leaves a play that has begun just as it was.
  claim identical(@phase, old @phase)
  claim if old @phase is :ready {
    @order == (old @order).turned() and belt.current.job.sections == @order.sections()
  } else {
    @order == old @order and identical(belt.current, old belt.current)
  }

  if @phase == :ready { show_ticket(@order.turned()) }
}

pub fn restart() {
  match (@takeover, @opened?.opened_from) {
    (some(from), _) => show(from, :paused)
    (none, some(:ticket(as_left))) => show_ticket(as_left)
    else => show_ticket(@order)
  }
}

// Pressing and pausing

// Pressing also starts the belt, or starts it again.
pub fn hold(holder: Holder) {
  if not @is_on_belt { return }
  sound.wake()
  button.hold(holder)
  @phase = :winding
}

pub fn release(holder: Holder) {
  button.release(holder)
  sound.resume()
}

pub fn pause() {
  button.let_go()
  match @phase {
    :winding => @phase = :paused
    :replay_running(running) => {
      @phase = :replay_stopped(running)
      belt.settle()
    }
    else => return
  }
}

pub fn toggle_pause() {
  if not @can_carry_on { return pause() }
  @phase = if @opened is some(stopped) { :replay_running(stopped) } else { :winding }
}

// A key that's let go in another window is never reported, and nobody is watching the belt either.
task pause_when_away {
  loop {
    await Window.wait_for(["blur", "visibilitychange"])
    pause()
  }
}

// Replays and practice

pub fn replay_reviewed() { open_replay(@order, belt.current, :review) }

pub fn replay_best() {
  best = @best_play else return
  open_replay(best.order, best.whole, :ticket(@order))
}

fn open_replay(fed: Order, whole: Play, opened_from: Origin) {
  sound.wake()
  @order = fed
  show(whole.at(0), :replay_stopped(OpenReplay { replay: Replay(fed, whole), opened_from }))
}

pub fn go_to(moment: Int) {
  if @opened is some(opened) {
    show(opened.replay.whole.at(moment), :replay_stopped(opened))
  }
}

pub fn close_replay() {
  closed = @opened else return
  match closed.opened_from {
    :ticket(as_left) => show_ticket(as_left)
    :review => show(closed.replay.whole, :reviewed)
  }
}

pub fn take_over() {
  if belt.job.is_finished() { panic("there's nothing left to take over") }
  @takeover = belt.current
  restart()
}

// Time passing, from the belt to the review

pub fn advance(seconds: F64) {
  before = @scene_seconds
  @scene_seconds += seconds
  match @phase {
    :winding => run_belt(seconds, _ => button.take_press())
    :replay_running(running) => run_belt(seconds, moment => running.replay.whole.presses[moment])
    :boxing if @scene_seconds >= boxing.duration => begin_scene(:opening)
    :boxing => soundtrack.during_boxing(before, @scene_seconds)
    :opening if @scene_seconds >= unboxing.duration => show_review()
    :opening => soundtrack.during_opening(before, @scene_seconds)
    else => return
  }
}

fn run_belt(seconds: F64, is_down: fn(Int) -> Bool) {
  belt.run(seconds * F64(@order.sections_per_second), is_down)
  if not belt.job.is_finished() { return }
  if @phase == :winding { finish() } else { pause() }
}

fn finish() {
  // A replay that reaches its end isn't boxed or saved again.
  proved require @phase is not (:replay_stopped(_) | :replay_running(_))

  button.let_go()
  @earlier_stars = stars_shown_for(@order)
  begin_scene(:boxing)
  if @is_practice { @is_new_best = false } else { save_score() }
}

// The score is saved at once, so that it isn't lost if the player leaves before the review.
fn save_score() {
  // Practice is never saved.
  proved require @takeover is none

  @is_new_best = saving.record(@order, belt.current)
}

// A new score is saved before the review, and its stars would give that away.
pub fn stars_shown_for(wanted: Order) -> Int {
  if @is_delivering and wanted.customer == @order.customer { return @earlier_stars }
  saving.best_for(wanted)?.stars else 0
}

fn begin_scene(next: Phase) {
  @phase = next
  @scene_seconds = 0.0
}

pub fn show_review() {
  if not @is_delivering { return }
  @phase = :reviewed
  @scene_seconds = unboxing.duration
  if @review is some(review) { sound.fanfare(review.stars) }
}
