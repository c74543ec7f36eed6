// The state of the game, and what the player can do to it.
import ./art/boxing
import ./art/unboxing
import ./belt
import ./boxes
import ./button { Holder }
import ./delivery { Delivery }
import ./forecast { Forecast }
import ./orders { Order }
import ./play { Play }
import ./replay { Replay }
import ./saving
import ./sound
import ./soundtrack

pub type Phase =
  | ready
  | winding
  | paused
  | boxing
  | opening
  | reviewed
  | replay_stopped
  | replay_running

pub var order_number = 0

// The order as the player left it on its ticket, and the order that's on show. They can differ,
// since a best's replay, and practice from it, lie the way that it was played.
var on_ticket = orders.book[0]
pub var order = orders.book[0]

pub var phase = Phase.ready

pub live box_width = boxes.smallest_for(belt.job.roll)
pub live forecast = Forecast(belt.job, @order.lumps)

pub live sent: Delivery? = if belt.job.is_finished() { Delivery(belt.job) } else { none }
pub live review = @sent.map(it => delivery.review(it.box_width, @order.box_width, it.dent_count))

// Whether the mattress that was just finished beat an earlier one.
pub var is_new_best = false

pub live best_play = saving.best_play_for(@order)

// The stars that this customer had before the mattress that was just finished.
var earlier_stars = 0

// A new score is saved before the review, and its stars would give that away.
pub fn stars_shown_for(wanted: Order) -> Int {
  if @is_delivering and wanted.customer == @order.customer { return @earlier_stars }
  saving.best_for(wanted)?.stars else 0
}

// How long the scene that follows the winding has been playing.
pub var scene_seconds = 0.0

// Shows a play just as it stands, with the button up and nothing left over from the last one.
fn show(take shown: Play, next: Phase) {
  belt.load(shown)
  @phase = next
  button.let_go()
}

pub fn start_order(number: Int) {
  @order_number = number
  show_ticket(orders.book[number])
}

pub fn turn_around() {
  // Turning never starts the belt, and leaves a play that has begun just as it was.
  claim @phase == old @phase
  claim if old @phase == :ready {
    @order == (old @on_ticket).turned() and belt.current.job.sections == @order.sections()
  } else {
    @order == old @order
      and @on_ticket == old @on_ticket
      and identical(belt.current, old belt.current)
  }

  if @phase == :ready { show_ticket(@on_ticket.turned()) }
}

fn show_ticket(wanted: Order) {
  @on_ticket = wanted
  @order = wanted
  @takeover = none
  show(Play(@order.sections()), :ready)
}

// Where the player last took over from a replay. It's none in a real play.
var takeover: Play? = none
pub live is_practice = @takeover is not none

pub fn restart() {
  if @takeover is some(from) { show(from, :paused) } else { show_ticket(@on_ticket) }
}

pub live next_order = orders.book.get(@order_number + 1)

pub live is_on_belt = @phase is :ready | :winding | :paused
pub live is_delivering = @phase is :boxing | :opening

// Pressing also starts the belt, or starts it again.
pub fn hold(holder: Holder) {
  if not @is_on_belt { return }
  sound.wake()
  button.hold(holder)
  @phase = :winding
}

pub fn release(holder: Holder) {
  button.release(holder)
  sound.resume()
}

pub fn pause() {
  button.let_go()
  match @phase {
    :winding => @phase = :paused
    :replay_running => stop_replay()
    else => return
  }
}

pub live is_running = @phase is :winding | :replay_running
pub live is_paused = @phase is :paused | :replay_stopped
pub live can_carry_on = @is_paused and not belt.job.is_finished()

pub fn toggle_pause() {
  if not @can_carry_on { return pause() }
  @phase = if @phase == :paused { :winding } else { :replay_running }
}

// The replay that was opened last, and the phase that it was opened in.
pub var opened: Replay? = none
var opened_from = Phase.reviewed
pub live is_replaying = @phase is :replay_stopped | :replay_running

fn open_replay(whole: Play) {
  sound.wake()
  @opened = Replay(@order, whole)
  @opened_from = @phase
  go_to(0)
}

pub fn replay_reviewed() { open_replay(belt.current) }

pub fn replay_best() {
  best = @best_play else return
  @order = best.order
  open_replay(best.whole)
}

pub fn go_to(moment: Int) {
  if @opened is some(replay) { show(replay.whole.at(moment), :replay_stopped) }
}

fn stop_replay() {
  @phase = :replay_stopped
  belt.settle()
}

pub fn take_over() {
  if belt.job.is_finished() { panic("there's nothing left to take over") }
  @takeover = belt.current
  restart()
}

pub fn close_replay() {
  if @opened_from == :ready { return restart() }
  if @opened is some(replay) { show(replay.whole, :reviewed) }
}

// A key that's let go in another window is never reported, and nobody is watching the belt either.
task pause_when_away {
  loop {
    await Window.wait_for(["blur", "visibilitychange"])
    pause()
  }
}

pub fn advance(seconds: F64) {
  before = @scene_seconds
  @scene_seconds += seconds
  match @phase {
    :winding | :replay_running => run_belt(seconds)
    :boxing if @scene_seconds >= boxing.duration => begin_scene(:opening)
    :boxing => soundtrack.during_boxing(before, @scene_seconds)
    :opening if @scene_seconds >= unboxing.duration => show_review()
    :opening => soundtrack.during_opening(before, @scene_seconds)
    else => return
  }
}

fn begin_scene(next: Phase) {
  @phase = next
  @scene_seconds = 0.0
}

pub fn show_review() {
  if not @is_delivering { return }
  @phase = :reviewed
  @scene_seconds = unboxing.duration
  if @review is some(review) { sound.fanfare(review.stars) }
}

fn run_belt(seconds: F64) {
  belt.run(seconds * F64(@order.sections_per_second), moment => match @opened {
    some(replay) if @is_replaying => replay.whole.presses[moment]
    else => button.take_press()
  })

  if not belt.job.is_finished() { return }
  if @is_replaying { stop_replay() } else { finish() }
}

fn finish() {
  // A replay that reaches its end isn't boxed or saved again.
  proved require @phase is not (:replay_stopped | :replay_running)

  button.let_go()
  @earlier_stars = stars_shown_for(@order)
  begin_scene(:boxing)
  if @is_practice { @is_new_best = false } else { save_score() }
}

// The score is saved at once, so that it isn't lost if the player leaves before the review.
fn save_score() {
  // Practice is never saved.
  proved require @takeover is none

  @is_new_best = saving.record(@order, belt.current)
}
