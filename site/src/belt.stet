// The play that's on the belt, and the clock that moves it. The rules move in whole steps, so the
// picture is a blend of the last two.
import ./art/pose { Pose }
import ./orders
import ./play { Play }
import ./soundtrack

// In a replay, this goes as far as the moment that's on show.
pub var current = Play(orders.book[0].sections())
pub live job = @current.job

// How much of a step has passed since the last one, and where things were before it.
var step_share = 0.0
var last_pose = Pose(@job)
live next_pose = Pose(@job)

pub fn pose() -> Pose { @last_pose.toward(@next_pose, @step_share) }

pub fn load(take shown: Play) {
  @current = shown
  settle()
}

// The picture lags up to a step behind while the belt runs, and this brings it up to the moment.
pub fn settle() {
  @last_pose = @next_pose
  @step_share = 0.0
}

// Lets this many steps' worth of time pass, or stops at the play's end. At each moment, it asks
// whether the button is down for the next step.
pub fn run(steps: F64, is_down: fn(Int) -> Bool) {
  @step_share += steps
  while @step_share >= 1.0 {
    @step_share -= 1.0
    step(is_down(@job.position))
    if @job.is_finished() { return settle() }
  }
}

fn step(is_held: Bool) {
  @last_pose = @next_pose
  roller_before = @job.roller
  @current.step(is_held)
  soundtrack.after_tick(@job, roller_before)
}
