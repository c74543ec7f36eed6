// The page: its layout and its keys.
import icons { Icon }
import ./belt
import ./controls { Controls }
import ./double_click { PauseButton, Pressable }
import ./findings { Findings }
import ./game
import ./help { Help }
import ./marks { Marks }
import ./order_book { OrderBook, Ticket }
import ./review_card { ReviewCard }
import ./sound
import ./stage { Stage }

// Nothing but a finished play's score, and Mute, is ever saved.
claim never uses Storage.set except [game.save_score, sound.toggle_mute]
claim never uses game.save_score except [game.finish]

view Page() {
  <main
    class="game dark"
    class.replaying={game.replay is not none}
    on.mount={double_click.watch()}
    on.keydown={key_down(event)}
    on.keyup={key_up(event)}
  >
    <header>
      <h1>"Mattress in a Box"</h1>
      <OrderBook/>
      <Toolbar/>
    </header>
    <div class="stage">
      <Pressable class="picture"><Stage/></Pressable>
      match game.phase {
        :ready => <Ticket/>
        :paused => <p class="notice" role="status">"Paused"</p>
        :reviewed => if (game.sent, game.review) is (some(sent), some(review)) {
          <ReviewCard sent={sent} review={review}/>
        }
        else => {}
      }
      // The ticket and the review carry their own marks.
      if game.phase is not (:ready | :reviewed) { <div class="marks"><Marks/></div> }
    </div>
    if game.replay is some(replay) { <Findings replay={replay}/> }
    <Controls/>
    if help.is_open { <Help/> }
  </main>
}

fn key_down(event: KeyEvent) {
  if event.ctrl or event.meta or event.alt { return }

  // A key that's still down from the winding mustn't press a button that appears afterward.
  if is_for_roller(event) or (event.repeat and event.key is " " | "Enter") {
    event.prevent_default()
  }

  if moment_for(event.key) is some(moment) {
    event.prevent_default()
    game.go_to(moment)
  }

  if event.repeat { return }
  match event.key {
    " " if game.is_on_belt => {
      game.hold(:key(" "))
      Window.focus("squeeze")
    }
    "p" | "P" => game.toggle_pause()
    "r" | "R" => game.restart()
    "t" | "T" => game.turn_around()
    else => return
  }
}

// In a replay, the slider's keys work wherever the focus is, such as on a finding.
fn moment_for(key: Str) -> Int? {
  last = (try game.replay).steps.size
  match key {
    "ArrowLeft" | "ArrowDown" => max(belt.job.position - 1, 0)
    "ArrowRight" | "ArrowUp" => min(belt.job.position + 1, last)
    "Home" => 0
    "End" => last
    else => none
  }
}

fn key_up(event: KeyEvent) {
  if is_for_roller(event) { event.prevent_default() }
  game.release(:key(event.key))
}

// Except at the review, Space is the roller's wherever the focus is, and doesn't press other
// buttons.
fn is_for_roller(event: KeyEvent) -> Bool {
  event.key == " " and game.phase != :reviewed and not help.is_open
}

view Toolbar() {
  <div class="toolbar">
    <PauseButton
      class="ghost icon"
      aria-label={if game.is_paused { "Carry on" } else { "Pause" }}
      disabled={not (game.is_running or game.can_carry_on)}
    >
      <Icon name={if game.is_paused { icons.play } else { icons.pause }}/>
    </PauseButton>
    <button class="ghost icon" aria-label="Start over" on.click={game.restart()}>
      <Icon name={icons.rotate_ccw}/>
    </button>
    <button
      class="ghost icon"
      aria-label={if sound.is_muted { "Unmute" } else { "Mute" }}
      on.click={sound.toggle_mute()}
    >
      <Icon name={if sound.is_muted { icons.volume_x } else { icons.volume_2 }}/>
    </button>
    <button class="ghost icon" aria-label="How to play" on.click={help.open()}>
      <Icon name={icons.circle_question_mark}/>
    </button>
  </div>
}
