// The bar under the picture, with the big button and the gauges.
import ./belt
import ./button
import ./double_click { Pressable }
import ./game
import ./roller
import ./timeline { Timeline }

pub view Controls() {
  if game.is_on_belt {
    <footer class="controls">
      <HeatGauge/>
      <Pressable class="big-button"><SqueezeButton/></Pressable>
      <Figures/>
    </footer>
  } else if game.replay is some(replay) {
    <footer class="controls replay-bar">
      <Timeline replay={replay}/>
      <HeatGauge/>
      <div class="replay-buttons">
        <button on.click={game.close_replay()}>"Back"</button>
        <button class="primary" disabled={belt.job.is_finished()} on.click={take_over()}>
          "Take over"
        </button>
      </div>
      <Figures/>
    </footer>
  } else {
    <footer class="afterward">
      if game.phase == :reviewed {
        <WhatNext/>
      } else {
        <button class="ghost skip" on.click={game.show_review()}>"Skip"</button>
      }
    </footer>
  }
}

fn take_over() {
  game.take_over()
  Window.focus("squeeze")
}

// The suggested button moves on after a good review, and otherwise tries again.
view WhatNext() {
  live moves_on = game.next_order is not none and (game.review?.stars else 0) >= 4

  <button on.click={game.replay_reviewed()}>"Replay"</button>
  <button class.primary={not @moves_on} autofocus={not @moves_on} on.click={game.restart()}>
    "Try again"
  </button>
  if game.next_order is some(next) {
    <button class.primary={@moves_on} autofocus={@moves_on} on.click={game.show_ticket(next)}>
      "Next: {next.name}"
    </button>
  }
}

view HeatGauge() {
  live heat = belt.job.roller.heat
  live is_overheated = belt.job.roller.is_overheated

  <div class="heat" class.bad={@is_overheated}>
    <span>
      if @is_overheated { "Overheated" } else { "Roller heat" }
    </span>
    <div role="meter" aria-label="Heat" aria-valuemax={roller.max_heat} aria-valuenow={@heat}>
      <div style.width="{100 * @heat / roller.max_heat}%"></div>
    </div>
  </div>
}

view SqueezeButton() {
  <button
    id="squeeze"
    type="button"
    class="plain"
    class.down={button.is_held}
    class.hot={belt.job.roller.is_overheated}
    on.keydown.enter={if not event.repeat { game.hold(:key("Enter")) }}
  >
    match game.phase {
      :ready => "Hold to start"
      :paused => "Hold to carry on"
      :winding if belt.job.position >= game.order.length => "Winding up…"
      :winding if belt.job.roller.is_overheated => "Cooling…"
      else => "Hold to squeeze"
    }
  </button>
}

view Figures() {
  live dents = belt.job.dent_count()

  <dl class="figures">
    <div>
      <dt>"Box so far"</dt>
      <dd id="box" class.bad={game.box_width > game.order.box_width}>"{game.box_width} cm"</dd>
    </div>
    <div><dt>"Ordered"</dt><dd id="ordered">"{game.order.box_width} cm"</dd></div>
    <div><dt>"Dented"</dt><dd id="dents" class.bad={@dents > 0}>"{@dents} cm"</dd></div>
  </dl>
}
