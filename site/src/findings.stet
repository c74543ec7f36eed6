// What went wrong in a replay. Choosing a finding goes to a little before it.
import ./game
import ./replay { Replay, moment_before }

pub view Findings(replay: Replay) {
  <section class="findings" aria-label="Findings">
    <h2>"Findings"</h2>
    if replay.first_dent is some(step) {
      <Finding step={step}>"First dent at step {step}"</Finding>
    }
    if replay.first_too_wide is some(step) {
      <Finding step={step}>"Too wide at step {step}"</Finding>
    }
    <h3>"On the highest side:"</h3>
    if replay.highest_side_lumps.is_empty() { <p>"no lumps"</p> }
    for lump in replay.highest_side_lumps key lump.middle {
      <Finding step={lump.middle}>"{lump.stuffing.name} at {lump.middle} cm"</Finding>
    }
  </section>
}

view Finding(step: Int, children: view()) {
  <button on.click={game.go_to(moment_before(step))}>children()</button>
}
