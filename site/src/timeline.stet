// A replay's slider, on a track that shows what happened at each step.
import ./belt
import ./double_click { Slider }
import ./game
import ./replay { Replay }

pub view Timeline(replay: Replay) {
  live last = replay.steps.size
  live label = "Step {belt.job.position} of {@last}"

  <div class="timeline">
    <b id="step">{@label}</b>
    <ul class="legend">
      <li class="pressed">"pressed"</li>
      <li class="dented">"dented"</li>
      <li class="overheated">"too hot"</li>
    </ul>
    <div class="track">
      <svg viewBox="0 0 {@last} 3" preserveAspectRatio="none" aria-hidden="true">
        <Lane class="pressed" row={0} marks={replay.whole.presses}/>
        <Lane class="dented" row={1} marks={replay.steps.map(step => step.has_dented)}/>
        <Lane class="overheated" row={2} marks={replay.steps.map(step => step.is_overheated)}/>
      </svg>
      <Slider
        aria-label="Moment"
        aria-valuetext={@label}
        min="0"
        max={@last}
        position={belt.job.position}
        autofocus
        on.move={game.go_to(value)}
      />
    </div>
  </div>
}

view Lane(row: Int, marks: [Bool], ...g) {
  <g ...>
    for i, run in runs(marks) key i {
      <rect x={run.from} y={row} width={run.to - run.from} height="1"/>
    }
  </g>
}

// Marked steps in a row, which lead from one moment to another.
data Run { from: Int, to: Int }

fn runs(marks: [Bool]) -> List<Run> {
  var found = List<Run>(), from = 0
  for i, is_marked in marks {
    if not is_marked {
      from = i + 1
    } else if marks.get(i + 1) != true {
      found.push(Run { from, to: i + 1 })
    }
  }

  found
}

expect runs([true, false, false, true, true]) == [Run { from: 0, to: 1 }, Run { from: 3, to: 5 }]
