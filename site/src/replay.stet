// What there is to learn from a finished play.
import ./boxes
import ./job { Job }
import ./mattress { Lump }
import ./orders { Order }
import ./play { Play }
import ./roll { Roll, strips_per_turn }

// What a step left behind. Steps count from 1, so step N leads to moment N.
pub data Step { has_dented: Bool, is_overheated: Bool, box_width: Int }

fn Step.new(after: Job) -> Step {
  Step {
    has_dented: after.is_dented(after.position - 1),
    is_overheated: after.roller.is_overheated,
    box_width: boxes.smallest_for(after.roll),
  }
}

pub data Replay {
  whole: Play,
  steps: List<Step>,
  // These two are the numbers of steps.
  first_dent: Int?,
  first_too_wide: Int?,
  // The innermost comes first.
  highest_side_lumps: List<Lump>,
}

pub fn Replay.new(order: Order, whole: Play) -> Replay {
  require whole.job.is_finished()
  claim identical(result.whole, whole) and result.steps.size == whole.presses.size

  // Each step is described as it was played, and the two findings are the first of their kind.
  claim every i, step in result.steps {
    step == Step(play.unbroken(whole.job.sections, whole.presses[..i + 1]))
  }

  claim every i, step in result.steps {
    is_first = step.has_dented and every j in 0..i { not result.steps[j].has_dented }
    is_first == (result.first_dent == i + 1)
  }

  claim every i, step in result.steps {
    is_first = step.box_width > order.box_width
      and every j in 0..i { result.steps[j].box_width <= order.box_width }
    is_first == (result.first_too_wide == i + 1)
  }

  var again = Play(whole.job.sections), steps = List<Step>()
  for is_held in whole.presses {
    again.step(is_held)
    steps.push(Step(again.job))
  }

  first_dent = steps.find_where(step => step.has_dented).map(i => i + 1)
  first_too_wide = steps.find_where(step => step.box_width > order.box_width).map(i => i + 1)
  highest_side_lumps = on_highest_side(whole.job.roll, order.lumps)
  Replay { whole, steps, first_dent, first_too_wide, highest_side_lumps }
}

// The lumps that bulge across the line from the spindle to the farthest strip. An order lists its
// lumps as they're wound, so the innermost comes first.
fn on_highest_side(wound: Roll, lumps: [Lump]) -> List<Lump> {
  farthest = wound.farthest_strip() else return []
  crossed = List.filled_by(farthest / strips_per_turn + 1, turns => {
    wound.strips[farthest - turns * strips_per_turn].section
  })

  lumps.filter(lump => crossed.any(section => lump.bulges_at(section)))
}

// Where to go for a finding, so that there's time to act.
pub fn moment_before(step: Int) -> Int { max(step - 60, 0) }
