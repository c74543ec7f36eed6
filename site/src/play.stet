// A job and the presses that brought it to where it is, from which any earlier moment can be made
// again.
import ./job { Job }
import ./mattress { Section }

// `presses` says, for each step so far, whether the button was down.
pub type Play { pub readonly job: Job, pub readonly presses: List<Bool> }
  claim @presses.size == @job.position
  // However it was reached, it's just what those presses make of a fresh mattress.
  claim identical(@job, unbroken(@job.sections, @presses))

pub spec fn unbroken(sections: [Section], presses: [Bool]) -> Job {
  is_held = presses.last() else return Job(sections)
  ticked(unbroken(sections, presses[..presses.size - 1]), is_held)
}

pub fn ticked(take job: Job, is_held: Bool) -> Job {
  job.tick(is_held)
  job
}

pub fn Play.new(take sections: List<Section>) -> Play {
  claim result.job.sections == old sections and result.presses.is_empty()

  Play { job: Job(sections), presses: [] }
}

pub fn Play.step(edit self, is_held: Bool) {
  require not @job.is_finished()
  claim @job.sections == old @job.sections and @presses == old @presses + [is_held]

  @job.tick(is_held)
  @presses.push(is_held)
}

// The play as it was after this many steps.
pub fn Play.at(self, moment: Int) -> Play {
  require 0 <= moment <= @presses.size
  claim result.job.sections == @job.sections and result.presses == @presses[..moment]
  claim identical(result.job, unbroken(@job.sections, @presses[..moment]))

  var earlier = Play(@job.sections)
  for is_held in @presses[..moment] { earlier.step(is_held) }
  earlier
}
