// Which sound goes with what happens.
import ./art/boxing
import ./art/unboxing
import ./job { Job }
import ./roller { Roller }
import ./sound

// Call this after a tick, with the roller as it was before.
pub fn after_tick(job: Job, before: Roller) {
  // Someone who plays by ear hears a crunch just for a dent, and a whistle just as it overheats.
  claim before sound.crunch() { job.is_dented(job.position - 1) }
  claim before sound.whistle() { job.roller.is_overheated and not before.is_overheated }
  claim if job.is_dented(job.position - 1) { sound.crunch called or sound.whistle called }

  index = job.position - 1
  section = job.sections.get(index) else return
  if job.roller.is_overheated and not before.is_overheated {
    sound.whistle()
  } else if job.is_dented(index) {
    sound.crunch()
  } else if job.roller.heat > before.heat {
    squeeze = section.height - job.pressed[index].squeezed_to
    sound.creak(F64(squeeze) / F64(max(section.height - section.limit, 1)))
  }
}

// These two play whatever falls between two times in their scene.
pub fn during_boxing(from: F64, to: F64) {
  if from < boxing.closed <= to { sound.thump() }
}

pub fn during_opening(from: F64, to: F64) {
  if from < unboxing.popped <= to { sound.pop() }
  if from < unboxing.landed <= to { sound.boing() }
}
