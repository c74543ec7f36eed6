// Where the machine's moving parts are. The rules move in ticks, so a frame is drawn from a blend
// of the last two poses. Lengths are in millimeters, from the point on the belt that's under the
// roller.
import ../job { Job }
import ../mattress
import ../roll
import ./point { Point, millimeters, mix, xy }

pub data Pose {
  // The section that's under the roller.
  along: F64,
  gap: F64,
  // How many degrees the spindle has turned since the first strip was laid.
  turned: F64,
  reach: F64,
  // How far the spindle is below the belt. It sinks as the roll grows.
  depth: F64,
}

pub fn Pose.new(current: Job) -> Pose {
  var total = 0
  for ahead in 0..roll.strips_per_turn { total += current.roll.outline(ahead) }
  reach = millimeters(current.roll.reach())
  Pose {
    along: F64(current.position - 1),
    gap: millimeters(current.roller.gap),
    turned: F64(current.roll.strips.size - 1),
    reach,
    depth: mix(millimeters(total / roll.strips_per_turn), reach, 0.4),
  }
}

pub fn Pose.toward(self, next: Pose, share: F64) -> Pose {
  Pose {
    along: mix(@along, next.along, share),
    gap: mix(@gap, next.gap, share),
    turned: mix(@turned, next.turned, share),
    reach: mix(@reach, next.reach, share),
    depth: mix(@depth, next.depth, share),
  }
}

pub const section_length = millimeters(mattress.section_length)
pub const spindle_x = F64(job.roller_to_spindle) * section_length

pub fn Pose.spindle(self) -> Point { xy(spindle_x, @depth) }

// Where a section is, until it reaches the spindle.
pub fn Pose.x_of(self, section: Int) -> F64 { (@along - F64(section)) * section_length }

// The first section that hasn't passed this place yet.
pub fn Pose.section_at(self, x: F64) -> Int {
  (@along - x / section_length).floor().to_int_clamped() + 1
}
