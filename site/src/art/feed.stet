// The shape of the mattress in the factory: along the belt, under the roller and round the spindle.
import ../job { Job }
import ../roll
import ./point { Point, ease, millimeters, mix, xy }
import ./pose { Pose, spindle_x }
import ./ribbon { Slice }

pub const roller_radius = 42.0
pub const belt_end = 50.0

// The slices run from the middle of the roll back to `left`, which is the edge of the picture.
pub fn slices(job: Job, pose: Pose, left: F64) -> List<Slice> {
  var all = ribbon.wound(job.roll.strips, pose.spindle(), pose.turned, it => job.is_dented(it))

  // Between two ticks, the latest strips haven't reached the top of the roll yet.
  all.truncate((pose.turned + 1.0).floor().to_int_clamped(0, all.size))
  shoulder = shoulder_of(job, pose)
  for section in max(pose.section_at(spindle_x), 0)..min(
    pose.section_at(left) + 1,
    job.sections.size,
  ) {
    x = pose.x_of(section)
    under = xy(x, underside(shoulder, x))
    all.push(Slice {
      along: F64(section),
      under,
      over: under - xy(0.0, thickness(job, pose, section)),
      is_dented: x >= 0.0 and job.is_dented(section),
    })
  }

  all
}

// The outline of the quarter of the roll that's coming up under the mattress, from the top
// leftward.
fn shoulder_of(job: Job, pose: Pose) -> List<Point> {
  top = pose.turned.floor().to_int_clamped(0)
  List.filled_by(90, ahead => {
    radius = millimeters(roll.radius_under(job.roll.strips, top + ahead))
    pose.spindle().around(radius, -F64(ahead))
  })
}

// Past the belt's end the mattress sags or climbs to the top of the roll, over any bump in its way.
fn underside(shoulder: [Point], x: F64) -> F64 {
  span = mix(0.0, shoulder[0].y, ease(x, belt_end, spindle_x))
  bump = shoulder.first_where(point => point.x <= x) else return span
  min(span, bump.y)
}

// The rules only squeeze the one section that's under the roller. The picture also bends its
// neighbors, so that they follow the roller's curve.
fn thickness(job: Job, pose: Pose, section: Int) -> F64 {
  x = pose.x_of(section)
  free = match job.pressed.get(section) {
    some(piece) if x >= 0.0 => piece.foam.thickness
    else => job.sections[section].height
  }

  min(millimeters(free), pose.gap + x * x / (2.0 * roller_radius))
}
