// The belt, the roller and the spindle.
import browser
import ../job { Job }
import ../roll
import ../roller { Roller, max_heat }
import ./feed { belt_end, roller_radius }
import ./paint { Pen, dark_steel, ink, steel }
import ./point { Point, ease, millimeters, xy }
import ./pose { Pose, section_length }

const belt_thickness = 30.0

// Anything that goes on this far is sure to leave the picture.
const far = 4000.0

pub fn draw_belt(pen: Pen, pose: Pose, left: F64) {
  radius = belt_thickness / 2.0
  start = left - belt_thickness
  paint.block(
    pen,
    xy(start, 0.0),
    xy(belt_end + radius - start, belt_thickness),
    ink,
    rounding: radius,
  )
  var x = belt_end
  while x > start {
    draw_wheel(pen, xy(x, radius), radius - 5.0, pose.along * section_length / radius)
    x -= 62.0
  }
}

fn draw_wheel(pen: Pen, center: Point, radius: F64, radians: F64) {
  paint.disc(pen, center, radius, dark_steel)
  paint.disc(pen, center.around(radius / 2.0, radians.to_degrees()), 2.5, steel)
}

pub fn draw_stand(pen: Pen, pose: Pose) {
  paint.block(pen, pose.spindle() - xy(24.0, 0.0), xy(48.0, far), dark_steel)
  paint.block(pen, pose.spindle() - xy(7.0, 0.0), xy(14.0, far), ink)
}

pub fn draw_spindle(pen: Pen, center: Point, turned: F64) {
  radius = millimeters(roll.spindle_radius)
  paint.disc(pen, center, radius, "#c98f52")
  paint.outline(pen, ink, 2.5)
  for hole in 0..5 {
    paint.disc(pen, center.around(radius * 0.6, turned + 72.0 * F64(hole)), radius * 0.2, "#7c5027")
  }

  paint.disc(pen, center, radius * 0.2, ink)
}

// The stitching that marks how far each section can be squeezed, on the part that's still to come.
pub fn draw_limit(pen: Pen, job: Job, pose: Pose, left: F64) {
  var mark = List<Point>()
  last = min(pose.section_at(left), job.sections.size - 1)
  for section in max(pose.section_at(roller_radius), 0)..=last {
    mark.push(xy(pose.x_of(section), -millimeters(job.sections[section].limit)))
  }

  [first, .., final] = mark else return
  paint.shape(pen, mark + [xy(final.x, 0.0), xy(first.x, 0.0)], "rgb(229 56 59 / 0.28)")
  paint.line(pen, mark, paint.red, 3.0)
}

pub fn draw_roller(pen: Pen, roller: Roller, pose: Pose, seconds: F64) {
  heat = F64(roller.heat) / F64(max_heat)
  center = xy(0.0, -pose.gap - roller_radius)
  paint.block(pen, xy(-11.0, center.y - far), xy(22.0, far), steel)
  paint.block(pen, xy(-27.0, -290.0 - far), xy(54.0, far), dark_steel, rounding: 8.0)
  if heat > 0.5 {
    paint.faded(
      pen,
      heat - 0.5,
      () => paint.disc(pen, center, roller_radius * (0.8 + 0.6 * heat), "#ff6a3d"),
    )
  }

  paint.disc(pen, center, roller_radius, "#d5e2e5")
  paint.faded(pen, ease(heat, 0.2, 1.0), () => paint.disc(pen, center, roller_radius, "#ff5a36"))
  paint.outline(pen, ink, 2.5)
  degrees = -(pose.along * section_length / roller_radius).to_degrees()
  for rivet in 0..8 {
    paint.disc(pen, center.around(35.0, degrees + 45.0 * F64(rivet)), 2.0, ink)
  }

  draw_dial(pen, center, heat)
  if roller.is_overheated { draw_steam(pen, center, seconds) }
}

// The heat is shown on the roller itself, since that's where the player is looking.
fn draw_dial(pen: Pen, center: Point, heat: F64) {
  paint.disc(pen, center, 28.0, ink)
  arc = List.filled_by(31, i => center.around(19.0, -135.0 + 9.0 * F64(i)))
  paint.line(pen, arc, dark_steel, 8.0)
  filled = List.filled_by(31, i => center.around(19.0, -135.0 + 9.0 * F64(i) * heat))
  paint.line(pen, filled, "hsl({(150.0 * (1.0 - heat)).to_fixed(0)} 90% 60%)", 8.0)
}

fn draw_steam(pen: Pen, center: Point, seconds: F64) {
  for puff in 0..10 {
    age = (seconds * 1.3 + F64(puff) / 10.0).floor_mod(1.0)
    side = if puff % 2 == 0 { -1.0 } else { 1.0 }
    place = center + xy(side * (36.0 + age * (30.0 + 7.0 * F64(puff))), -20.0 - 130.0 * age)
    paint.faded(pen, 0.6 * (1.0 - age), () => paint.disc(pen, place, 8.0 + 24.0 * age, "white"))
  }
}
