// The finished roll is lifted off its stand, smaller and smaller boxes are tried, and the lid goes
// on.
import browser
import ../boxes
import ./factory { Scene }
import ./hatbox
import ./machine
import ./paint { Pen }
import ./point { Point, ease, millimeters, mix, xy }
import ./ribbon

// These are the times, in seconds, at which each part ends.
const lifted = 0.7
const fitted = 1.7
const admired = 3.0
pub const closed = 3.5
pub const duration = 4.6

const boxes_tried = 8.0
const peg_note = "The spindle stands on a peg in the middle"

pub fn draw(pen: Pen, size: Point, scene: Scene, seconds: F64) {
  // A test can measure the box in the picture but can't read its words, so those are claimed.
  spec smallest = boxes.smallest_for(scene.job.roll)
  claim before paint.tag(_, text, _, _, _) {
    text == peg_note or text == "{width_on_trial(smallest, seconds)} cm"
  }

  claim before draw_lid(_, _, _, name, width) { name == scene.order.name and width == smallest }

  claim draw_lid called

  box_width = boxes.smallest_for(scene.job.roll)
  factory.draw_wall(pen, size)
  lift = ease(seconds, 0.0, lifted)
  camera = factory.camera_for(scene.order, scene.pose, size)
  center = (camera.origin + scene.pose.spindle() * camera.scale).toward(size / 2.0, lift)
  scale = mix(camera.scale, min(size.x, size.y) * 0.38 / hatbox.radius_for(box_width), lift)

  tried_width = width_on_trial(box_width, seconds)
  radius = hatbox.radius_for(tried_width) * scale
  paint.faded(pen, lift, () => paint.placed(pen, center, radius, 0.0, () => hatbox.draw_open(pen)))
  paint.placed(pen, center, scale, 0.0, () => draw_roll(pen, scene, fitted < seconds < admired))
  if lifted < seconds < admired {
    paint.tag(pen, peg_note, xy(size.x / 2.0, 26.0), 14.0, paint.cream)
    paint.tag(pen, "{tried_width} cm", xy(center.x, center.y + radius * 1.04), 20.0, paint.gold)
  }

  lid = center - xy(0.0, size.y * 1.1 * (1.0 - ease(seconds, admired, closed)))
  draw_lid(pen, lid, radius, scene.order.name, box_width)
}

fn width_on_trial(box_width: Int, seconds: F64) -> Int {
  steps_left = (boxes_tried * (1.0 - ease(seconds, lifted, fitted))).round().to_int_clamped()
  box_width + 2 * steps_left
}

fn draw_roll(pen: Pen, scene: Scene, is_fitted: Bool) {
  (strips, turned) = (scene.job.roll.strips, scene.pose.turned)
  machine.draw_spindle(pen, Point {}, turned)
  slices = ribbon.wound(strips, Point {}, turned, section => scene.job.is_dented(section))
  ribbon.draw(pen, slices, scene.order.lumps)

  // The point that rules out a smaller box is circled.
  if is_fitted and scene.job.roll.farthest_strip() is some(farthest) {
    place = Point {}.around(millimeters(strips[farthest].outer()), turned - F64(farthest))
    paint.ring(pen, place, 26.0, paint.ink, 9.0)
    paint.ring(pen, place, 26.0, paint.gold, 5.0)
  }
}

fn draw_lid(pen: Pen, center: Point, radius: F64, name: Str, box_width: Int) {
  claim before paint.words(_, text, _, _, _) {
    text == "For {name}" or text == "{box_width} cm" or text == boxes.nickname(box_width)
  }

  claim paint.words(text: "{box_width} cm") called

  paint.placed(pen, center, radius, 0.0, () => hatbox.draw_lid_from_above(pen))
  paint.placed(pen, center, radius / 100.0, -0.08, () => {
    paint.words(pen, "For {name}", xy(0.0, -26.0), 9.0, paint.dark_steel)
    paint.words(pen, "{box_width} cm", xy(0.0, 0.0), 26.0, paint.ink)
    paint.words(pen, boxes.nickname(box_width), xy(0.0, 25.0), 11.0, paint.ink)
  })
}
