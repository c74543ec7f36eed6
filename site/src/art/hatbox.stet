// The round box, from above and from the side. Its radius is 1, so the caller scales it.
import browser
import ../units { cm }
import ./paint { Pen, cream, gold, ink }
import ./point { Point, millimeters, xy }

const stripe = "#f06f5a"
const pale_stripe = "#ffd9cc"

// A box is known by its width in centimeters, and is drawn by its radius in millimeters.
pub fn radius_for(box_width: Int) -> F64 { millimeters(box_width * cm) / 2.0 }

// From above, the wall stands outside the radius, so all of that is room for the roll.
pub fn draw_open(pen: Pen) {
  paint.disc(pen, Point {}, 1.07, stripe)
  paint.outline(pen, ink, 0.01)
  paint.disc(pen, Point {}, 1.0, "#6b4a2f")
  paint.outline(pen, ink, 0.006)
}

pub fn draw_lid_from_above(pen: Pen) {
  paint.disc(pen, Point {}, 1.1, pale_stripe)
  for wedge in 0..12 {
    rim = List.filled_by(6, i => Point {}.around(1.1, F64(wedge * 30 + i * 3)))
    paint.shape(pen, rim + [Point {}], stripe)
  }

  paint.ring(pen, Point {}, 1.1, ink, 0.012)
  paint.disc(pen, Point {}, 0.62, cream)
  paint.outline(pen, gold, 0.05)
}

pub const height = 1.15

// The origin is the middle of the box's foot.
pub fn draw_side(pen: Pen) {
  paint.block(pen, xy(-1.0, -height), xy(2.0, height), pale_stripe)
  for i in 0..5 {
    paint.block(pen, xy(-1.0 + F64(i) * 4.0 / 9.0, -height), xy(2.0 / 9.0, height), stripe)
  }

  paint.block(pen, xy(-1.0, -height), xy(2.0, height), "transparent")
  paint.outline(pen, ink, 0.035)
}

// The origin is the middle of the box's rim.
pub fn draw_lid_from_side(pen: Pen) {
  for side in [-1.0, 1.0] {
    paint.oval(pen, xy(side * 0.3, -0.36), xy(0.33, 0.17), gold, tilt: -side * 0.5)
    paint.outline(pen, ink, 0.035)
  }

  paint.block(pen, xy(-1.08, -0.18), xy(2.16, 0.36), stripe, rounding: 0.06)
  paint.outline(pen, ink, 0.035)
  paint.block(pen, xy(-0.13, -0.3), xy(0.26, 0.48), gold, rounding: 0.06)
  paint.outline(pen, ink, 0.035)
}
