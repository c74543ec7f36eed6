// A position or an offset in a picture, with y pointing down.
pub data Point { x: F64 = 0.0, y: F64 = 0.0 }
pub Point is vector

pub fn xy(x: F64, y: F64) -> Point { Point { x, y } }

pub fn Point.toward(self, other: Point, share: F64) -> Point { self + (other - self) * share }

// The point that's this far away, in a direction that's given in degrees clockwise from straight
// up.
pub fn Point.around(self, radius: F64, degrees: F64) -> Point {
  self + xy(degrees.to_radians().sin(), -degrees.to_radians().cos()) * radius
}

pub fn mix(from: F64, to: F64, share: F64) -> F64 { from + (to - from) * share }

// Goes from 0 to 1 as a value goes from start to end, setting off and arriving gently.
pub fn ease(value: F64, start: F64, end: F64) -> F64 {
  share = ((value - start) / (end - start)).clamp(0.0, 1.0)
  share * share * (3.0 - 2.0 * share)
}

// The rules count in micrometers, and the pictures in millimeters.
pub fn millimeters(length: Int) -> F64 { F64(length) / 1000.0 }
