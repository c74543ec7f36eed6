// The rules count lengths in whole micrometers, so that they're exact and can be proved.

pub const mm = 1000
pub const cm = 10 * mm

// No part of a mattress is thicker than this.
pub const thickest = 30 * cm

pub type Thickness = Int where 0 < it <= thickest

// A share of something, in thousandths.
pub type PerMille = Int where 0 <= it <= 1000

// A share that needs finer steps, in millionths.
pub const million = 1_000_000
pub type PerMillion = Int where 0 <= it <= million

// Returns the number that's `part` out of `whole` of the way from one number to another.
pub fn between(from: Int, to: Int, part: Int, whole: Int) -> Int {
  require 0 <= part <= whole and whole > 0
  claim min(from, to) <= result <= max(from, to)
  claim if part == whole { result == to }

  // It's the weighted average of the two, to within a rounding.
  claim (result * whole - (from * (whole - part) + to * part)).abs() < whole

  from + (to - from) * part / whole
}

expect between(10, 50, 1, 4) == 20
expect between(50, 10, 1, 4) == 40
