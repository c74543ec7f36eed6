// The boxes. They're round, like hatboxes, and the spindle stands on a peg in the middle.
import ./roll { Roll }
import ./units { cm }

// A box is known by its width in centimeters. There's one of every even width.
pub type Width = Int where it > 0 and it % 2 == 0

pub spec fn contains(width: Int, wound: Roll) -> Bool {
  2 * roll.spindle_radius <= width * cm
    and every strip in wound.strips { 2 * (strip.inner + strip.foam.thickness) <= width * cm }
}

pub fn smallest_for(wound: Roll) -> Width {
  claim contains(result, wound)
  claim every width: Width {
    if width < result { not contains(width, wound) }
  }

  wound.reach().ceil_div(cm) * 2
}

pub table nickname(width: Int) -> Str {
  ..=40   => "cookie tin"
  41..=48 => "cake box"
  49..=58 => "hatbox"
  59..=70 => "drum case"
  71..=84 => "rain barrel"
  else    => "paddling pool"
}
