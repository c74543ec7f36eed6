// The boxes. They're round, like hatboxes, and the spindle stands on a peg in the middle.
import ./roll { Roll }
import ./units { cm }

// A box is known by its width in centimeters. There's one of every even width.
pub type Width = Int where it > 0 and it % 2 == 0

pub spec fn contains(width: Int, wound: Roll) -> Bool {
  2 * roll.spindle_radius <= width * cm
    and every strip in wound.strips { 2 * (strip.inner + strip.foam.thickness) <= width * cm }
}

pub fn smallest_for(wound: Roll) -> Width {
  claim contains(result, wound)
  claim every width: Width {
    if width < result { not contains(width, wound) }
  }

  wound.reach().ceil_div(cm) * 2
}

// A width as it stands before a noun, as in "an 84 cm box".
pub fn with_article(width: Int) -> Text {
  if width is 8 | 18 | 80..=89 { "an {width} cm" } else { "a {width} cm" }
}

pub table nickname(width: Int) -> Str {
  ..=48   => "cookie tin"
  49..=56 => "cake box"
  57..=66 => "hatbox"
  67..=78 => "drum case"
  79..=90 => "rain barrel"
  else    => "paddling pool"
}
