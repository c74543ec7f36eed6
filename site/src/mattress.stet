// What a mattress is made of. It's a row of sections, each a centimeter long.
import ./units { PerMille, PerMillion, Thickness, between, cm, mm }

pub const section_length = 1 * cm

// The width is in sections, and the height and the limit are in millimeters. `Section` explains the
// other columns.
pub table Stuffing | width: Int | height: Int | limit: Int | stiffness: Int | recovery: Int {
  foam             | 0          | 80          | 14         | 72             | 1000
  padding          | 40         | 125         | 42         | 46             | 0
  springs          | 32         | 140         | 40         | 78             | 3000
  pillow           | 34         | 175         | 54         | 38             | 2000
  pea              | 20         | 135         | 30         | 330            | 20000
}

pub data Section {
  stuffing: Stuffing,
  // How thick it is when it's left alone.
  height: Thickness,
  // The marked limit. Squeezing it any thinner than this dents it.
  limit: Thickness,
  // How much of a squeeze it pushes back at the roller in one tick.
  stiffness: PerMille,
  // How much of a squeeze it swells back in one tick.
  recovery: PerMillion,
} where limit <= height

// A lump's middle is the number of the section at which it's thickest.
pub data Lump { stuffing: Stuffing, middle: Int }

pub fn Lump.covers(self, index: Int) -> Bool { (index - @middle).abs() * 2 < @stuffing.width }

// Whether a section is in the lump's middle two thirds, which is the part that makes a pile.
pub fn Lump.bulges_at(self, index: Int) -> Bool { (index - @middle).abs() * 3 <= @stuffing.width }

// The leading end is a wedge, so that the second turn can climb onto the first. The other is blunt.
const nose_length = 24
const tail_length = 6

pub fn make(length: Size, lumps: [Lump]) -> List<Section> {
  claim result.size == length

  List.filled_by(length, index => {
    whole = match lumps.first_where(lump => lump.covers(index)) {
      some(lump) => blended(lump.stuffing, bulge(lump, index))
      none => blended(:foam, 0)
    }

    tapered(whole, min(slope(index + 1, nose_length), slope(length - index, tail_length)))
  })
}

// A lump is shaped like a bell, from nothing at its edges to 1000 in its middle.
fn bulge(lump: Lump, index: Int) -> PerMille {
  offset = (index - lump.middle) * 2000 / lump.stuffing.width
  arch = 1000 - offset * offset / 1000
  arch * arch / 1000
}

// Toward its edges, a lump behaves more and more like the foam around it.
fn blended(stuffing: Stuffing, share: PerMille) -> Section {
  foam = Stuffing.foam
  Section {
    stuffing,
    height: between(foam.height * mm, stuffing.height * mm, share, 1000),
    limit: between(foam.limit * mm, stuffing.limit * mm, share, 1000),
    stiffness: between(foam.stiffness, stuffing.stiffness, share, 1000),
    recovery: between(foam.recovery, stuffing.recovery, share, 1000),
  }
}

// How much of its height a mattress has this far from an end. It rises quickly and then levels off.
fn slope(distance: Int, taper_length: Int) -> PerMille {
  left = max(taper_length - distance, 0)
  1000 - 1000 * left * left / (taper_length * taper_length)
}

fn tapered(section: Section, share: PerMille) -> Section {
  Section { ..section, height: section.height * share / 1000, limit: section.limit * share / 1000 }
}
