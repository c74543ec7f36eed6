// Foam that has been squeezed, and is slowly swelling back.
import ./units { PerMillion, Thickness, between, million }

// `relaxed` is the thickness that it would reach in the end.
pub data Foam { thickness: Thickness, relaxed: Thickness, recovery: PerMillion }

// Returns the same foam one tick later.
pub fn Foam.swollen(self) -> Foam {
  claim result.relaxed == @relaxed and result.recovery == @recovery
  claim result.thickness == between(@thickness, @relaxed, @recovery, million)

  Foam { ..self, thickness: between(@thickness, @relaxed, @recovery, million) }
}

// Returns the foam that's `part` out of `whole` of the way from this to another.
pub fn Foam.toward(self, other: Foam, part: Int, whole: Int) -> Foam {
  require 0 <= part <= whole and whole > 0
  claim if part == whole { result == other }
  claim result.thickness == between(@thickness, other.thickness, part, whole)
  claim result.relaxed == between(@relaxed, other.relaxed, part, whole)
  claim result.recovery == between(@recovery, other.recovery, part, whole)

  Foam {
    thickness: between(@thickness, other.thickness, part, whole),
    relaxed: between(@relaxed, other.relaxed, part, whole),
    recovery: between(@recovery, other.recovery, part, whole),
  }
}

expect Foam { thickness: 200, relaxed: 700, recovery: 100_000 }.swollen().thickness == 250
