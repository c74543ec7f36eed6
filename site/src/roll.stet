// The roll on the spindle. It's made of narrow strips, one for each degree that the spindle has
// turned, so strip 360 lies on strip 0, strip 361 lies on strip 1, and so on.
import ./foam { Foam }
import ./units { mm }

pub const strips_per_turn = 360
pub const spindle_radius = 55 * mm

// A strip is a slice of one section. `inner` is how far its underside is from the spindle's middle.
pub data Strip { section: Int, inner: Int, foam: Foam }

pub fn Strip.outer(self) -> Int { @inner + @foam.thickness }

pub type Roll {
  pub readonly strips: List<Strip> = [],
  pub readonly section_count: Int = 0,
  // A section rarely spans a whole number of strips. This is the thousandths that were left over.
  leftover: Int = 0,
}
  // Every section is wound exactly once, in order. The strips begin with the first section and end
  // with the latest, and never skip one or go back.
  claim if @strips.is_empty() {
    @section_count == 0
  } else {
    @strips[0].section == 0 and @strips[@strips.size - 1].section == @section_count - 1
  }
  claim every i in 1..@strips.size { 0 <= @strips[i].section - @strips[i - 1].section <= 1 }
  claim every strip in @strips { 0 <= strip.section < @section_count }
  // Every strip rests on the real outline beneath it, with no gap and no overlap.
  claim every i, strip in @strips {
    strip.inner
      == if i < strips_per_turn {
        spindle_radius
      } else {
        @strips[i - strips_per_turn].inner + @strips[i - strips_per_turn].foam.thickness
      }
  }

pub fn Roll.new() -> Roll { Roll {} }

// Whether the strips that were added to a roll ease evenly from the foam that it ended with to the
// next section's. The first section of all rises from nothing.
pub spec fn eases_into(foam: Foam, before: [Strip], after: [Strip]) -> Bool {
  from = before.last()?.foam else Foam { ..foam, thickness: 1, relaxed: 1 }
  every i in before.size..after.size {
    after[i].foam == from.toward(foam, i + 1 - before.size, after.size - before.size)
  }
}

// The radius of the outline on which a strip lies, or will lie if it's in the turn that's to come.
pub fn radius_under(strips: [Strip], index: Int) -> Int {
  if index < strips_per_turn { spindle_radius } else { strips[index - strips_per_turn].outer() }
}

// The radius of the roll's outline, this many strips on from where the next will be laid.
pub fn Roll.outline(self, ahead: Int) -> Int {
  require 0 <= ahead < strips_per_turn
  spec beneath = @strips.size + ahead - strips_per_turn
  claim result
    == if beneath < 0 {
      spindle_radius
    } else {
      @strips[beneath].inner + @strips[beneath].foam.thickness
    }

  radius_under(@strips, @strips.size + ahead)
}

// How far the roll's farthest point is from the spindle's middle.
pub fn Roll.reach(self) -> Int {
  claim result >= spindle_radius and every strip in @strips { strip.outer() <= result }
  claim result == spindle_radius or any strip in @strips { strip.outer() == result }

  var farthest = spindle_radius
  for strip in @strips { farthest = max(farthest, strip.outer()) }
  farthest
}

// The number of the strip that reaches farthest, and so rules out a smaller box.
pub fn Roll.farthest_strip(self) -> Int? {
  claim (result is none) == @strips.is_empty()
  claim if result is some(i) {
    0 <= i < @strips.size and every strip in @strips { strip.outer() <= @strips[i].outer() }
  }

  reach = @reach()
  @strips.find_where(strip => strip.outer() == reach)
}

// Winds on the next section. The fatter the roll is there, the less of a turn that takes.
pub fn Roll.wind(edit self, foam: Foam, length: Int) {
  claim @section_count == old @section_count + 1
  claim @strips.size > old @strips.size and @strips[..old @strips.size] == old @strips
  claim @strips[@strips.size - 1].foam == foam
  claim every i in old @strips.size..@strips.size { @strips[i].section == old @section_count }
  claim eases_into(foam, old @strips, @strips)

  // No strip is thinner than both of the sections that it lies between, or will become so.
  claim if (old @strips).last() is some(last) {
    every i in old @strips.size..@strips.size {
      @strips[i].foam.thickness >= min(last.foam.thickness, foam.thickness)
        and @strips[i].foam.relaxed >= min(last.foam.relaxed, foam.relaxed)
    }
  }

  // It turns the spindle by its length over the radius at its middle, and by at least one strip.
  spec angle = old @leftover + length * 57_296 / (old @outline(0) + foam.thickness / 2)
  claim @strips.size - old @strips.size == max(angle / 1000, 1) and @leftover == angle % 1000

  turned = @leftover + millidegrees(length, @outline(0) + foam.thickness / 2)
  span = max(turned / 1000, 1)
  @leftover = turned % 1000

  // The strips ease from the last section's thickness to this one's, so the surface has no steps.
  previous = @strips.last()?.foam else Foam { ..foam, thickness: 1, relaxed: 1 }
  spec start = @strips.size
  for done in 0..span {
    invariant @strips.size == start + done
    invariant every i in start..@strips.size {
      @strips[i].foam == previous.toward(foam, i + 1 - start, span)
    }

    inner = radius_under(@strips, @strips.size)
    @strips.push(Strip {
      section: @section_count,
      inner,
      foam: previous.toward(foam, done + 1, span),
    })
  }

  @section_count += 1
}

// The angle that a length covers at a radius.
fn millidegrees(length: Int, radius: Int) -> Int {
  millidegrees_per_radian = 57_296
  length * millidegrees_per_radian / radius
}

// Lets one tick pass. Only the outer turn can swell, since the others are pinned beneath it.
pub fn Roll.swell(edit self) {
  claim @section_count == old @section_count and @strips.size == old @strips.size
  claim every i, strip in old @strips {
    @strips[i].section == strip.section
      and (i >= @strips.size - strips_per_turn or @strips[i] == strip)
  }

  claim every i in max(@strips.size - strips_per_turn, 0)..@strips.size {
    @strips[i].foam == (old @strips)[i].foam.swollen()
  }

  for i in max(@strips.size - strips_per_turn, 0)..@strips.size {
    @strips[i].foam = @strips[i].foam.swollen()
  }
}
