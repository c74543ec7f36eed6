// One mattress on its way under the roller and onto the spindle. It moves one section each tick.
import ./foam { Foam }
import ./mattress { Section }
import ./roll { Roll, Strip }
import ./roller { Roller }
import ./units { Thickness, mm }

// How many sections there are between the roller and the spindle.
pub const roller_to_spindle = 34

// A section that has been under the roller.
pub data Pressed { squeezed_to: Thickness, foam: Foam }

pub type Job {
  pub readonly sections: List<Section>,
  // The number of the section that's next to go under the roller. It runs on past the end.
  pub readonly position: Int = 0,
  pub readonly pressed: List<Pressed> = [],
  pub readonly roller: Roller = Roller(),
  pub readonly roll: Roll = Roll(),
}
  // The roller and the spindle each get one section a tick, until they've had them all.
  claim 0 <= @position <= @sections.size + roller_to_spindle
  claim @pressed.size == min(@position, @sections.size)
  claim @roll.section_count == max(@position - roller_to_spindle, 0)
  // Only the sections that were squeezed beyond their limits fail to come back to their height.
  claim every i, piece in @pressed {
    if piece.squeezed_to < @sections[i].limit {
      piece.foam.relaxed < @sections[i].height
    } else {
      piece.foam.relaxed == @sections[i].height
    }
  }
  // Only the roller takes thickness away, so the box is never chosen for less than it left.
  claim every piece in @pressed { is_at_least(piece.foam, piece.squeezed_to) }
  claim every strip in @roll.strips {
    is_at_least(strip.foam, thinnest_near(@pressed, strip.section))
  }
  claim if @roll.strips.last() is some(last) {
    is_at_least(last.foam, @pressed[last.section].squeezed_to)
  }

// Whether foam has a thickness now, and will keep it.
spec fn is_at_least(foam: Foam, thickness: Int) -> Bool {
  foam.thickness >= thickness and foam.relaxed >= thickness
}

// A section's strips ease from the section before, so either one may be the thinner. The first
// section's rise from nothing.
spec fn thinnest_near(pressed: [Pressed], section: Int) -> Int {
  if 0 < section < pressed.size {
    min(pressed[section - 1].squeezed_to, pressed[section].squeezed_to)
  } else {
    0
  }
}

pub fn Job.new(take sections: List<Section>) -> Job {
  claim result.sections == old sections and result.position == 0

  Job { sections }
}

pub fn Job.is_finished(self) -> Bool {
  claim result == (@roll.section_count == @sections.size and @position >= roller_to_spindle)

  @position == @sections.size + roller_to_spindle
}

pub fn Job.tick(edit self, is_held: Bool) {
  claim @sections == old @sections
  claim @position == old @position + if old @is_finished() { 0 } else { 1 }

  // What's recorded of a section is how thin the roller really made it, and that never changes.
  claim every i, piece in old @pressed { @pressed[i].squeezed_to == piece.squeezed_to }
  claim every i in old @pressed.size..@pressed.size {
    @pressed[i].squeezed_to == min(@sections[i].height, @roller.gap)
  }

  // A roller that's let go, or is too hot, doesn't heat up or press any lower.
  claim if not is_held or old @roller.is_overheated {
    @roller.heat <= old @roller.heat and every i in old @pressed.size..@pressed.size {
      @pressed[i].squeezed_to >= min(@sections[i].height, old @roller.gap)
    }
  }

  // The button reaches the roller, and holding it over a section always costs heat.
  claim if is_held and not old @roller.is_overheated and old @position < @sections.size {
    @roller.is_overheated or @roller.heat > old @roller.heat
  }

  // A section leaves the roller as thin as it was squeezed, and only swells until it's wound.
  claim every i in old @pressed.size..@pressed.size {
    @pressed[i].foam.thickness == @pressed[i].squeezed_to
      and @pressed[i].foam.recovery == @sections[i].recovery
  }

  claim every i, piece in old @pressed {
    @pressed[i].foam == if i < old @roll.section_count { piece.foam } else { piece.foam.swollen() }
  }

  // What goes on the roll is the next section itself.
  claim every i in old @roll.section_count..@roll.section_count {
    @roll.strips[@roll.strips.size - 1].foam == @pressed[i].foam
      and roll.eases_into(@pressed[i].foam, @roll.strips[..old @roll.strips.size], @roll.strips)
  }

  // What's already on it stays where it is, and only the outer turn swells.
  claim @roll.strips.size >= old @roll.strips.size
  claim if old @is_finished() {
    identical(self, old self)
  } else {
    every i, strip in old @roll.strips {
      is_buried = i < old @roll.strips.size - roll.strips_per_turn
      @roll.strips[i]
        == if is_buried { strip } else { Strip { ..strip, foam: strip.foam.swollen() } }
    }
  }

  if @is_finished() { return }
  for i in @roll.section_count..@pressed.size { @pressed[i].foam = @pressed[i].foam.swollen() }
  @roll.swell()

  if @sections.get(@position) is some(section) {
    @pressed.push(press(section, @roller.pass_over(section, is_held)))
  } else {
    @roller.idle()
  }

  arriving = @position - roller_to_spindle
  if arriving >= 0 {
    piece = @pressed[arriving]
    @roll.wind(piece.foam, stretched_length(@sections[arriving], piece.squeezed_to))
  }

  @position += 1
}

fn press(section: Section, squeezed_to: Thickness) -> Pressed {
  relaxed = height_after(section, squeezed_to)
  foam = Foam { thickness: squeezed_to, relaxed, recovery: section.recovery }
  Pressed { squeezed_to, foam }
}

// The height that a section comes back to. The farther past its limit it went, the deeper the dent.
fn height_after(section: Section, squeezed_to: Thickness) -> Thickness {
  excess = section.limit - squeezed_to
  if excess <= 0 { return section.height }
  max(section.height - 12 * mm - 3 * excess, squeezed_to)
}

// Squeezing rolls a section out like dough, by up to a quarter. That carries everything behind it
// farther around the roll, which is how the player steers a lump.
fn stretched_length(section: Section, squeezed_to: Thickness) -> Int {
  squeeze = section.height - squeezed_to
  mattress.section_length + mattress.section_length * squeeze / (4 * section.height)
}

pub fn Job.is_dented(self, index: Int) -> Bool {
  claim result
    == (0 <= index < @pressed.size and @pressed[index].squeezed_to < @sections[index].limit)

  0 <= index < @pressed.size and @pressed[index].foam.relaxed < @sections[index].height
}

pub fn Job.dent_count(self) -> Int {
  claim result
    == range_list(0, @pressed.size).count(i => @pressed[i].squeezed_to < @sections[i].limit)

  var count = 0
  for i in 0..@pressed.size {
    if @is_dented(i) { count += 1 }
  }

  count
}
