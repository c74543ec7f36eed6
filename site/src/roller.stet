// The roller. Its motor pushes it down while the button is held, and the mattress pushes it back
// up.
import ./mattress { Section, Stuffing }
import ./units { PerMille, Thickness, mm }

const push_per_tick = 5200
const lift_per_tick = 1000
const lowest_gap = 4 * mm

// When it isn't pressing, the roller floats this far above the mattress.
const clearance = 3 * mm
const foam_height = Stuffing.foam.height * mm

pub const max_heat = 1000
const cooling_per_tick = 24

// An overheated roller won't press until it has cooled to this.
pub const restart_heat = 200

pub type Roller {
  // How far it is above the belt.
  pub readonly gap: Int = foam_height + clearance,
  pub readonly heat: PerMille = 0,
  pub readonly is_overheated: Bool = false,
}
  claim @gap >= lowest_gap

pub fn Roller.new() -> Roller { Roller {} }

// Lets one tick pass with a section underneath, and returns how thin the section was squeezed.
pub fn Roller.pass_over(edit self, section: Section, is_held: Bool) -> Thickness {
  claim result == min(section.height, @gap)

  // A roller that's let go, or is too hot, doesn't heat up or press any lower. It rises slowly, so
  // it still squeezes a lump that rises faster.
  claim if not is_held or old @is_overheated {
    @heat <= old @heat and result >= min(section.height, old @gap)
  }

  // It really does cool, and rises until it's clear of the section.
  claim if not is_held or old @is_overheated {
    (@heat == 0 or @heat < old @heat) and (@gap > section.height or @gap > old @gap)
  }

  // Holding it always costs heat. It gives out at its limit, and stays out until it has cooled.
  claim if is_held and not old @is_overheated { @heat == max_heat or @heat > old @heat }
  claim @is_overheated == (@heat == max_heat or (old @is_overheated and @heat > restart_heat))

  // Holding it flattens a section that it isn't squeezing yet, unless that's already very thin.
  claim if is_held and not old @is_overheated and old @gap == section.height > lowest_gap {
    result < section.height
  }

  resistance = max(section.height - @gap, 0) * section.stiffness / 1000
  top = max(section.height, foam_height)
  if is_held and not @is_overheated {
    @gap = max(min(@gap, top) + resistance - push_per_tick, lowest_gap)
    @heat = min(@heat + heating(resistance), max_heat)
    @is_overheated = @heat == max_heat
  } else {
    @gap = min(@gap + resistance / 2 + lift_per_tick, top + clearance)
    @cool()
  }

  min(section.height, @gap)
}

// Lets one tick pass with nothing underneath.
pub fn Roller.idle(edit self) {
  @gap = min(@gap + push_per_tick, foam_height + clearance)
  @cool()
}

fn Roller.cool(edit self) {
  @heat = max(@heat - cooling_per_tick, 0)
  if @heat <= restart_heat { @is_overheated = false }
}

// The harder the mattress pushes back, the faster the roller heats up.
fn heating(resistance: Int) -> Int { 2 + resistance / 330 }
