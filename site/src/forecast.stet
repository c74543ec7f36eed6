// Where the rest of the mattress will land if the player lets go now.
import ./job { Job }
import ./mattress { Lump, Stuffing }
import ./play
import ./roll { Strip, strips_per_turn }

// How many ticks ahead the forecast looks. The next lump is always closer than this.
const horizon = 180

// A lump can't be steered once its middle is within this many sections of the roller.
const too_late = 8

// What a section will lie on. `height` is how far that stands above the roll's lowest side.
pub data Footing { section: Int, height: Int }

// With another lump beneath it, a lump makes a pile if that side of the roll is high, and otherwise
// just lies over it. Both name the outermost lump beneath.
pub type Outlook = clear | over(Stuffing) | pile(Stuffing)

// `strip` is where the lump's middle will be.
pub data Landing { lump: Lump, strip: Int, outlook: Outlook }

pub fn Landing.verdict(self) -> Text {
  match @outlook {
    :clear => "{@lump.stuffing.name} will land clear"
    :over(stuffing) => "{@lump.stuffing.name} will land over {stuffing.name}"
    :pile(stuffing) => "{@lump.stuffing.name} will land on {stuffing.name}!"
  }
}

pub data Forecast {
  // These cover the next turn, which lies on what's already wound.
  footings: List<Footing>,
  // This is for the next lump that can still be steered.
  landing: Landing?,
}

// A job after the button has been up for some more ticks.
spec fn let_go(job: Job, ticks: Int) -> Job {
  if ticks <= 0 { job } else { play.ticked(let_go(job, ticks - 1), false) }
}

// Whether no lump's middle two thirds lie beneath a strip, however many turns down.
spec fn is_clear_under(strips: [Strip], index: Int, lumps: [Lump]) -> Bool {
  every turns in 1..=index / strips_per_turn {
    every lump in lumps {
      not lump.bulges_at(strips[index - turns * strips_per_turn].section)
    }
  }
}

// Whether a landing is where a roll has that lump's middle, and says "clear" just if it is.
spec fn is_true_of(strips: [Strip], landing: Landing, lumps: [Lump]) -> Bool {
  0 <= landing.strip < strips.size
    and strips[landing.strip].section == landing.lump.middle
    and (landing.outlook == :clear) == is_clear_under(strips, landing.strip, lumps)
}

// Once a lump has landed, nothing that's wound after it changes what was said.
pub proof fn stays_true(job: Job, landing: Landing, lumps: [Lump], is_held: Bool) {
  require is_true_of(job.roll.strips, landing, lumps)
  claim if play.ticked(job, is_held) returns later { is_true_of(later.roll.strips, landing, lumps) }
}

pub fn Forecast.new(job: Job, lumps: [Lump]) -> Forecast {
  claim if result.landing is some(landing) {
    is_true_of(let_go(job, horizon).roll.strips, landing, lumps)
  }

  var future = copy job
  for ticks in 0..horizon {
    invariant identical(future, let_go(job, ticks))

    future.tick(false)
  }

  Forecast { footings: footings(job, future), landing: next_landing(job, future, lumps) }
}

fn footings(now: Job, future: Job) -> List<Footing> {
  var lowest = now.roll.outline(0)
  for ahead in 0..strips_per_turn { lowest = min(lowest, now.roll.outline(ahead)) }

  var found = List<Footing>()
  laid = now.roll.strips.size
  for ahead in 0..min(strips_per_turn, future.roll.strips.size - laid) {
    strip = future.roll.strips[laid + ahead]
    if found.last()?.section != strip.section {
      found.push(Footing { section: strip.section, height: strip.inner - lowest })
    }
  }

  found
}

fn next_landing(now: Job, future: Job, lumps: [Lump]) -> Landing? {
  claim if result is some(landing) { is_true_of(future.roll.strips, landing, lumps) }

  strips = future.roll.strips
  lump = try lumps.first_where(it => it.middle > now.position + too_late)
  strip = try strips.find_where(it => it.section == lump.middle)
  outlook: Outlook = match lump_beneath(strips, strip, lumps) {
    some(stuffing) if is_high(strips, strip) => :pile(stuffing)
    some(stuffing) => :over(stuffing)
    none => :clear
  }

  Landing { lump, strip, outlook }
}

// Whether a strip lies higher than the half turn on each side of it does, on average.
fn is_high(strips: [Strip], index: Int) -> Bool {
  half_turn = strips_per_turn / 2
  var total = 0
  for near in index - half_turn..index + half_turn { total += roll.radius_under(strips, near) }
  strips[index].inner > total / strips_per_turn
}

// The outermost lump whose middle two thirds lie somewhere beneath a strip.
fn lump_beneath(strips: [Strip], index: Int, lumps: [Lump]) -> Stuffing? {
  require 0 <= index < strips.size
  claim (result is none) == is_clear_under(strips, index, lumps)

  for turns in 1..=index / strips_per_turn {
    section = strips[index - turns * strips_per_turn].section
    found = lumps.first_where(lump => lump.bulges_at(section))
    if found is some(lump) { return lump.stuffing }
  }

  none
}
