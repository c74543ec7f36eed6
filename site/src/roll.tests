import ./units { cm }

fn firm(thickness: Int) -> Foam { Foam { thickness, relaxed: thickness, recovery: 0 } }

fn Roll.wind_until(edit self, strip_count: Int, foam: Foam) {
  while @strips.size < strip_count { @wind(foam, 1 * cm) }
}

test "a turn takes as much mattress as its circumference" {
  var roll = Roll()
  roll.wind_until(360, firm(50 * mm))

  // Halfway through the foam the radius is 8 cm, which makes a circle of 50.3 cm.
  expect roll.section_count == 51
  roll.wind_until(720, firm(50 * mm))

  // The next circle has a radius of 13 cm, and is 81.7 cm long.
  expect 132 <= roll.section_count <= 133
}

test "a bump shows through the turn that covers it, on its own side only" {
  var roll = Roll()
  roll.wind_until(100, firm(20 * mm))
  roll.wind_until(140, firm(60 * mm))
  roll.wind_until(700, firm(20 * mm))
  expect roll.strips[360 + 120].outer() == (55 + 60 + 20) * mm
  expect roll.strips[360 + 300].outer() == (55 + 20 + 20) * mm
  expect roll.reach() == (55 + 60 + 20) * mm
}

test "the outer turn swells, and the one beneath it doesn't" {
  var roll = Roll()
  roll.wind_until(720, Foam { thickness: 20 * mm, relaxed: 80 * mm, recovery: 100_000 })
  roll.swell()
  expect roll.strips[200].foam.thickness == 20 * mm
  expect roll.strips[560].foam.thickness == 26 * mm
}

test "a section that's too short for a whole strip is still wound" {
  var roll = Roll()
  for _ in 0..3 { roll.wind(firm(20 * mm), 1) }
  expect roll.strips.map(strip => strip.section) == [0, 1, 2]
}

test "a section's strips ease evenly from the last section's thickness to its own" {
  var roll = Roll()

  // Halfway through the foam the radius is 7.5 cm, where 0.53 cm covers four degrees.
  roll.wind(firm(40 * mm), 5300)
  expect roll.strips.map(strip => strip.foam.thickness) == [10_000, 20_000, 30_000, 40_000]

  // Here it's 6.5 cm, where the same length covers four and two thirds.
  roll.wind(firm(20 * mm), 5300)
  expect roll.strips[4..].map(strip => strip.foam.thickness) == [35_000, 30_000, 25_000, 20_000]
}
