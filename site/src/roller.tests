import ./mattress { Lump }

fn middle_of(stuffing: Stuffing) -> Section {
  mattress.make(100, [Lump { stuffing, middle: 50 }])[50]
}

// Starts the roller on top of the section, and then holds the button.
fn held_on(section: Section, ticks: Int) -> Roller {
  require section.height >= lowest_gap

  var roller = Roller { gap: section.height }
  for _ in 0..ticks { _ = roller.pass_over(section, true) }
  roller
}

fn sunk(stuffing: Stuffing) -> Int {
  section = middle_of(stuffing)
  section.height - held_on(section, 20).gap
}

test "the roller sinks for as long as it's held, and rises when it's let go" {
  foam = middle_of(:foam)
  var roller = Roller()
  expect roller.pass_over(foam, false) == 80 * mm
  expect roller.pass_over(foam, true) == 74_800
  expect roller.pass_over(foam, true) == 74_800 + 374 - 5200
  expect roller.pass_over(foam, false) == 69_974 + 360 + 1000
}

test "each stuffing resists differently" {
  expect sunk(:pea) < sunk(:springs) < sunk(:foam) < sunk(:padding) < sunk(:pillow)
  expect held_on(middle_of(:springs), 20).heat > held_on(middle_of(:pillow), 20).heat
}

test "an overheated roller lifts though the button is held, until it has cooled" {
  foam = middle_of(:foam)
  var roller = Roller()
  while not roller.is_overheated { _ = roller.pass_over(foam, true) }
  expect roller.heat == max_heat

  // It has 800 to lose, at 24 a tick.
  for _ in 0..34 {
    gap = roller.gap
    expect roller.is_overheated
    expect roller.pass_over(foam, true) > gap
  }

  gap = roller.gap
  expect not roller.is_overheated and roller.pass_over(foam, true) < gap
}
