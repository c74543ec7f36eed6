import ./orders

fn partly_played(ticks: Int, is_held: fn(Int) -> Bool) -> Job {
  var job = Job(orders.book[0].sections())
  for i in 0..ticks { job.tick(is_held(i)) }
  job
}

fn forecast_after(ticks: Int, is_held: fn(Int) -> Bool) -> Forecast {
  Forecast(partly_played(ticks, is_held), orders.book[0].lumps)
}

test "a player who lets go gets just what was forecast" {
  var job = partly_played(each(0, 90, 200), i => i % 4 != 0)
  expected = Forecast(job, orders.book[0].lumps).landing else panic("no lump is coming")
  while not job.is_finished() { job.tick(false) }
  expect job.roll.strips.find_where(it => it.section == expected.lump.middle) == expected.strip
}

test "each footing is the height at which its section really lands" {
  var job = partly_played(200, _ => false)
  footings = Forecast(job, orders.book[0].lumps).footings
  outer_turn = job.roll.strips[job.roll.strips.size - 360..].map(strip => strip.outer())
  lowest = outer_turn.min() else panic("the roll is empty")
  expect footings[0].section == 200 - 34 and footings.size > 100

  while not job.is_finished() { job.tick(false) }
  for footing in footings {
    landed = job.roll.strips.first_where(strip => strip.section == footing.section)
    expect landed?.inner == lowest + footing.height
  }
}

test "how the foam is squeezed decides whether the second pillow will land on the first" {
  verdicts =
    [2, 4, 6].map(held => forecast_after(225, i => i % 8 < held).landing?.verdict() else "")
  expect verdicts
    == ["pillow will land clear", "pillow will land on pillow!", "pillow will land clear"]
}

test "the next lump is always in the forecast" {
  for order in orders.book {
    var job = Job(order.sections())
    while not job.is_finished() {
      next = order.lumps.first_where(lump => lump.middle > job.position + 8)
      expect Forecast(job, order.lumps).landing?.lump == next
      for _ in 0..20 { job.tick(false) }
    }
  }
}
