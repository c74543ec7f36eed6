import ./customers { frank, gloria, marmalade }
import ./orders
import ./play { Play }
import ./plays

fn partly_played(ticks: Int, is_held: fn(Int) -> Bool) -> Job {
  var job = Job(frank.sections())
  for i in 0..ticks { job.tick(is_held(i)) }
  job
}

fn forecast_after(ticks: Int, is_held: fn(Int) -> Bool) -> Forecast {
  Forecast(partly_played(ticks, is_held), frank.lumps)
}

test "a player who lets go gets just what was forecast" {
  var job = partly_played(each(0, 90, 200), i => i % 4 != 0)
  expected = Forecast(job, frank.lumps).landing else panic("no lump is coming")
  while not job.is_finished() { job.tick(false) }
  expect job.roll.strips.find_where(it => it.section == expected.lump.middle) == expected.strip
}

test "each footing is the height at which its section really lands" {
  var job = partly_played(200, _ => false)
  footings = Forecast(job, frank.lumps).footings
  outer_turn = job.roll.strips[job.roll.strips.size - 360..].map(strip => strip.outer())
  lowest = outer_turn.min() else panic("the roll is empty")
  expect footings[0].section == 200 - 34 and footings.size > 100

  while not job.is_finished() { job.tick(false) }
  for footing in footings {
    landed = job.roll.strips.first_where(strip => strip.section == footing.section)
    expect landed?.inner == lowest + footing.height
  }
}

test "how the foam is squeezed decides whether the second pillow will land on the first" {
  verdicts =
    [2, 4, 6].map(held => forecast_after(225, i => i % 8 < held).landing?.verdict() else "")
  expect verdicts
    == ["pillow will land clear", "pillow will land on pillow!", "pillow will land clear"]
}

test "the next lump is always in the forecast" {
  for order in plays.either_way {
    var job = Job(order.sections())
    while not job.is_finished() {
      next = order.lumps.first_where(lump => lump.middle > job.position + 8)
      expect Forecast(job, order.lumps).landing?.lump == next
      for _ in 0..20 { job.tick(false) }
    }
  }
}

// Lets go of a job, and checks that its lump and its next turn land as they were forecast.
fn expect_comes_true(now: Job, lumps: [Lump], next: Lump) {
  forecast = Forecast(now, lumps)
  var job = copy now
  while not job.is_finished() { job.tick(false) }
  strips = job.roll.strips

  landing = forecast.landing else panic("no lump is coming")
  expect landing.lump == next
    and strips.find_where(it => it.section == next.middle) == landing.strip

  // A warning names something that really is beneath the lump.
  beneath = List.filled_by(landing.strip / 360, turn => strips[landing.strip - 360 * (turn + 1)])
  if landing.outlook is :over(stuffing) | :pile(stuffing) {
    expect beneath.any(strip => job.sections[strip.section].stuffing == stuffing)
  }

  // There's always a red one if it lands on the high side of the roll, right over another lump's
  // middle.
  around = strips[max(landing.strip - 180, 0)..min(landing.strip + 180, strips.size)]
  is_high_side = around.count(strip => strip.inner < strips[landing.strip].inner) > 270
  if is_high_side
      and beneath.any(strip => lumps.any(lump => (strip.section - lump.middle).abs() <= 6)) {
    expect landing.outlook is :pile(_)
  }

  laid = now.roll.strips.size
  lowest = if laid < 360 {
    55_000
  } else {
    now.roll.strips[laid - 360..].map(it => it.outer()).min() else panic("the roll is empty")
  }

  expect forecast.footings.size >= 30
  for i, footing in forecast.footings {
    expect footing.section == now.roll.section_count + i
    expect strips.first_where(strip => strip.section == footing.section)?.inner
      == lowest + footing.height
  }
}

test "in every order, each lump's forecast comes true from its first tick and from its last" {
  order = plays.either_way[each(0..plays.either_way.size)]
  beats = each(plays.left_alone, plays.held_throughout, plays.five_star_for(order))
  var job = Job(order.sections())
  for lump in order.lumps {
    expect_comes_true(job, order.lumps, lump)
    while job.position < lump.middle - 9 { job.tick(plays.is_held(beats, job.position)) }
    expect_comes_true(job, order.lumps, lump)
    job.tick(plays.is_held(beats, job.position))
  }

  expect Forecast(job, order.lumps).landing is none
}

test "Frank's second pillow is over his first, from letting go at 170 until it can't be steered" {
  for moment in 170..=227 {
    expect forecast_after(moment, i => i < 170).landing?.verdict() == "pillow will land over pillow"
  }

  expect forecast_after(228, i => i < 170).landing is none
}

fn verdict_at(order: orders.Order, whole: Play, moment: Int) -> Text? {
  Forecast(whole.at(moment).job, order.lumps).landing?.verdict()
}

test "a lump lands clear, on another, or over one that may be two turns down" {
  expect verdict_at(frank, plays.held_until(frank, 1), 200) == "pillow will land clear"
  expect verdict_at(marmalade, plays.held(marmalade), 244) == "springs will land on springs!"
  expect verdict_at(gloria, plays.held(gloria), 189) == "springs will land over pillow"
}

// The lumps whose middle two thirds are under a lump's middle in a finished roll, outermost first.
fn lumps_under(top: Lump, strips: [Strip], lumps: [Lump]) -> List<Lump> {
  var at = strips.find_where(it => it.section == top.middle) else panic("it wasn't wound")
  var found = List<Lump>()
  while at >= 360 {
    at -= 360
    for lump in lumps {
      if F64(strips[at].section - lump.middle).abs() <= F64(lump.stuffing.width) / 3.0 {
        found.push(lump)
      }
    }
  }

  found
}

test "whenever a player lets go, the words say what really ends up under the next lump" (
  number: u8,
  beats: List<Bool>,
  moment: u16,
) {
  order = plays.either_way[number % 12]
  let_go_at = Int(moment) % order.length
  whole =
    plays.by_steps(order, now => now < let_go_at and (beats.get(now / 16) else (now % 50 < 30)))
  landing = Forecast(whole.at(let_go_at).job, order.lumps).landing else return
  name = landing.lump.stuffing.name
  expect match lumps_under(landing.lump, whole.job.roll.strips, order.lumps).first()?.stuffing {
    some(under) => ["{name} will land on {under.name}!", "{name} will land over {under.name}"].has(
      landing.verdict()
    )
    none => landing.verdict() == "{name} will land clear"
  }
}
