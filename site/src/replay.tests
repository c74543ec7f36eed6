import ./customers { frank, gloria, marmalade }
import ./plays

fn held(order: Order) -> Replay { Replay(order, plays.held(order)) }

fn findings(found: Replay) -> (Int?, Int?, List<Text>) {
  lumps = found.highest_side_lumps.map(lump => "{lump.stuffing.name} {lump.middle}")
  (found.first_dent, found.first_too_wide, lumps)
}

test "Marmalade's held play has two sets of springs on its highest side" {
  found = held(marmalade)
  expect findings(found) == (20, 304, ["springs 178", "springs 268"])
  expect [20, 304, 178, 268].map(moment_before) == [0, 244, 118, 208]
  expect found.steps.size == 414
}

test "Frank's order, held throughout, has no lumps on its highest side" {
  expect findings(held(frank)) == (20, 310, [])
}

test "Gloria's order, pressed for its first step alone, has no dent" {
  expect findings(Replay(gloria, plays.held_until(gloria, 1)))
    == (none, 328, ["springs 205", "pillow 396"])
}

test "a five-star play has no dent and is never too wide, even in a box that's just as ordered" {
  order = plays.either_way[each(0..plays.either_way.size)]
  found = Replay(order, plays.by_beats(order, plays.five_star_for(order)))
  expect (found.first_dent, found.first_too_wide) == (none, none)
}

test "the findings agree with the figures at each moment, and with a walk out to the highest point" (
  number: u8,
  beats: List<Bool>,
) {
  order = plays.either_way[number % 12]
  whole = plays.by_steps(order, moment => beats.get(moment / 16) else (moment % 50 < 30))
  var job = Job(order.sections()), dent: Int? = none, too_wide: Int? = none
  for is_held in whole.presses {
    job.tick(is_held)
    if dent is none and job.dent_count() > 0 { dent = job.position }
    if too_wide is none and job.roll.reach() > order.box_width * 5000 { too_wide = job.position }
  }

  var top = 0, lumps = List<Text>()
  for i, strip in job.roll.strips {
    if strip.outer() > job.roll.strips[top].outer() { top = i }
  }

  for i in top % 360..job.roll.strips.size by 360 {
    for lump in order.lumps {
      if F64(job.roll.strips[i].section - lump.middle).abs() <= F64(lump.stuffing.width) / 3.0 {
        lumps.push("{lump.stuffing.name} {lump.middle}")
      }
    }
  }

  expect findings(Replay(order, whole)) == (dent, too_wide, lumps)
}
