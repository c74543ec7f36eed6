import math { pi }
import ./mattress { Lump, Stuffing }
import ./orders
import ./plays

fn finished(sections: [Section], is_held: fn(Job) -> Bool) -> Job {
  var job = Job(sections)
  while not job.is_finished() { job.tick(is_held(job)) }
  job
}

test "a mattress that's left alone keeps its volume, and has no dents" {
  job = finished(mattress.make(400, []), _ => false)
  expect job.dent_count() == 0

  // 4 m of 8 cm foam, less its tapers, makes a circle of radius 32 cm. A spiral sticks out by up to
  // half a layer more.
  expect 32 * 10 * mm < job.roll.reach() < 38 * 10 * mm
}

test "holding too long dents, and short presses don't" {
  sections = mattress.make(200, [])
  expect finished(sections, _ => true).dent_count() > 50
  gentle = finished(sections, job => job.position % 10 < 6)
  expect gentle.dent_count() == 0
  expect gentle.roll.reach() < finished(sections, _ => false).roll.reach()
}

test "a section that's squeezed just to its limit comes back, and a hair more dents it" {
  section = mattress.make(100, [])[50]
  expect height_after(section, 14 * mm) == 80 * mm
  expect height_after(section, 14 * mm - 1) == 68 * mm - 3
  expect height_after(section, 4 * mm) == 38 * mm
}

test "foam recovers on its way to the spindle, and springs recover faster" {
  regained = [Stuffing.padding, :foam, :springs].map(stuffing => {
    job = finished(mattress.make(100, [Lump { stuffing, middle: 50 }]), job => job.position > 40)
    job.pressed[50].foam.thickness - job.pressed[50].squeezed_to
  })

  expect 0 == regained[0] < regained[1] < regained[2]
}

test "squeezing the foam ahead of a lump carries the lump farther around" {
  sections = mattress.make(200, [Lump { stuffing: :pillow, middle: 150 }])
  strips = [false, true].map(is_squeezing => {
    job = finished(sections, job => is_squeezing and 110 <= job.position < 130)
    job.roll.strips.find_where(strip => strip.section == 150) else panic("it wasn't wound")
  })

  expect strips[1] > strips[0] + 5
}

fn expect_stacked_in_order(job: Job, length: Int) {
  var order = List<Int>(), outline = List.filled(360, 55 * mm)
  for i, strip in job.roll.strips {
    if order.last() != strip.section { order.push(strip.section) }
    expect strip.inner == outline[i % 360]
    outline[i % 360] += strip.foam.thickness
  }

  expect order == List.filled_by(length, i => i)
  expect job.roll.reach() == outline.max()
}

test "however it's played, the roll is the whole mattress in order, stacked on itself" (
  length: u8,
  places: List<(Stuffing, u8)>,
  presses: List<Bool>,
) {
  sections = mattress.make(length, places.map(((stuffing, middle)) => Lump { stuffing, middle }))
  job = finished(sections, job => presses.get(job.position / 8) else true)
  expect_stacked_in_order(job, length)
}

// The generated mattresses above are all shorter than the real ones.
test "every order's roll is the whole mattress, and holds all the foam that went onto it" {
  order = orders.book[each(0..orders.book.size)]
  beats = each(plays.left_alone, plays.held_throughout, plays.five_star_for(order))
  var job = Job(order.sections()), fed_area = 0.0, wound_area = 0.0
  while not job.is_finished() {
    laid = job.roll.strips.size
    job.tick(plays.is_held(beats, job.position))
    if job.roll.section_count == 0 { continue }

    // A section is a centimeter long, and a quarter longer if it's squeezed to nothing.
    index = job.roll.section_count - 1
    piece = job.pressed[index]
    stretch = 1.25 - 0.25 * F64(piece.squeezed_to) / F64(job.sections[index].height)
    fed_area += 10_000.0 * stretch * F64(piece.foam.thickness)
    for strip in job.roll.strips[laid..] {
      wound_area += (F64(strip.outer()).powi(2) - F64(strip.inner).powi(2)) * pi / 360.0
    }
  }

  expect_stacked_in_order(job, order.length)

  // The roll is kept in whole strips, and this allows about three strips' worth of rounding.
  expect (wound_area / fed_area).is_near(1.0, 0.002)
}

test "letting go as a lump reaches the roller is soon enough, even from close to the limit" {
  stuffing = each(Stuffing.padding, Stuffing.springs, Stuffing.pillow, Stuffing.pea)
  edge = 100 - stuffing.width / 2
  job = finished(
    mattress.make(200, [Lump { stuffing, middle: 100 }]),
    it => edge - 28 <= it.position < edge,
  )
  expect job.pressed[edge - 1].squeezed_to < 18 * mm and job.dent_count() == 0
}
