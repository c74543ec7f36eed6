import ./customers { marmalade, monty }
import ./delivery { Delivery }
import ./plays

fn stars(order: Order, beats: Str) -> Int {
  sent = Delivery(plays.by_beats(order, beats).job)
  delivery.review(sent.box_width, order.box_width, sent.dent_count).stars
}

test "every order can get five stars either way" {
  for order in plays.either_way { expect stars(order, plays.five_star_for(order)) == 5 }
}

test "no order is won either way by leaving the button alone, or by holding it throughout" {
  for order in plays.either_way {
    expect stars(order, plays.left_alone) <= 2
    expect stars(order, plays.held_throughout) <= 2
  }
}

test "each customer has one order, and its lumps are in order and apart" {
  expect book.map(order => order.customer) == Customer.all
  for order in plays.either_way {
    expect order.lumps.sorted_by(lump => lump.middle) == order.lumps
    for i in 0..order.length { expect order.lumps.count(lump => lump.covers(i)) <= 1 }
  }
}

test "every mattress is plain foam from end to end, apart from its tapers and its own lumps" {
  order = plays.either_way[each(0..plays.either_way.size)]
  sections = order.sections()
  expect sections.size == order.length
  for i in 24..order.length - 6 {
    if order.lumps.any(lump => lump.covers(i)) { continue }
    expect (sections[i].height, sections[i].limit) == (80_000, 14_000)
  }

  for lump in order.lumps {
    section = sections[lump.middle]
    expect section.stuffing == lump.stuffing
    expect (section.height, section.limit) == match lump.stuffing {
      :padding => (125_000, 42_000)
      :springs => (140_000, 40_000)
      :pillow => (175_000, 54_000)
      :pea => (135_000, 30_000)
      :foam => panic("foam isn't a lump")
    }
  }
}

// A play's stars, box and dents.
fn outcome(order: Order, beats: Str) -> (Int, Int, Int) {
  sent = Delivery(plays.by_beats(order, beats).job)
  (stars(order, beats), sent.box_width, sent.dent_count)
}

test "turned around, each lump is as far from the leading end as it was from the other" {
  expect marmalade.turned().lumps == [lump(:springs, 112), lump(:springs, 202), lump(:springs, 292)]
  expect monty.turned().lumps
    == [lump(:padding, 74), lump(:pillow, 179), lump(:padding, 256), lump(:padding, 334)]
}

test "turning keeps every section of every lump, and the wedge still leads" {
  order = book[each(0..book.size)]
  (usual, turned) = (order.sections(), order.turned().sections())
  for i, section in usual {
    if section.stuffing != :foam { expect turned[order.length - i] == section }
  }

  expect turned.count(it => it.stuffing != :foam) == usual.count(it => it.stuffing != :foam)
  expect turned[..24] == usual[..24] and turned[order.length - 6..] == usual[order.length - 6..]
  expect order.turned().turned() == order
}

test "turned around, the held plays get one star, and the best ones five with no dents" {
  turned = book.map(order => order.turned())
  expect turned.map(order => outcome(order, plays.held_throughout))
    == [(1, 62, 121), (1, 74, 111), (1, 72, 160), (1, 74, 166), (1, 84, 134), (1, 96, 132)]
  expect turned.map(order => outcome(order, plays.five_star_for(order)))
    == [(5, 48, 0), (5, 54, 0), (5, 52, 0), (5, 66, 0), (5, 68, 0), (5, 78, 0)]
}

// Each row has an order left alone, held throughout, and played for five stars. The last number
// adds up every strip's outer radius, so that the smallest change to a roll shows.
test "fed the usual way, every order makes exactly these rolls" {
  rolls = book.map(order => {
    [plays.left_alone, plays.held_throughout, plays.five_star_for(order)].map(beats => {
      strips = plays.by_beats(order, beats).job.roll.strips
      (outcome(order, beats), strips.sum(strip => strip.outer()))
    })
  })

  expect rolls == [
    [((2, 72, 0), 229212659), ((1, 58, 97), 241020355), ((5, 50, 0), 245734415)],
    [((2, 78, 0), 267879064), ((1, 68, 145), 286422006), ((5, 56, 0), 288041427)],
    [((2, 82, 0), 294447460), ((1, 70, 157), 311468411), ((5, 58, 0), 316164911)],
    [((2, 92, 0), 337542682), ((1, 78, 108), 357775517), ((5, 68, 0), 361952075)],
    [((2, 92, 0), 386922683), ((1, 80, 155), 415528467), ((5, 72, 0), 417958761)],
    [((2, 102, 0), 437961661), ((1, 94, 145), 468628364), ((5, 82, 0), 474472366)],
  ]
}
