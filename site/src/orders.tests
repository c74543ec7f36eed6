import ./delivery { Delivery }
import ./plays

fn stars(order: Order, play: Str) -> Int {
  sent = Delivery(plays.played(order, play))
  delivery.review(sent.box_width, order.box_width, sent.dent_count).stars
}

test "every order can get five stars" {
  for order in book { expect stars(order, plays.five_star(order.customer)) == 5 }
}

test "no order is won by leaving the button alone, or by leaning on it" {
  for order in book {
    expect stars(order, "") <= 2
    expect stars(order, "#".repeat(200)) <= 2
  }
}

test "each customer has one order, and its lumps are in order and apart" {
  expect book.map(order => order.customer) == Customer.all
  for order in book {
    expect order.lumps.sorted_by(lump => lump.middle) == order.lumps
    for i in 0..order.length { expect order.lumps.count(lump => lump.covers(i)) <= 1 }
  }
}

test "every mattress is plain foam from end to end, apart from its tapers and its own lumps" {
  order = book[each(0..book.size)]
  sections = order.sections()
  expect sections.size == order.length
  for i in 24..order.length - 6 {
    if order.lumps.any(lump => lump.covers(i)) { continue }
    expect (sections[i].height, sections[i].limit) == (80_000, 14_000)
  }

  for lump in order.lumps {
    section = sections[lump.middle]
    expect section.stuffing == lump.stuffing
    expect (section.height, section.limit) == match lump.stuffing {
      :padding => (125_000, 42_000)
      :springs => (140_000, 40_000)
      :pillow => (175_000, 54_000)
      :pea => (135_000, 30_000)
      :foam => panic("foam isn't a lump")
    }
  }
}
