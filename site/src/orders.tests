import ./delivery { Delivery }
import ./plays

fn stars(order: Order, play: Str) -> Int {
  sent = Delivery(plays.played(order, play))
  delivery.review(sent.box_width, order.box_width, sent.dent_count).stars
}

test "every order can get five stars" {
  for order in book { expect stars(order, plays.five_star(order.customer)) == 5 }
}

test "no order is won by leaving the button alone, or by leaning on it" {
  for order in book {
    expect stars(order, "") <= 2
    expect stars(order, "#".repeat(200)) <= 2
  }
}

test "each customer has one order, and its lumps are in order and apart" {
  expect book.map(order => order.customer) == Customer.all
  for order in book {
    expect order.lumps.sorted_by(lump => lump.middle) == order.lumps
    for i in 0..order.length { expect order.lumps.count(lump => lump.covers(i)) <= 1 }
  }
}
