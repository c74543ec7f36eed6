// The order book. Every customer is an unusually long animal.
import ./boxes { Width }
import ./mattress { Lump, Section }

pub type Customer = dachshund | cat | python | giraffe | crocodile | dragon

pub data Order {
  customer: Customer,
  name: Text,
  request: Text,
  // The mattress's length, in sections.
  length: Size,
  // These are in the order that they're wound, and measured from the end that leads.
  lumps: List<Lump>,
  is_turned: Bool = false,
  // The widest box that the customer is happy with.
  box_width: Width,
  sections_per_second: Int,
}

pub fn Order.sections(self) -> List<Section> { mattress.make(@length, @lumps) }

// The same order, with its mattress fed from the other end.
pub fn Order.turned(self) -> Order {
  claim result == Order { ..self, lumps: result.lumps, is_turned: not @is_turned }

  // No lump is added, lost or changed, and each is as far from one end as it was from the other.
  claim result.lumps.size == @lumps.size
  claim every i, before in @lumps {
    after = result.lumps[@lumps.size - 1 - i]
    after.stuffing == before.stuffing and after.middle + before.middle == @length
  }

  lumps = @lumps.reversed().map(it => Lump { ..it, middle: @length - it.middle })
  Order { ..self, lumps, is_turned: not @is_turned }
}

// Turning twice gives exactly the order that it began with, and so the same mattress.
pub proof fn turns_back(order: Order) {
  claim order.turned().turned() == order
  claim if order.turned() returns once {
    if once.turned() returns twice { twice.sections() == order.sections() }
  }
}

// The next customer's order, or none after the last.
pub fn next_after(order: Order) -> Order? {
  number = try book.find_where(it => it.customer == order.customer)
  book.get(number + 1)
}

fn lump(stuffing: mattress.Stuffing, middle: Int) -> Lump { Lump { stuffing, middle } }

pub const book: List<Order> = [
  Order {
    customer: :dachshund,
    name: "Frank",
    request: "I left two pillows in it. It still has to fit through the dog flap.",
    length: 320,
    lumps: [lump(:pillow, 136), lump(:pillow, 236)],
    box_width: 56,
    sections_per_second: 16,
  },
  Order {
    customer: :cat,
    name: "Marmalade",
    request: "Springs, please. Frankly, I'm only buying it for the box.",
    length: 380,
    lumps: [lump(:springs, 88), lump(:springs, 178), lump(:springs, 268)],
    box_width: 62,
    sections_per_second: 17,
  },
  Order {
    customer: :python,
    name: "Monty",
    request: "I'm all back, so go gently on the padding. It dents.",
    length: 420,
    lumps: [lump(:padding, 86), lump(:padding, 164), lump(:pillow, 241), lump(:padding, 346)],
    box_width: 62,
    sections_per_second: 18,
  },
  Order {
    customer: :giraffe,
    name: "Gloria",
    request: "Four pillows. It's a lot of neck.",
    length: 480,
    lumps: [
      lump(:pillow, 58), lump(:pillow, 152), lump(:springs, 205), lump(:pillow, 298),
      lump(:pillow, 396),
    ],
    box_width: 68,
    sections_per_second: 19,
  },
  Order {
    customer: :crocodile,
    name: "Clive",
    request: "A bit of everything, and make it snappy.",
    length: 560,
    lumps: [
      lump(:springs, 63), lump(:springs, 148), lump(:padding, 203), lump(:springs, 295),
      lump(:pillow, 352), lump(:springs, 473),
    ],
    box_width: 72,
    sections_per_second: 22,
  },
  Order {
    customer: :dragon,
    name: "Princess Ember",
    request: "The peas are a family tradition. They don't squash, so steer them.",
    length: 640,
    lumps: [
      lump(:pea, 68), lump(:pillow, 157), lump(:pea, 210), lump(:padding, 298),
      lump(:springs, 371), lump(:pea, 432), lump(:pillow, 515), lump(:pea, 566),
    ],
    box_width: 84,
    sections_per_second: 21,
  },
]
