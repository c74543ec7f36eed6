// Ways to play an order by the rules alone, which the other tests share.
import ./orders { Customer, Order }
import ./play { Play }

// Beats are a play written as text. "#" means that the button is held, and "." that it's up, as it
// is once the text runs out. A beat lasts about a fifth of a second, so a person could play it.
pub const sections_per_beat = 4

pub const left_alone = ""

// This outlasts the longest order, which takes 169 beats.
pub const held_throughout = "#".repeat(200)

// These were found by a search, and have to be found again if the machine is retuned.
fn five_star(customer: Customer) -> Text {
  match customer {
    :dachshund => "###.####.#.##.#.#####.###..##.#..#########..####.####...#.###..##.#####..####.##"
    :cat => "#..######..#.#..#.#######.##.##.###.#.###.###.#.##.#####....#...#.########.###.."
      + "####.#.###.####"
    :python => "##.####.#..#.####...#..#..#.##.#.####..#.###.#.###.##.##...########.##.####.###."
      + "##.#..######.###.####.##."
    :giraffe => "#.###.##..#...#####.#.#.###..##..#.#.##.#.##...#..#..###.###.#####.#.#..#.##.#.#"
      + "######.##.###....######..##..#####.##..."
    :crocodile => "###..#.####...###..#.##..######.#.###...#...###...#..###.#.###.###.#..###...####"
      + ".##...##.#####.####.##.###.#.###..##.###.######.#.##..######"
    :dragon => "##.#####.#.####...########.##.#.###...####.####.#.#.#.########..####..#.#.#.####"
      + "#.#.#####.##...#####.......#.#..#..#..####.#...###########.#.#.#####.##.####..##"
  }
}

// These get five stars with the mattress turned around.
fn five_star_turned(customer: Customer) -> Text {
  match customer {
    :dachshund => "#..#######....#..##.##########..##.#####...#.##########..#..#.#####.####.###.###"
    :cat => "#.....#######.##...#..##.####.###.#.##....####.#########..####..##.###..#.######"
      + "###.#..#####.##"
    :python => "#.###..##.#.##.#..########..#..#.######...#.#####.######.##....#########..####.#"
      + "...###.##.####.#.#####.##"
    :giraffe => "##.###.##...###..##..#.#....#......#####...#.#.#.##..#.##..##.#..###########.##."
      + "..#####...#.#....#....###########.####.#"
    :crocodile => "#..####...###....####....#.#####.#.#.#####...###.#...#####.##.##..#########.####"
      + ".###.#..#.#####.###.###.#.##..#...##.##.#.#########.####.###"
    :dragon => "##.#####.###..#.#...#..#.####..#.########...#....#....####.#..###########.#..#.#"
      + "#.#.#..#####.#.####.####.########.##.########......#.......#..##.#####.#####..#."
  }
}

pub fn five_star_for(order: Order) -> Text {
  if order.is_turned { five_star_turned(order.customer) } else { five_star(order.customer) }
}

// The six orders, and then the same six turned around.
pub const either_way: List<Order> = orders.book + orders.book.map(order => order.turned())

pub fn is_held(beats: Str, moment: Int) -> Bool {
  beats.bytes.get(moment / sections_per_beat) == '#'
}

// Plays an order to its end, asking at each moment whether the button is down for the next step.
pub fn by_steps(order: Order, is_down: fn(Int) -> Bool) -> Play {
  var made = Play(order.sections())
  while not made.job.is_finished() { made.step(is_down(made.job.position)) }

  made
}

// The same, with the presses written as beats.
pub fn by_beats(order: Order, beats: Str) -> Play {
  by_steps(order, moment => is_held(beats, moment))
}

// The button is held from start to finish.
pub fn held(order: Order) -> Play { by_beats(order, held_throughout) }

// The button is held from the start, and let go for good at this moment.
pub fn held_until(order: Order, let_go_at: Int) -> Play {
  by_steps(order, moment => moment < let_go_at)
}
