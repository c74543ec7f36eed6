// Recorded plays, which the other tests share.
import ./job { Job }
import ./orders { Customer, Order }
import ./play { Play }

// Each character of a play covers this many sections, and "#" means that the button is held. That's
// about a fifth of a second, so a person could play it.
pub const sections_per_beat = 4

// These were found by a search, and have to be found again if the machine is retuned.
fn five_star(customer: Customer) -> Text {
  match customer {
    :dachshund => "###.####.#.##.#.#####.###..##.#..#########..####.####...#.###..##.#####..####.##"
    :cat => "#..######..#.#..#.#######.##.##.###.#.###.###.#.##.#####....#...#.########.###.."
      + "####.#.###.####"
    :python => "##.####.#..#.####...#..#..#.##.#.####..#.###.#.###.##.##...########.##.####.###."
      + "##.#..######.###.####.##."
    :giraffe => "#.###.##..#...#####.#.#.###..##..#.#.##.#.##...#..#..###.###.#####.#.#..#.##.#.#"
      + "######.##.###....######..##..#####.##..."
    :crocodile => "###..#.####...###..#.##..######.#.###...#...###...#..###.#.###.###.#..###...####"
      + ".##...##.#####.####.##.###.#.###..##.###.######.#.##..######"
    :dragon => "##.#####.#.####...########.##.#.###...####.####.#.#.#.########..####..#.#.#.####"
      + "#.#.#####.##...#####.......#.#..#..#..####.#...###########.#.#.#####.##.####..##"
  }
}

// These get five stars with the mattress turned around.
fn five_star_turned(customer: Customer) -> Text {
  match customer {
    :dachshund => "#..#######....#..##.##########..##.#####...#.##########..#..#.#####.####.###.###"
    :cat => "#.....#######.##...#..##.####.###.#.##....####.#########..####..##.###..#.######"
      + "###.#..#####.##"
    :python => "#.###..##.#.##.#..########..#..#.######...#.#####.######.##....#########..####.#"
      + "...###.##.####.#.#####.##"
    :giraffe => "##.###.##...###..##..#.#....#......#####...#.#.#.##..#.##..##.#..###########.##."
      + "..#####...#.#....#....###########.####.#"
    :crocodile => "#..####...###....####....#.#####.#.#.#####...###.#...#####.##.##..#########.####"
      + ".###.#..#.#####.###.###.#.##..#...##.##.#.#########.####.###"
    :dragon => "##.#####.###..#.#...#..#.####..#.########...#....#....####.#..###########.#..#.#"
      + "#.#.#..#####.#.####.####.########.##.########......#.......#..##.#####.#####..#."
  }
}

pub fn five_star_for(order: Order) -> Text {
  if order.is_turned { five_star_turned(order.customer) } else { five_star(order.customer) }
}

// The six orders, and then the same six turned around.
pub const either_way: List<Order> = orders.book + orders.book.map(order => order.turned())

pub fn is_held(play: Str, position: Int) -> Bool {
  play.bytes.get(position / sections_per_beat) == '#'
}

pub fn played(order: Order, play: Str) -> Job {
  var job = Job(order.sections())
  while not job.is_finished() { job.tick(is_held(play, job.position)) }

  job
}

// Plays an order to its end, asking at each moment whether the button is down for the next step.
pub fn recorded(order: Order, is_down: fn(Int) -> Bool) -> Play {
  var made = Play(order.sections())
  while not made.job.is_finished() { made.step(is_down(made.job.position)) }

  made
}
