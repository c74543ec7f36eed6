// How the page fits its window. Buttons and text are larger on a touch screen, so a test of every
// size runs both with one and with a mouse.
import test_tabs { BoundingBox, BrowserTab, becomes_true, css, wait }
import ./art/factory
import ./art/point { Point, xy }
import ./art/pose { Pose }
import ./customers { ember, frank, monty }
import ./job { Job }
import ./orders { Order }
import ./play { Play }
import ./player { open_game, text }
import ./plays

with test_tabs

test "the page fits a phone" {
  tab = open_game()
  tab.resize(340, 640)
  button = tab.bounding_box(css("#squeeze"))
  expect not tab.overflows_horizontally(css("html")) and button.y + button.height <= 640.0
}

fn scrolls(tab: BrowserTab, height: Int) -> Bool {
  tab.overflows_horizontally(css("html"))
    or tab.bounding_boxes(css(".game > *")).any(part => part.y + part.height > F64(height) + 0.5)
}

// Whether the page scrolls, or a button or a gauge is cut off or lies on another.
fn is_crowded(tab: BrowserTab, width: Int, height: Int) -> Bool {
  parts = tab.bounding_boxes(css("button, .heat > *, .figures > div, .timeline > *, .findings > *"))
  scrolls(tab, height) or parts.any(part => {
    part.x < 0.0
      or part.x + part.width > F64(width)
      or part.y < 0.0
      or part.y + part.height > F64(height) + 0.5
      or parts.any(other => other != part and other.overlaps(part))
  })
}

fn crowded_sizes(tab: BrowserTab) -> List<(Int, Int)> {
  var crowded = List<(Int, Int)>()
  for (width, height) in player.window_sizes {
    tab.resize(width, height)
    if is_crowded(tab, width, height) { crowded.push((width, height)) }
  }

  tab.resize(640, 480)
  crowded
}

test "on every screen and at every size, each button and gauge is in view and clear of the others" {
  set_time_limit(240s)
  tab = open_game(has_touch: each(false, true))
  as_opened = crowded_sizes(tab)

  // Clive's review has the widest button, and the gauges are widest when both have bad news.
  tab.click("Clive")
  at_start = crowded_sizes(tab)
  tab.set_frame_rate(10)
  tab.key_down("space")
  wait(20s)
  expect becomes_true(5s, () => tab.is_visible("Overheated"))
  expect text(tab, "#dents").size == "100 cm".size
  overheated = crowded_sizes(tab)
  expect becomes_true(10s, () => tab.is_visible("Skip"))
  boxing = crowded_sizes(tab)
  tab.click("Skip")
  expect [as_opened, at_start, overheated, boxing, crowded_sizes(tab)] == [[], [], [], [], []]
}

test "at every size, the help opens with its title and its button in view" {
  set_time_limit(120s)
  tab = open_game(has_touch: each(false, true))
  cut_off = player.window_sizes.filter(((width, height)) => {
    tab.resize(width, height)
    tab.click("How to play")
    help = tab.bounding_box(css(".help"))
    parts = tab.bounding_boxes(css(".help :is(h2, button)"))
    tab.press("escape")
    parts.any(part => {
      part.y < help.y
        or part.y + part.height > help.y + help.height
        or part.x + part.width > help.x + help.width
    })
  })

  expect cut_off == []
}

// Monty's play has six findings, which is as many as a search of 24,000 plays found. Princess
// Ember's has the largest roll.
fn awkward_play(order: Order) -> Play {
  beats = if order.customer == :python { "###.####.##.##.#.#.#.#####.#.####.#######." } else { "#" }
  plays.by_steps(order, moment => beats.bytes.get(moment / 12) == '#')
}

fn distance(box: BoundingBox, point: Point) -> F64 {
  nearest = xy(point.x.clamp(box.x, box.x + box.width), point.y.clamp(box.y, box.y + box.height))
  (point.x - nearest.x).hypot(point.y - nearest.y)
}

// The overview takes up to 30% of the width, or all of it in a tall picture.
fn overview_in(canvas: BoundingBox) -> BoundingBox {
  x = if canvas.height > canvas.width * 1.2 { 12.0 } else { canvas.width * 0.7 - 36.0 }
  BoundingBox { x: canvas.x + x, y: canvas.y + 12.0, width: canvas.width, height: 46.0 }
}

// Whether the roller and all of the roll are in the picture, with nothing over them.
fn is_machine_in_view(tab: BrowserTab, order: Order, job: Job) -> Bool {
  canvas = tab.bounding_box(css("canvas"))
  pose = Pose(job)
  camera = player.camera_of(tab, order, pose)
  var covers =
    tab.bounding_boxes(css("button, .ticket, .notice, .practice, .turned, .findings, footer"))
  if canvas.height >= 224.0 { covers.push(overview_in(canvas)) }

  [(xy(0.0, -pose.gap - 42.0), 42.0), (pose.spindle(), pose.reach)].all(((middle, radius)) => {
    (center, reach) = (camera.origin + middle * camera.scale, radius * camera.scale)
    reach <= center.x <= canvas.width - reach
      and reach <= center.y <= canvas.height - reach
      and camera.scale > 0.1
      and covers.all(cover => distance(cover, center + xy(canvas.x, canvas.y)) >= reach)
  })
}

// Returns the window sizes at which the page is crowded, or the roller or the roll is out of view.
fn spoiled_sizes(tab: BrowserTab, order: Order, job: Job) -> List<(Int, Int)> {
  player.window_sizes.filter(((width, height)) => {
    tab.resize(width, height)
    is_crowded(tab, width, height) or not is_machine_in_view(tab, order, job)
  })
}

test "at every size, a best's ticket, replay and practice fit, and leave the machine in view" {
  set_time_limit(400s)
  (order, finding_count) = each((monty, 6), (ember, 4), (ember.turned(), 4))
  whole = awkward_play(order)
  tab = open_game(has_touch: each(false, true))
  player.save_best(tab, order, whole)
  ticket = spoiled_sizes(tab, order, whole.at(0).job)
  tab.click("Replay my best")
  expect tab.count(css(".findings button")) == finding_count
  tab.type("Moment", "{order.length}")
  late = whole.at(order.length).job
  replay = spoiled_sizes(tab, order, late)
  tab.click("Take over")
  expect [ticket, replay, spoiled_sizes(tab, order, late)] == [[], [], []]
}

test "on a touch screen, Princess Ember's ticket that offers a replay leaves the roller in view" {
  tab = open_game(has_touch: true)
  player.save_best(tab, ember.turned(), plays.held(ember.turned()))
  expect tab.is_visible("Replay my best")
  spoiled = [(390, 750), (360, 720)].filter(((width, height)) => {
    tab.resize(width, height)
    not is_machine_in_view(tab, ember, Job(ember.sections()))
  })

  expect spoiled == []
}

fn shows_at(tab: BrowserTab, selector: Str, sizes: [(Int, Int)]) -> List<Bool> {
  sizes.map(((width, height)) => {
    tab.resize(width, height)
    tab.is_visible(css(selector))
  })
}

test "a ticket leaves out the request where it's short of room, and sooner if it offers a replay" {
  tab = open_game()
  expect shows_at(tab, ".ticket q", [(320, 480), (390, 599), (844, 390)]) == [true, true, false]
  player.save_best(tab, frank, plays.held(frank))
  expect shows_at(tab, ".ticket q", [(359, 720), (390, 599), (360, 720), (390, 600)])
    == [false, false, true, true]
}

test "the customers' names show in a window that's at least 1180 wide" {
  expect shows_at(open_game(), ".order-book .name", [(1180, 800), (1179, 800)]) == [true, false]
}

// Whether the ticket and its mark are wholly in the picture, and clear of the overview.
fn does_ticket_fit(tab: BrowserTab) -> Bool {
  canvas = tab.bounding_box(css("canvas"))
  tab.bounding_boxes(css(".ticket, .turned")).all(part => {
    part.x >= canvas.x
      and part.y >= canvas.y
      and part.x + part.width <= canvas.x + canvas.width
      and part.y + part.height <= canvas.y + canvas.height
      and not part.overlaps(overview_in(canvas))
  })
}

test "at every size, every ticket fits when it's turned around, and leaves the overview in view" {
  set_time_limit(400s)
  has_replay = each(false, true)
  tab = open_game(has_touch: each(false, true))
  var spoiled = List<(Text, Int, Int)>()
  for usual in orders.book {
    if has_replay { player.save_best(tab, usual, plays.held(usual)) }

    tab.click(usual.name)

    // The button stays where it is, so that a second tap turns the mattress back.
    button = tab.bounding_box("Turn it around")
    tab.click("Turn it around")
    expect tab.bounding_box("Turn it around") == button and tab.is_visible("Turned around")
    order = usual.turned()
    for (width, height) in player.window_sizes {
      tab.resize(width, height)
      is_hidden = has_replay and not is_machine_in_view(tab, order, Job(order.sections()))
      if is_hidden or is_crowded(tab, width, height) or not does_ticket_fit(tab) {
        spoiled.push((order.name, width, height))
      }
    }
  }

  expect spoiled == []
}

// Whether some marks, which are measured from the picture's corner, are below the bars and their
// caption, and so the roller too, and clear of the roll.
fn are_clear(marks: [BoundingBox], order: Order, pose: Pose, size: Point) -> Bool {
  camera = factory.camera_for(order, pose, size)
  center = camera.origin + pose.spindle() * camera.scale
  marks.all(mark => {
    mark.y > camera.origin.y + 150.0 * camera.scale + 22.0
      and distance(mark, center) > pose.reach * camera.scale
  })
}

// This gives Princess Ember a 126 cm box, which is the widest that a search found.
const worst_pile: Text =
  "....#######.....#####....................##......##............................."
    + "...........................................................######...........#..#"

test "at every size and all through every order, Paused is off the bars, the roller and the roll" {
  set_time_limit(240s)
  tab = open_game(has_touch: each(false, true))

  // A turned practice has both of the other marks, which have to keep clear too.
  player.save_best(tab, frank.turned(), plays.held(frank.turned()))
  tab.click("Replay my best")
  tab.click("Take over")
  expect text(tab, ".notice, .marks > *") == "Paused|Practice|Turned around"
  layouts = player.window_sizes.map(((width, height)) => {
    tab.resize(width, height)
    canvas = tab.bounding_box(css("canvas"))
    marks = tab.bounding_boxes(css(".notice, .marks > *"))
    (xy(canvas.width, canvas.height), marks.map(it => BoundingBox { ..it, y: it.y - canvas.y }))
  })

  var covered = Set<(Int, Int)>()
  for order in plays.either_way {
    for beats in [plays.left_alone, plays.held_throughout, plays.five_star_for(order), worst_pile] {
      var job = Job(order.sections())
      while not job.is_finished() {
        for _ in 0..4 { job.tick(plays.is_held(beats, job.position)) }
        pose = Pose(job)
        for i, (size, marks) in layouts {
          if not are_clear(marks, order, pose, size) { covered.add(player.window_sizes[i]) }
        }
      }
    }
  }

  expect covered == Set<(Int, Int)>()
}
