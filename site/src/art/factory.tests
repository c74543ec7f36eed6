import test_tabs { BrowserTab, TestColor, css, wait }
import ../customers { frank, gloria, marmalade, monty }
import ../play { Play }
import ../player { camera_of }
import ../plays

const red = TestColor { r: 229, g: 56, b: 59, a: 255 }
const gold = TestColor { r: 255, g: 201, b: 77, a: 255 }
const ticking = TestColor { r: 127, g: 178, b: 217, a: 255 }
const padding = TestColor { r: 185, g: 164, b: 240, a: 255 }
const green = TestColor { r: 95, g: 211, b: 160, a: 255 }
const yellow = TestColor { r: 255, g: 229, b: 92, a: 255 }
const warning = TestColor { r: 255, g: 135, b: 135, a: 255 }
const too_hot = TestColor { r: 255, g: 169, b: 77, a: 255 }

// The color at a place that's given in millimeters from the point under the roller.
fn color_at(tab: BrowserTab, camera: Camera, place: Point) -> TestColor {
  pixel = camera.origin + place * camera.scale
  tab.color_at(css("canvas"), pixel.x, pixel.y)
}

test "late in Monty's order, the red line, the ordered box and the pin are in their places"
    with test_tabs {
  set_time_limit(240s)
  tab = player.open_game()
  tab.click(monty.name)
  tab.set_frame_rate(10)
  wait(200ms)
  tab.key_down("space")
  wait(17.1s)
  tab.press("p")
  tab.resize(1280, 800, pixel_ratio: 2.0)
  wait(200ms)

  // That was 307.8 ticks, so his last lump is on its way to the roller.
  var job = Job(monty.sections())
  for _ in 0..306 { job.tick(true) }
  before = Pose(job)
  job.tick(true)
  pose = before.toward(Pose(job), 0.8)
  camera = camera_of(tab, monty, pose)

  // The line and the mattress's top rise over the lump, and fall again.
  for section in 316..380 by 3 {
    x = (305.8 - F64(section)) * 10.0
    expect color_at(tab, camera, xy(x, -F64(job.sections[section].limit) / 1000.0)) == red
    expect color_at(tab, camera, xy(x, -F64(job.sections[section].height) / 1000.0 * 0.92))
      == ticking
  }

  // The ring is dashed, and he ordered a 62 cm box.
  dashes = [305.0, 310.0, 315.0].map(radius => {
    List.filled_by(40, i => color_at(tab, camera, pose.spindle().around(radius, F64(i)))).has(gold)
  })

  expect dashes == [false, true, false]

  // The pin's head is 44 mm off the side of the roll where the lump's middle really lands.
  var future = copy job
  while not future.is_finished() { future.tick(false) }
  landed =
    future.roll.strips.find_where(strip => strip.section == 346) else panic("it wasn't wound")
  side = F64(job.roll.outline((landed - job.roll.strips.size) % 360)) / 1000.0
  expect color_at(tab, camera, pose.spindle().around(side + 44.0, pose.turned - F64(landed)))
    == padding
}

// Holds the button on Frank's order, and pauses after a number of ticks that divides by four.
fn paused_after(ticks: Int, has_touch: Bool = false) -> (BrowserTab, Job) {
  tab = player.open_game(has_touch: has_touch)
  player.start(tab)
  player.wait_ticks(ticks)
  tab.press("p")
  var job = Job(frank.sections())
  for _ in 0..ticks { job.tick(true) }
  (tab, job)
}

// Whether the word "too hot!" shows from its pill's top to its bottom, in a window of this size.
fn is_alarm_whole(tab: BrowserTab, job: Job, size: (Int, Int)) -> Bool {
  expect job.roller.is_overheated
  tab.resize(size.0, size.1)
  wait(50ms)
  camera = camera_of(tab, frank, Pose(job))

  // The pill is 1.75 times as tall as its text, and its edges are blurred.
  x = -feed.roller_radius - camera.text_size() * 3.5
  heights =
    List.filled_by(60, i => -4.0 * F64(i)).filter(y => color_at(tab, camera, xy(x, y)) == too_hot)
  [lowest, .., highest] = heights else return false
  lowest - highest >= 1.75 * camera.text_size() - 8.0 - 2.0 / camera.scale
}

test "at every size, the alarm can be read whether the roller is low or has lifted" with test_tabs {
  set_time_limit(240s)
  (tab, job) = paused_after(each(104, 76), has_touch: each(false, true))
  expect player.window_sizes.filter(size => not is_alarm_whole(tab, job, size)) == []
}

test "each bar is under its section, and shows the hill that the section lands on" with test_tabs {
  set_time_limit(120s)
  (tab, job) = paused_after(196)
  tab.resize(1280, 800, pixel_ratio: 2.0)
  wait(50ms)
  var before = Job(job.sections), future = copy job
  for _ in 0..195 { before.tick(true) }
  while not future.is_finished() { future.tick(false) }

  // The pause came four fifths of the way through a tick.
  pose = Pose(before).toward(Pose(job), 0.8)
  camera = camera_of(tab, frank, pose)

  // A bar stands 150 mm below the belt. It's 6 mm tall, and four fifths of its hill's height more.
  lowest = List.filled_by(360, i => job.roll.outline(i)).min() else panic("there's no outline")
  var valleys = 0, hills = 0
  for section in 192..266 by 2 {
    landed = future.roll.strips.first_where(it => it.section == section) else panic("it's lost")
    hill = F64(landed.inner - lowest) / 1000.0
    (x, top) = ((194.8 - F64(section)) * 10.0, 144.0 - 0.8 * hill)
    (inside, above) =
      (color_at(tab, camera, xy(x, top + 3.0)), color_at(tab, camera, xy(x, top - 3.0)))
    expect max(inside.r, inside.g) > 200 and max(above.r, above.g) < 200
    if hill < 15.0 {
      valleys += 1
      expect inside.g > inside.r + 100
    } else if hill > 75.0 {
      hills += 1
      expect inside.r > inside.g + 100
    }
  }

  expect valleys > 0 and hills > 0
}

test "at every size and all through every order, the roll is below the overview and the ring's bottom is in view"
    with test_tabs {
  set_time_limit(240s)
  tab = player.open_game(has_touch: each(false, true))
  pictures = player.window_sizes.map(((width, height)) => {
    tab.resize(width, height)
    player.picture_size(tab)
  })

  for order in plays.either_way {
    for beats in [plays.left_alone, plays.held_throughout, plays.five_star_for(order)] {
      expect_stays_in_view(order, beats, pictures)
    }
  }
}

fn expect_stays_in_view(order: Order, beats: Str, pictures: [Point]) {
  var job = Job(order.sections())
  while not job.is_finished() {
    job.tick(plays.is_held(beats, job.position))
    pose = Pose(job)
    for size in pictures {
      camera = camera_for(order, pose, size)
      middle = camera.origin.y + pose.depth * camera.scale

      // The overview is 46 pixels high, and 12 from the top.
      expect middle - pose.reach * camera.scale > 58.0
      expect middle + max(pose.reach, F64(order.box_width) * 5.0) * camera.scale < size.y - 2.0
    }
  }
}

test "at 1280 by 800, the ordered ring is drawn all the way round its bottom" with test_tabs {
  set_time_limit(120s)
  (tab, job) = paused_after(196)
  tab.resize(1280, 800, pixel_ratio: 2.0)
  wait(50ms)
  var before = Job(job.sections)
  for _ in 0..195 { before.tick(true) }
  pose = Pose(before).toward(Pose(job), 0.8)
  camera = camera_of(tab, frank, pose)

  // The stand hides the very bottom, and the ring is dashed.
  for first in [167, 186] {
    expect List
      .filled_by(8, i => color_at(tab, camera, pose.spindle().around(280.0, F64(first + i))))
      .has(gold)
  }
}

// Whether the picture is gold at a few places between the spindle and the roll's highest point.
fn is_line_drawn(tab: BrowserTab, job: Job) -> Bool {
  wait(200ms)
  pose = Pose(job)
  camera = camera_of(tab, marmalade, pose)
  degrees = List.filled_by(360, i => i).max_by(i => job.roll.outline(359 - i)) else panic("no roll")
  [0.1, 0.4, 0.7, 1.0].all(share => {
    color_at(tab, camera, pose.spindle().around(pose.reach * share, F64(degrees))) == gold
  })
}

test "a replay's last moment has a line to the highest point, however it's reached" with test_tabs {
  set_time_limit(240s)
  tab = player.open_game()
  player.review_held(tab, marmalade)
  tab.click("Replay")
  tab.resize(1280, 800)
  whole = plays.held(marmalade)
  tab.press("end")
  expect is_line_drawn(tab, whole.job)
  tab.press("left")
  expect not is_line_drawn(tab, whole.at(413).job)
  tab.press("p")
  expect is_line_drawn(tab, whole.job)
}

// Whether Monty's first padding is on the belt, and each lump in the overview, where the order has
// it, and the pin is where that padding will land.
fn lies_as(tab: BrowserTab, order: Order) -> List<Bool> {
  wait(100ms)
  job = Job(order.sections())
  (pose, middle) = (Pose(job), order.lumps[0].middle)
  camera = camera_of(tab, order, pose)
  on_belt = color_at(tab, camera, xy(pose.x_of(middle), -125.0 * 0.92)) == ticking

  // The overview's mattress runs from 872 to 1256 pixels, on a line 48 down. Its foam is 12 high.
  in_overview = order.lumps.all(lump => {
    x = 1256.0 - 384.0 * F64(lump.middle) / 420.0
    tab.color_at(css("canvas"), x, 48.0 - 17.0).b > 150
  })

  landing = Forecast(job, order.lumps).landing else panic("no lump is coming")
  pin = pose.spindle().around(55.0 + 44.0, pose.turned - F64(landing.strip))
  [on_belt, in_overview, color_at(tab, camera, pin) == padding]
}

test "the belt, the overview and the pin follow a turn at once" with test_tabs {
  set_time_limit(120s)
  (usual, turned) = (monty, monty.turned())
  tab = player.open_game()
  tab.click("Monty")
  tab.resize(1280, 560, pixel_ratio: 2.0)
  for (shown, other) in [(turned, usual), (usual, turned)] {
    tab.press("t")
    expect lies_as(tab, shown) == [true, true, true]
    expect lies_as(tab, other) == [false, false, false]
  }
}

test "a pause leaves the picture at its full brightness, with nothing over the bars"
    with test_tabs {
  set_time_limit(240s)
  tab = player.open_game()
  tab.click(marmalade.name)
  tab.set_frame_rate(10)
  wait(200ms)
  tab.key_down("space")
  wait(8.8s)
  tab.resize(1280, 800)
  tab.set_frame_rate(25)
  wait(40ms)
  var job = Job(marmalade.sections())
  for _ in 0..150 { job.tick(true) }
  camera = camera_of(tab, marmalade, Pose(job))

  // This is inside the mattress, above the red line and ahead of the next springs.
  foam = xy(-570.0, -45.0)
  before = color_at(tab, camera, foam)
  tab.press("p")
  wait(100ms)
  expect before == TestColor { r: 251, g: 243, b: 223, a: 255 }
  expect tab.is_visible("Paused") and color_at(tab, camera, foam) == before
  expect player.heat(tab) == job.roller.heat

  // A color is read from the canvas alone, so nothing else may lie over the bars or above them.
  bars_end = tab.bounding_box(css("canvas")).y + camera.origin.y + 150.0 * camera.scale
  expect tab.bounding_boxes(css(".stage :not(.picture, canvas)")).all(part => part.y > bars_end)
}

// Goes to a moment of the replay, and returns the next lump's words, and its tag's and pin's
// colors.
fn guides_at(
  tab: BrowserTab,
  order: Order,
  whole: Play,
  moment: Int,
) -> (Text, TestColor, TestColor) {
  tab.type("Moment", "{moment}")
  wait(100ms)
  job = whole.at(moment).job
  pose = Pose(job)
  camera = camera_of(tab, order, pose)
  landing = Forecast(job, order.lumps).landing else panic("no lump is coming")

  // These are just above the tag's words, and on the pin's point.
  size = camera.text_size()
  tag = xy(max(pose.x_of(landing.lump.middle), camera.left() + size * 10.0), -205.0 - size * 0.7)
  side = F64(job.roll.outline((landing.strip - job.roll.strips.size) % 360)) / 1000.0
  pin = pose.spindle().around(side + 22.0, pose.turned - F64(landing.strip))
  (tab.name_of(css("canvas")), color_at(tab, camera, tag), color_at(tab, camera, pin))
}

test "the tag and the pin are green, yellow or red, as their words say" with test_tabs {
  set_time_limit(120s)
  (order, whole, moment, words, color) = each(
    (frank, plays.held_until(frank, 1), 200, "pillow will land clear", green),
    (frank, plays.held_until(frank, 170), 170, "pillow will land over pillow", yellow),
    (frank, plays.held_until(frank, 170), 227, "pillow will land over pillow", yellow),
    (gloria, plays.held(gloria), 189, "springs will land over pillow", yellow),
    (marmalade, plays.held(marmalade), 244, "springs will land on springs!", warning),
  )
  tab = player.open_game()
  player.save_best(tab, order, whole)
  tab.click("Replay my best")
  tab.resize(1280, 800)
  expect guides_at(tab, order, whole, moment) == ("The factory. Next: {words}", color, color)
}
