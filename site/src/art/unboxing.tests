import test_tabs { BrowserTab, TestColor, css, wait }
import ../customers { ember, frank, monty }
import ../player
import ../plays

test "on the bed, a section swells from packed to its full height, unless it was dented" {
  job = plays.by_beats(frank, ".".repeat(10) + "#".repeat(10)).job
  delivery = Delivery(job)
  heights = [landed, duration].map(seconds => {
    scene = Scene { order: frank, job, delivery, mood: :asleep, seconds }
    [70, 79].map(section => height_now(scene, section) / exaggeration)
  })

  expect heights[0].all(height => height < 20.0)
  expect heights[1][0].is_near(80.0, 0.01)

  // Section 79 had 40 ticks of squeezing, which is 2.6 mm too far, so it loses 12 + 3 × 2.6 mm.
  expect heights[1][1].is_near(60.2, 0.3)
}

test "the bed shows all of Monty's mattress at the height that it kept, and marks just its dents"
    with test_tabs {
  set_time_limit(240s)
  tab = player.open_game()
  job = player.choose_and_hold(tab, monty)
  heights = Delivery(job).heights
  tab.click("Skip")
  tab.resize(1280, 800, pixel_ratio: 2.0)
  wait(200ms)

  // The room is 640 units high, and the bed takes 72% of its width, with 78% of the rest to its
  // left.
  canvas = tab.bounding_box(css("canvas"))
  (frame, base) = (canvas.height * (1.0 - 134.0 / 640.0), canvas.height * (1.0 - 150.0 / 640.0))
  pixels_per_mm = 0.72 * canvas.width / 4200.0 * 1.7
  dent = TestColor { r: 194, g: 37, b: 92, a: 255 }
  ticking = TestColor { r: 127, g: 178, b: 217, a: 255 }

  is_dented = List.filled_by(420, i => job.pressed[i].squeezed_to < job.sections[i].limit)
  for section in 14..417 by 3 {
    // The marks are a little wider than their sections, so the edges of a dent are left out.
    if is_dented[section - 2] != is_dented[section + 2] { continue }
    x = canvas.width * (0.28 * 0.78 + 0.72 * (1.0 - (F64(section) + 0.5) / 420.0))
    expect (tab.color_at(css("canvas"), x, frame) == dent) == is_dented[section]

    // The surface is within two pixels of its height. Over a dented lump it's only a sliver.
    top = base - F64(heights[section]) / 1000.0 * pixels_per_mm
    surface = if is_dented[section] { dent } else { ticking }
    expect [1.0, 1.5, 2.0].any(below => tab.color_at(css("canvas"), x, top + below) == surface)
    expect tab.color_at(css("canvas"), x, top - 2.0) != surface
  }
}

// Holds an order through to its review. That's a new best, which makes the card as tall as it gets.
fn open_review(order: Order, has_touch: Bool = false) -> (BrowserTab, Job) {
  tab = player.open_game(has_touch: has_touch)
  worst = `{"stars":1,"box_width":200,"dent_count":300}`
  tab.store(:local, "bests", `{"scores":{"` + order.customer.name + `":` + worst + "}}")
  job = player.choose_and_hold(tab, order)
  tab.click("Skip")
  wait(500ms)
  expect tab.is_visible("New best")
  (tab, job)
}

// Whether the review's card reaches down over the top of the mattress, in a window of this size.
fn is_bed_covered(tab: BrowserTab, order: Order, job: Job, size: (Int, Int)) -> Bool {
  tab.resize(size.0, size.1)
  (canvas, card) = (tab.bounding_box(css("canvas")), tab.bounding_box(css(".review")))

  // The room is at least 760 units by 640, and the bed is 150 high and at most 1000 long.
  zoom = min(canvas.width / 760.0, canvas.height / 640.0)
  pixels_per_mm = min(0.72 * canvas.width, 1000.0 * zoom) / F64(order.length * 10) * 1.7
  tallest = job.sections.map(section => section.height).max() else panic("there's no mattress")
  top = canvas.y + canvas.height - 150.0 * zoom - F64(tallest) / 1000.0 * pixels_per_mm
  card.y + card.height > top
}

test "on the smallest touch screen, the review of a turned practice leaves the mattress in view"
    with test_tabs {
  set_time_limit(240s)
  order = ember.turned()
  tab = player.open_game(has_touch: true)
  tab.resize(320, 480)
  player.save_best(tab, order, plays.held(order))
  tab.click("Replay my best")
  tab.click("Take over")
  job = player.hold_to_end(tab, order)
  tab.click("Skip")
  wait(500ms)
  expect tab.has_text(css(".review b"), "96 cm") and tab.is_visible("132 cm stayed dented")
  expect not is_bed_covered(tab, order, job, (320, 480))
}

// Frank's mattress is drawn the tallest, and Princess Ember's card has the longest heading.
test "at every size, the review leaves the mattress in view" with test_tabs {
  set_time_limit(240s)
  order = each(frank, ember, frank.turned(), ember.turned())
  (tab, job) = open_review(order, has_touch: each(false, true))
  expect player.window_sizes.filter(size => is_bed_covered(tab, order, job, size)) == []
}

test "at every size, a practice review that explains its one star leaves the mattress in view"
    with test_tabs {
  set_time_limit(240s)
  order = each(frank, ember, frank.turned(), ember.turned())

  // This loses five or six stars, either way.
  whole = plays.held_until(order, 150)
  tab = player.open_game(has_touch: each(false, true))
  player.save_best(tab, order, whole)
  tab.click("Replay my best")
  tab.press("end")
  tab.press("left")
  tab.click("Take over")
  tab.press("p")
  wait(500ms)
  tab.click("Skip")
  wait(500ms)
  expect tab.count(css(".review :is(.practice, .least)")) == 2
  expect player.window_sizes.filter(size => is_bed_covered(tab, order, whole.job, size)) == []
}
