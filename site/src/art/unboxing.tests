import ../orders
import ../plays

test "on the bed, a section swells from packed to its full height, unless it was dented" {
  order = orders.book[0]
  job = plays.played(order, ".".repeat(10) + "#".repeat(10))
  delivery = Delivery(job)
  heights = [landed, duration].map(seconds => {
    scene = Scene { order, job, delivery, mood: :asleep, seconds }
    [70, 79].map(section => height_now(scene, section) / exaggeration)
  })

  expect heights[0].all(height => height < 20.0)
  expect heights[1][0].is_near(80.0, 0.01)

  // Section 79 had 40 ticks of squeezing, which is 2.6 mm too far, so it loses 12 + 3 × 2.6 mm.
  expect heights[1][1].is_near(60.2, 0.3)
}
