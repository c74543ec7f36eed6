import ./customers { frank }
import ./plays

test "one long press leaves one dent, where the press ended" {
  job = plays.by_beats(frank, ".".repeat(10) + "#".repeat(8)).job
  opened = Delivery(job)

  // From section 40, the squeeze after n ticks is 72.2 mm × (1 - 0.928^n). That's 65.6 mm after 32
  // ticks, just short of the 66 mm that reaches the limit.
  expect opened.dent_count == 0 and opened.percent_recovered() == 100

  dented = Delivery(plays.by_beats(frank, ".".repeat(10) + "#".repeat(10)).job)
  low = List.filled_by(320, i => i).filter(i => dented.heights[i] != opened.heights[i])
  expect low == [72, 73, 74, 75, 76, 77, 78, 79]
  expect dented.dent_count == 8 and dented.percent_recovered() == 97
}

test "the share that sprang back is out of each mattress's own length, and is rounded down" {
  held = orders.book.map(order => Delivery(plays.held(order).job))
  expect held.map(sent => (sent.dent_count, sent.heights.size))
    == [(97, 320), (145, 380), (157, 420), (108, 480), (155, 560), (145, 640)]
  expect held.map(sent => sent.percent_recovered()) == [69, 61, 62, 77, 72, 77]
}

test "one dent in the longest mattress isn't 100%, and nothing but dents is 0%" {
  heights = List.filled(640, 1)
  expect [0, 1, 639, 640].map(
    dent_count => Delivery { box_width: 84, heights, dent_count }.percent_recovered()
  ) == [100, 99, 0, 0]
}

test "a star goes for each 6 cm over, and up to three go for dents" {
  expect [54, 56, 58, 62, 64, 68, 70, 120].map(w => review(w, 56, 0).stars)
    == [5, 5, 4, 4, 3, 3, 2, 2]
  expect [1, 20, 21, 60, 61].map(dents => review(56, 56, dents).stars) == [4, 4, 3, 3, 2]
  expect review(58, 56, 1).stars == 3
  expect review(90, 56, 90).stars == 1
}
