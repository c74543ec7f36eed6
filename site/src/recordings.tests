import ./customers { frank, marmalade }
import ./plays

const held_score = Score { stars: 1, box_width: 68, dent_count: 145 }
const gentle_score = Score { stars: 3, box_width: 74, dent_count: 0 }

fn with_cat(presses: Str) -> Recordings {
  Recordings { presses: Map.of([presses], it => (Text("cat"), Text(it))) }
}

test "presses are only offered for the very score that they make" {
  saved = with_cat("#".repeat(414))
  expect saved.play_for(marmalade, held_score)
    == Recorded { order: marmalade, whole: plays.held(marmalade) }
  for other in [
    gentle_score,
    Score { ..held_score, stars: 2 },
    Score { ..held_score, box_width: 66 },
    Score { ..held_score, dent_count: 144 },
  ] {
    expect saved.play_for(marmalade, other) is none
  }

  expect saved.play_for(frank, held_score) is none
}

test "damaged presses aren't offered, even where the damage couldn't change the score" {
  damaged = each("", "#".repeat(413), "#".repeat(415), "#".repeat(413) + "?", "#".repeat(412) + "é")
  expect with_cat(damaged).play_for(marmalade, held_score) is none
}

test "a first score and a better one keep their presses, and a tie only fills a gap" {
  // The button makes no difference once the tail has passed the roller, so these two tie.
  (held, tie) = (plays.held(marmalade), plays.held_until(marmalade, 400))
  gentle = plays.held_until(marmalade, 19)
  (before, earlier, finished, kept): (Text, Score?, Play, Text) = each(
    ("", none, held, written(marmalade, held)),
    (written(marmalade, tie), none, held, written(marmalade, held)),
    (written(marmalade, held), held_score, gentle, written(marmalade, gentle)),
    (written(marmalade, gentle), gentle_score, held, written(marmalade, gentle)),
    ("", gentle_score, held, ""),
    (written(marmalade, held), held_score, tie, written(marmalade, held)),
    ("", held_score, tie, written(marmalade, tie)),
    (written(marmalade, gentle), held_score, tie, written(marmalade, tie)),
  )

  var saved = with_cat(before)
  saved.record(marmalade, finished, earlier)
  expect saved == with_cat(kept)
}

test "presses are only offered the way that they were fed" {
  asked = each(marmalade, marmalade.turned())
  (held, turned_score) = ("#".repeat(414), Score { stars: 1, box_width: 74, dent_count: 111 })
  expect with_cat("T" + held).play_for(asked, turned_score)?.order == marmalade.turned()
  expect with_cat(held).play_for(asked, held_score)?.order == marmalade
  expect with_cat("T" + held).play_for(asked, held_score) is none
  for damaged in [held, "T", "TT" + held, "T" + held[1..], held + "T"] {
    expect with_cat(damaged).play_for(asked, turned_score) is none
  }
}

// Left alone, Frank's order gets the same score either way.
test "a tie that was fed the other way only fills a gap" {
  first = each(frank, frank.turned())
  second = first.turned()
  (earlier, tie) =
    (plays.by_beats(first, plays.left_alone), plays.by_beats(second, plays.left_alone))
  best = Score(first, earlier.job)
  expect Score(second, tie.job) == best

  var saved = Recordings {}
  saved.record(first, earlier, best)
  saved.record(second, tie, best)
  expect saved.play_for(second, best) == Recorded { order: first, whole: earlier }
}

test "any play reads back from what's saved, press for press and lying as it was fed" (
  number: u8,
  presses: List<Bool>,
) {
  order = plays.either_way[number % 12]
  finished = plays.by_steps(order, moment => presses.get(moment % 37) else (moment % 5 < 3))
  var saved = Recordings {}
  saved.record(order, finished, none)
  loaded = from_saved(json.encode(saved)) else panic("it can't be read")
  for asked in [order, order.turned()] {
    expect loaded.play_for(asked, Score(order, finished.job)) == Recorded { order, whole: finished }
  }
}

test "an entry that isn't text is left out, and the others are kept" {
  damaged = each("7", "null", "[true]", `{"a":1}`)
  expect from_saved(`{"presses":{"python":` + damaged + `,"cat":"#."}}`) == with_cat("#.")
}

expect from_saved(each("", "[]", `{"presses":7}`, `{"presses":{"cat":`)) is none
