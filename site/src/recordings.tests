import ./plays

const marmalade = orders.book[1]
const held_score = Score { stars: 1, box_width: 68, dent_count: 145 }
const gentle_score = Score { stars: 3, box_width: 74, dent_count: 0 }

// The button makes no difference once the tail has passed the roller, so these all tie.
fn held_until(moment: Int) -> Play { plays.recorded(marmalade, now => now < moment) }

fn with_cat(presses: Str) -> Recordings {
  Recordings { presses: Map.of([presses], it => (Text("cat"), Text(it))) }
}

test "presses are only offered for the very score that they make" {
  saved = with_cat("#".repeat(414))
  expect saved.play_for(marmalade, held_score) == held_until(414)
  for other in [
    gentle_score,
    Score { ..held_score, stars: 2 },
    Score { ..held_score, box_width: 66 },
    Score { ..held_score, dent_count: 144 },
  ] {
    expect saved.play_for(marmalade, other) is none
  }

  expect saved.play_for(orders.book[0], held_score) is none
}

test "damaged presses aren't offered, even where the damage couldn't change the score" {
  damaged = each("", "#".repeat(413), "#".repeat(415), "#".repeat(413) + "?", "#".repeat(412) + "é")
  expect with_cat(damaged).play_for(marmalade, held_score) is none
}

test "a first score and a better one keep their presses, and a tie only fills a gap" {
  (held, tie, gentle) = (held_until(414), held_until(400), held_until(19))
  (before, earlier, finished, kept): (Text, Score?, Play, Text) = each(
    ("", none, held, written(held)),
    (written(tie), none, held, written(held)),
    (written(held), held_score, gentle, written(gentle)),
    (written(gentle), gentle_score, held, written(gentle)),
    ("", gentle_score, held, ""),
    (written(held), held_score, tie, written(held)),
    ("", held_score, tie, written(tie)),
    (written(gentle), held_score, tie, written(tie)),
  )

  var saved = with_cat(before)
  saved.record(marmalade, finished, earlier)
  expect saved == with_cat(kept)
}

test "any play reads back from what's saved, press for press" (number: u8, presses: List<Bool>) {
  order = orders.book[number % 6]
  finished = plays.recorded(order, moment => presses.get(moment % 37) else (moment % 5 < 3))
  var saved = Recordings {}
  saved.record(order, finished, none)
  loaded = from_saved(json.encode(saved)) else panic("it can't be read")
  expect loaded.play_for(order, Score(order, finished.job)) == finished
}

test "an entry that isn't text is left out, and the others are kept" {
  damaged = each("7", "null", "[true]", `{"a":1}`)
  expect from_saved(`{"presses":{"python":` + damaged + `,"cat":"#."}}`) == with_cat("#.")
}

expect from_saved(each("", "[]", `{"presses":7}`, `{"presses":{"cat":`)) is none
