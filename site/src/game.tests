// Frank's order is played in review_card.tests. These play each of the others to its end.
import json
import test_tabs { BrowserTab, css }
import ./customers { clive, ember, gloria, marmalade, monty }
import ./job { Job }
import ./player { ShownReview, heat, open_game, text }
import ./plays
import ./bests { Bests, Score }

with test_tabs

// The heat changes at almost every tick, so it also shows that the belt runs at this order's speed.
fn expect_page_shows(tab: BrowserTab, order: Order, expected: Job) {
  width = boxes.smallest_for(expected.roll)
  label = tab.name_of(css("canvas"))
  if expected.is_finished() {
    article = if width / 10 == 8 { "an" } else { "a" }
    expect label == "The roll goes into {article} {width} cm {boxes.nickname(width)}"
    return
  }

  expect heat(tab) == expected.roller.heat
  expect text(tab, ".figures dd") == "{width} cm|{order.box_width} cm|{expected.dent_count()} cm"
  expect tab.count(css("#box.bad")) == if width > order.box_width { 1 } else { 0 }
  expect label == match Forecast(expected, order.lumps).landing {
    some(landing) => "The factory. Next: {landing.verdict()}"
    none => "The factory"
  }
}

// Plays an order, checking the page after every beat, and skips to the review.
fn play_to_review(tab: BrowserTab, wanted: Order, beats: Str) -> ShownReview {
  whole = plays.by_beats(wanted, beats)
  player.wind_order(tab, wanted, whole, expected => expect_page_shows(tab, wanted, expected))
  tab.click("Skip")
  player.read_review(tab)
}

// Each score is a customer, the stars, the box's width and the dent count.
fn as_saved(scores: [(Str, Int, Int, Int)]) -> Text {
  json.encode(Bests {
    scores: Map.of(
      scores,
      ((name, stars, box_width, dent_count)) => (
        Text(name),
        Score { stars, box_width, dent_count },
      ),
    ),
  })
}

test "Marmalade's mattress is judged by her box and her length, and saved under her name" {
  set_time_limit(240s)
  tab = open_game()
  tab.store(:local, "bests", as_saved([("dachshund", 1, 90, 200)]))
  shown = play_to_review(tab, marmalade, plays.held_throughout)
  expect (shown.heading, shown.stars) == ("Marmalade says", 1)
  expect shown.remark == "Nearly the right box. Was it run over on the way?"
  expect shown.box == ["The box: −1 star", "68 cm drum case", "6 cm bigger than ordered"]
  expect shown.mattress == ["The mattress: −3 stars", "61% sprang back", "145 cm stayed dented"]

  // It took four stars, so the one that's left needs no explaining.
  expect not shown.says_least

  // It's better than Frank's score, but it's her first.
  expect shown.marks == "" and tab.is_focused("Try again")
  expect tab.stored(:local, "bests") == as_saved([("dachshund", 1, 90, 200), ("cat", 1, 68, 145)])
}

test "Monty's new best replaces his own score, and leads on to Gloria" {
  set_time_limit(240s)
  tab = open_game()
  tab.store(:local, "bests", as_saved([("dachshund", 5, 50, 0), ("python", 5, 60, 0)]))
  shown = play_to_review(tab, monty, plays.five_star_for(monty))
  expect (shown.heading, shown.stars) == ("Monty says", 5)
  expect shown.remark == "Sssuperb. I couldn't have squeezed it better myself."
  expect shown.box == ["The box", "58 cm hatbox", "4 cm smaller than ordered"]
  expect shown.mattress == ["The mattress", "100% sprang back", "Not one dent"]
  expect shown.marks == "New best"
  expect tab.stored(:local, "bests") == as_saved([("dachshund", 5, 50, 0), ("python", 5, 58, 0)])

  // Its presses are saved with it, step for step.
  presses =
    List.filled_by(454, i => if plays.is_held(plays.five_star_for(monty), i) { "#" } else { "." })
  expect tab.stored(:local, "recordings") == `{"presses":{"python":"` + presses.join("") + `"}}`

  tab.click("Next: Gloria")
  expect text(tab, ".ticket h2") == "Gloria the giraffe" and tab.count(css(".best")) == 0
}

test "Gloria's box is just as ordered, and her score doesn't erase one from another tab" {
  set_time_limit(240s)
  tab = open_game()

  // This tab never hears of the other's score.
  tab.store(:local, "bests", as_saved([("cat", 3, 70, 0)]), is_heard: false)
  shown = play_to_review(tab, gloria, plays.five_star_for(gloria))
  expect (shown.heading, shown.stars) == ("Gloria says", 5)
  expect shown.remark == "Head and shoulders above the rest, and I should know."
  expect shown.box == ["The box", "68 cm drum case", "Just as ordered"]
  expect shown.mattress == ["The mattress", "100% sprang back", "Not one dent"]
  expect tab.stored(:local, "bests") == as_saved([("cat", 3, 70, 0), ("giraffe", 5, 68, 0)])
}

test "one slip costs Clive a star, which is still enough to move on" {
  set_time_limit(240s)
  tab = open_game()
  best = plays.five_star_for(clive)
  shown = play_to_review(tab, clive, best[..24] + "######" + best[30..])
  expect (shown.heading, shown.stars) == ("Clive says", 4)
  expect shown.remark == "What a tiny box! But I keep finding a dent."
  expect shown.box == ["The box", "70 cm drum case", "2 cm smaller than ordered"]
  expect shown.mattress == ["The mattress: −1 star", "99% sprang back", "3 cm stayed dented"]
  expect tab.stored(:local, "bests") == as_saved([("crocodile", 4, 70, 3)])
  expect tab.count(css("[aria-label=Clive] .earned")) == 4
    and tab.is_focused("Next: Princess Ember")
}

test "Princess Ember's order is the last, so even five stars only offers another try" {
  set_time_limit(240s)
  tab = open_game()
  shown = play_to_review(tab, ember, plays.five_star_for(ember))
  expect (shown.heading, shown.stars) == ("Princess Ember says", 5)
  expect shown.remark == "I can feel every pea. You shall have half my kingdom."
  expect shown.box == ["The box", "82 cm rain barrel", "2 cm smaller than ordered"]
  expect shown.mattress == ["The mattress", "100% sprang back", "Not one dent"]
  expect tab.stored(:local, "bests") == as_saved([("dragon", 5, 82, 0)])
  expect text(tab, ".afterward button") == "Replay|Try again" and tab.is_focused("Try again")

  tab.click("Try again")
  expect text(tab, ".best") == "Your best: 5 stars, for an 82 cm box with 0 cm dented."
}

test "turned around, Monty's belt, figures and forecast follow the rules to five stars" {
  set_time_limit(240s)
  tab = open_game()
  turned = monty.turned()
  player.wind_order(tab, turned, plays.by_beats(turned, plays.five_star_for(turned)), expected => {
    expect_page_shows(tab, turned, expected)
    expect text(tab, ".turned") == "Turned around"
  })

  tab.click("Skip")
  expect tab.stored(:local, "bests") == as_saved([("python", 5, 52, 0)])
}
