// Saved bests and their presses, on the page: when they show, and what damage to them costs.
import json
import test_tabs { BrowserTab, becomes_true, css, wait }
import ./customers { frank, gloria, marmalade }
import ./orders
import ./player { open_game, text }
import ./plays

with test_tabs

fn row_stars(tab: BrowserTab) -> List<Int> {
  orders.book.map(order => tab.count(css("[aria-label='{order.name}'] .earned")))
}

// No game could have ended in any of these.
const damaged_scores: List<Text> = [
  `{"stars":5,"box_width":-4,"dent_count":0}`,
  `{"stars":5,"box_width":0,"dent_count":0}`,
  `{"stars":5,"box_width":51,"dent_count":0}`,
  `{"stars":5,"box_width":50,"dent_count":-1}`,
  `{"stars":0,"box_width":50,"dent_count":0}`,
  `{"stars":6,"box_width":50,"dent_count":0}`,
  `{"stars":"5","box_width":50,"dent_count":0}`,
  `{"stars":5}`,
  `[]`,
  `null`,
]

test "whichever score is damaged, and however, the page shows just the others" {
  set_time_limit(120s)
  tab = open_game()
  for round, damaged in damaged_scores {
    victim = round % orders.book.size
    entries = List.filled_by(orders.book.size, i => {
      sound = `{"stars":` + "{i % 5 + 1}" + `,"box_width":90,"dent_count":0}`
      "\"{orders.book[i].customer.name}\":" + if i == victim { damaged } else { sound }
    })

    tab.store(:local, "bests", `{"scores":{` + entries.join(",") + "}}")
    tab.reload()
    expect row_stars(tab)
      == List.filled_by(orders.book.size, i => if i == victim { 0 } else { i % 5 + 1 })
  }
}

test "one damaged score doesn't cost the player another" {
  set_time_limit(120s)
  cat = `"cat":{"stars":5,"box_width":56,"dent_count":0}`
  tab = open_game()
  tab.store(:local, "bests", `{"scores":{` + cat + `,"python":{"stars":9}}}`)
  tab.reload()
  _ = player.choose_and_hold(tab, frank)
  expect tab.stored(:local, "bests")
    == `{"scores":{` + cat + `,"dachshund":{"stars":1,"box_width":58,"dent_count":97}}}`
}

test "a first score is saved at once, but its star waits for the review" {
  set_time_limit(240s)
  tab = open_game()
  tab.store(:local, "bests", `{"scores":{"cat":{"stars":3,"box_width":74,"dent_count":0}}}`)
  _ = player.choose_and_hold(tab, gloria)
  expect row_stars(tab) == [0, 3, 0, 0, 0, 0]

  // A second tab loads what a reload would.
  other = open_game()
  expect row_stars(other) == [0, 3, 0, 1, 0, 0]
  other.close()

  wait(5s)
  expect tab.name_of(css("canvas")) == "Gloria opens the box"
  expect row_stars(tab) == [0, 3, 0, 0, 0, 0]
  tab.click("Skip")
  expect row_stars(tab) == [0, 3, 0, 1, 0, 0]
}

test "starting over during the boxing keeps the score and its replay, and no review comes" {
  set_time_limit(240s)
  tab = open_game()
  _ = player.choose_and_hold(tab, frank)
  wait(1s)
  expect tab.name_of(css("canvas")) == "The roll goes into a 58 cm hatbox"
  tab.press("r")
  expect row_stars(tab) == [1, 0, 0, 0, 0, 0]

  // That's longer than the boxing and the opening take.
  expect not becomes_true(12s, () => tab.count(css(".review")) > 0)
  expect row_stars(tab) == [1, 0, 0, 0, 0, 0]
  expect text(tab, ".best") == "Your best: 1 star, for a 58 cm box with 97 cm dented."
  expect tab.is_visible("Replay my best")
}

const held_score = `"cat":{"stars":1,"box_width":68,"dent_count":145}`

test "an old score counts without a replay, until a real play ties it" {
  set_time_limit(400s)
  tab = open_game()
  tab.store(:local, "bests", `{"scores":{` + held_score + "}}")
  tab.click("Marmalade")
  expect text(tab, ".best") == "Your best: 1 star, for a 68 cm box with 145 cm dented."
  expect not tab.is_visible("Replay my best")

  player.review_held(tab, marmalade)
  expect tab.count(css(".new-best")) == 0
  tab.click("Try again")
  expect tab.is_visible("Replay my best")
  expect player.all_saved(tab) == [
    ("bests", `{"scores":{` + held_score + "}}"),
    ("recordings", `{"presses":{"cat":"` + "#".repeat(414) + `"}}`),
  ]
}

test "a tie leaves the replay that another tab saved, though this one never heard of it" {
  set_time_limit(400s)
  tab = open_game()
  theirs = `{"presses":{"cat":"` + "#".repeat(400) + ".".repeat(14) + `"}}`
  tab.store(:local, "bests", `{"scores":{` + held_score + "}}", is_heard: false)
  tab.store(:local, "recordings", theirs, is_heard: false)
  player.review_held(tab, marmalade)
  expect tab.stored(:local, "recordings") == theirs and tab.count(css(".new-best")) == 0
  tab.click("Try again")
  expect tab.is_visible("Replay my best")
}

test "a score whose presses are wrong or damaged has no replay, and Frank keeps his" {
  set_time_limit(240s)
  tab = open_game()
  his_score = `"dachshund":{"stars":1,"box_width":58,"dent_count":97}`
  tab.store(
    :local,
    "bests",
    `{"scores":{"cat":{"stars":3,"box_width":74,"dent_count":0},` + his_score + "}}",
  )

  for (presses, is_offered) in [
    (json.quote("#".repeat(19) + ".".repeat(395)), true),
    (json.quote("#".repeat(414)), false),
    (json.quote("#".repeat(19)), false),
    (json.quote("what?"), false),
    (Text("[1,2]"), false),
    (Text("null"), false),
  ] {
    his_presses = json.quote("#".repeat(354))
    tab.store(
      :local,
      "recordings",
      `{"presses":{"cat":` + presses + `,"dachshund":` + his_presses + "}}",
    )
    saved = player.all_saved(tab)
    tab.reload()
    expect row_stars(tab) == [1, 3, 0, 0, 0, 0]
    tab.click("Replay my best")
    tab.press("end")
    expect text(tab, "#step, #box, #dents") == "Step 354 of 354|58 cm|97 cm"
    tab.click("Marmalade")
    expect text(tab, ".best") == "Your best: 3 stars, for a 74 cm box with 0 cm dented."
    expect tab.is_visible("Replay my best") == is_offered and player.all_saved(tab) == saved
  }

  tab.store(:local, "recordings", "not even JSON")
  expect row_stars(tab) == [1, 3, 0, 0, 0, 0] and not tab.is_visible("Replay my best")
}

test "a best that was fed turned around is replayed that way" {
  set_time_limit(120s)
  tab = open_game()
  turned = marmalade.turned()
  player.save_best(tab, turned, plays.held(turned))
  ticket = tab.screen()
  tab.click("Replay my best")
  tab.press("end")
  expect text(tab, "#step, #box, #dents") == "Step 414 of 414|74 cm|111 cm"
  expect player.findings(tab)
    == "First dent at step 20|Too wide at step 320|springs at 112 cm|springs at 292 cm"
  tab.click("Back")
  expect tab.screen() == ticket
}
