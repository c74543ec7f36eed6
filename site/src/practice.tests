// Taking over from a replay, and the practice that follows.
import test_tabs { BrowserTab, becomes_true, css, wait }
import ./customers { frank, marmalade }
import ./player { ShownReview, heat, open_game, text }

with test_tabs

fn take_over_at(tab: BrowserTab, moment: Int) {
  tab.click("Replay")
  tab.type("Moment", "{moment}")
  tab.click("Take over")
}

// The box so far, the dents and the heat, after it has had time to move if it was going to.
fn paused_at(tab: BrowserTab) -> Text {
  wait(500ms)
  expect tab.is_visible("Paused") and tab.is_visible("Practice")
  expect tab.count(css(".big-button .down")) == 0
  "{text(tab, "#box, #dents")}|{heat(tab)}"
}

// Waits for the roll to be finished, sees that it's still marked as it's boxed, and skips on.
fn finish_practice(tab: BrowserTab) -> ShownReview {
  expect becomes_true(30s, () => tab.is_visible("Skip"))
  expect tab.is_visible("Practice")
  player.skip_to_review(tab)
}

test "practice carries on from the moment that was taken over, and Try again returns there" {
  set_time_limit(400s)
  tab = open_game()
  player.review_held(tab, marmalade)
  expect tab.count(css(".practice")) == 0

  // Space is down as the player takes over, and that isn't a press.
  tab.click("Replay")
  tab.type("Moment", "150")
  tab.key_down("space")
  tab.click("Take over")
  tab.key_repeat("space")
  taken = paused_at(tab)
  tab.key_up("space")
  expect taken.starts_with("40 cm|66 cm|") and 740 <= heat(tab) <= 760

  tab.press("p")
  expect finish_practice(tab).summary() == "Practice: 1 star, 74 cm drum case, 67 cm stayed dented"
  tab.click("Replay")
  expect player.findings(tab).ends_with("|springs at 88 cm|springs at 268 cm")
  tab.click("Back")
  tab.click("Try again")
  expect paused_at(tab) == taken

  tab.key_down("space")
  expect finish_practice(tab).summary() == "Practice: 1 star, 68 cm drum case, 145 cm stayed dented"
}

test "a better score in practice isn't saved, and starting over returns to the latest takeover" {
  set_time_limit(400s)
  tab = open_game()
  tab.store(:local, "bests", `{"scores":{"cat":{"stars":1,"box_width":90,"dent_count":200}}}`)
  player.review_held(tab, marmalade)
  expect tab.is_visible("New best")
  saved = player.all_saved(tab)
  take_over_at(tab, 19)
  tab.press("p")
  expect finish_practice(tab).summary() == "Practice: 3 stars, 74 cm drum case, Not one dent"
  expect tab.count(css("[aria-label=Marmalade] .earned")) == 1

  // The practice's replay has the 19 presses that were kept, and none after them.
  tab.click("Replay")
  tab.type("Moment", "200")
  expect player.moment(tab) == player.expected_moment(marmalade, List.filled_by(200, i => i < 19))
  tab.click("Take over")
  taken = paused_at(tab)
  expect taken != "12 cm|0 cm|0"
  player.hold_for(tab, 40)
  tab.press("r")
  expect paused_at(tab) == taken
  player.hold_for(tab, 40)
  tab.click("Start over")
  expect paused_at(tab) == taken

  tab.click("Marmalade")
  expect tab.is_visible("Hold to start") and tab.count(css(".practice")) == 0
  expect player.all_saved(tab) == saved

  tab.reload()
  tab.click("Marmalade")
  ticket = tab.screen()
  tab.click("Replay my best")
  expect text(tab, "#step") == "Step 0 of 414"
  tab.press("end")
  expect text(tab, "#box, #dents") == "68 cm|145 cm"
  tab.click("Back")
  expect tab.screen() == ticket and player.all_saved(tab) == saved
}

test "a play that's taken over from its very start is still practice" {
  set_time_limit(400s)
  tab = open_game()
  player.review_held(tab, frank)
  tab.store(:local, "bests", none)
  saved = player.all_saved(tab)
  take_over_at(tab, 0)
  expect paused_at(tab) == "12 cm|0 cm|0" and tab.count(css(".ticket")) == 0
  tab.key_down("space")
  expect finish_practice(tab).summary() == "Practice: 1 star, 58 cm hatbox, 97 cm stayed dented"
  expect player.all_saved(tab) == saved and tab.count(css(".order-book .earned")) == 0

  tab.click("Next: Marmalade")
  expect tab.is_visible("Hold to start") and tab.count(css(".practice")) == 0
}
