// Turning a mattress around, on the page.
import test_tabs { BrowserTab, css, wait }
import ./customers { gloria, marmalade, monty }
import ./orders { Order }
import ./player { heat, open_game, text }
import ./plays

with test_tabs

fn is_marked(tab: BrowserTab) -> Bool { tab.is_visible("Turned around") }

// Holds the button until the roll is finished, and sums up its review.
fn held(tab: BrowserTab, order: Order) -> Text {
  _ = player.hold_to_end(tab, order)
  player.skip_to_review(tab).summary()
}

test "turning marks the play from its ticket through its review, and doesn't start the belt" {
  set_time_limit(240s)
  tab = open_game()
  tab.click("Marmalade")
  expect not is_marked(tab)
  tab.click("Turn it around")
  wait(1s)
  expect text(tab, "#squeeze") == "Hold to start" and is_marked(tab)
  expect text(tab, ".figures dd") == "12 cm|62 cm|0 cm" and heat(tab) == 0

  // The button keeps the focus. Enter presses it, and Space is still the roller's.
  tab.press("enter")
  expect not is_marked(tab) and tab.is_visible("Hold to start")
  tab.press("enter")
  _ = player.hold_to_end(tab, marmalade)
  expect is_marked(tab)
  wait(5s)
  tab.press("t")
  expect tab.name_of(css("canvas")) == "Marmalade opens the box" and is_marked(tab)
  expect player.skip_to_review(tab).summary()
    == "Turned around: 1 star, 74 cm drum case, 111 cm stayed dented"
}

test "T turns it back, and does nothing once the play has begun" {
  set_time_limit(240s)
  tab = open_game()
  tab.click("Marmalade")
  tab.key_down("t")
  tab.key_repeat("t")
  tab.key_up("t")
  expect is_marked(tab)
  tab.press("shift+t")
  expect not is_marked(tab)

  tab.set_frame_rate(10)
  tab.key_down("space")
  tab.press("t")
  wait(8s)
  tab.press("p")
  tab.key_up("space")
  tab.press("t")
  expect tab.is_visible("Paused") and not is_marked(tab) and not tab.is_visible("Turn it around")
  tab.key_down("space")
  expect player.skip_to_review(tab).summary() == "1 star, 68 cm drum case, 145 cm stayed dented"
  tab.key_up("space")

  for button in ["Replay", "Back"] {
    before = tab.screen()
    tab.press("t")
    expect tab.screen() == before
    tab.click(button)
  }
}

test "it stays turned for another try, and choosing a customer or reloading gives the usual way" {
  set_time_limit(400s)
  turned = monty.turned()
  tab = open_game()
  player.choose(tab, turned)
  expect held(tab, turned) == "Turned around: 1 star, 72 cm drum case, 160 cm stayed dented"
  tab.click("Try again")
  expect is_marked(tab)
  player.hold_for(tab, 20)
  tab.press("r")
  expect is_marked(tab) and tab.is_visible("Hold to start")
  player.hold_for(tab, 20)
  tab.click("Start over")
  expect held(tab, turned) == "Turned around: 1 star, 72 cm drum case, 160 cm stayed dented"

  tab.click("Next: Gloria")
  expect not is_marked(tab)
  player.choose(tab, turned)
  tab.click("Monty")
  expect not is_marked(tab)
  tab.press("t")
  tab.reload()
  expect not is_marked(tab)
  tab.click("Monty")
  expect not is_marked(tab)
}

test "a customer has one best, whichever way it was fed" {
  set_time_limit(400s)
  tab = open_game()
  tab.click("Gloria")
  expect held(tab, gloria) == "1 star, 78 cm drum case, 108 cm stayed dented"
  player.choose(tab, gloria.turned())
  expect held(tab, gloria)
    == "New best|Turned around: 1 star, 74 cm drum case, 166 cm stayed dented"
  saved = player.all_saved(tab)
  expect saved == [
    ("bests", `{"scores":{"giraffe":{"stars":1,"box_width":74,"dent_count":166}}}`),
    ("recordings", `{"presses":{"giraffe":"T` + "#".repeat(514) + `"}}`),
  ]

  for order in [gloria.turned(), gloria] {
    player.choose(tab, order)
    expect text(tab, ".best") == "Your best: 1 star, for a 74 cm box with 166 cm dented."
    expect tab.is_visible("Replay my best")
  }

  expect held(tab, gloria) == "1 star, 78 cm drum case, 108 cm stayed dented"
    and player.all_saved(tab) == saved
}

test "a best's replay and its practice lie as it was played, and the ticket stays as it was left" {
  set_time_limit(240s)
  (usual, turned) = (marmalade, marmalade.turned())
  (best, on_ticket, ending, practiced) = each(
    (
      turned,
      usual,
      "74 cm|111 cm",
      "Practice|Turned around: 1 star, 74 cm drum case, 111 cm stayed dented",
    ),
    (usual, turned, "68 cm|145 cm", "Practice: 1 star, 68 cm drum case, 145 cm stayed dented"),
  )

  tab = open_game()
  player.save_best(tab, best, plays.held(best))
  player.choose(tab, on_ticket)
  (ticket, saved) = (tab.screen(), player.all_saved(tab))
  for way_out in ["Back", "Start over"] {
    tab.click("Replay my best")
    tab.press("t")
    tab.press("end")
    expect text(tab, "#box, #dents") == ending and is_marked(tab) == best.is_turned
    tab.click(way_out)
    expect tab.screen() == ticket
  }

  // Practice has begun even at moment 0, so it can't be turned.
  tab.click("Replay my best")
  tab.click("Take over")
  tab.press("t")
  player.hold_for(tab, 20)
  tab.press("r")
  expect is_marked(tab) == best.is_turned and held(tab, best) == practiced
  tab.click("Replay")
  tab.press("end")
  expect text(tab, "#box, #dents") == ending and is_marked(tab) == best.is_turned
  tab.click("Back")
  tab.click("Try again")
  expect tab.is_visible("Practice") and is_marked(tab) == best.is_turned
  expect player.all_saved(tab) == saved
}
