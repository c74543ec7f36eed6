import test_tabs { wait }
import ./customers { frank, gloria, marmalade }
import ./player { findings, open_game, text }

with test_tabs

test "choosing a finding of Marmalade's held play goes to 60 steps before it, and stops there" {
  set_time_limit(240s)
  tab = open_game()
  player.review_held(tab, marmalade)
  tab.click("Replay")
  listed = [
    "First dent at step 20",
    "Too wide at step 304",
    "springs at 178 cm",
    "springs at 268 cm",
  ]
  expect findings(tab) == listed.join("|")
  steps = listed.map(finding => {
    tab.press("p")
    wait(300ms)
    tab.click(finding)
    wait(300ms)
    text(tab, "#step")
  })

  expect steps == ["Step 0 of 414", "Step 244 of 414", "Step 118 of 414", "Step 208 of 414"]
  tab.type("Moment", "303")
  expect text(tab, "#box") == "62 cm"
  tab.press("right")
  expect text(tab, "#box") == "64 cm"
}

test "a replay says when there are no lumps on the highest side" {
  set_time_limit(240s)
  tab = open_game()
  player.review_held(tab, frank)
  tab.click("Replay")
  expect findings(tab) == "First dent at step 20|Too wide at step 310|no lumps"
}

test "a replay lists no dent if there wasn't one, and has a tap that fell between two steps" {
  set_time_limit(240s)
  tab = open_game()
  tab.click("Gloria")
  tab.set_frame_rate(10)
  tab.press("space")
  wait(28s)
  tab.click("Skip")
  tab.click("Replay")
  expect findings(tab) == "Too wide at step 328|springs at 205 cm|pillow at 396 cm"
  tab.press("right")
  expect player.moment(tab) == player.expected_moment(gloria, [true])
  tab.press("right")
  expect player.moment(tab) == player.expected_moment(gloria, [true, false])
}
