import test_tabs { BrowserTab, TestColor, css, wait }
import ./customers { ember, frank, marmalade }
import ./job { Job }
import ./player { heat, moment, open_game, text }
import ./plays

with test_tabs

fn held_moment(steps: Size) -> Text { player.expected_moment(marmalade, List.filled(steps, true)) }

// The first and last step of each mark in one of the track's lanes.
fn marks(tab: BrowserTab, lane: Str) -> List<(Int, Int)> {
  track = tab.bounding_box(css(".track svg"))
  tab.bounding_boxes(css(".track .{lane} rect")).map(mark => {
    ends = [mark.x, mark.x + mark.width].map(x => (x - track.x) / track.width * 414.0)
    (ends[0].round().to_int_clamped() + 1, ends[1].round().to_int_clamped())
  })
}

test "the replay of Marmalade's held play shows each moment, and goes back to the same review" {
  set_time_limit(240s)
  tab = open_game()
  tab.store(:local, "bests", `{"scores":{"cat":{"stars":1,"box_width":90,"dent_count":200}}}`)
  player.review_held(tab, marmalade)
  (review, saved) = (tab.screen(), tab.stored(:local, "bests"))
  expect tab.is_visible("New best")

  tab.click("Replay")
  wait(1s)
  expect moment(tab) == "Step 0 of 414|12 cm|62 cm|0 cm|0" and tab.is_focused("Moment")
  tab.press("left")
  expect text(tab, "#step") == "Step 0 of 414"
  tab.type("Moment", "19")
  expect text(tab, "#step, #box, #dents") == "Step 19 of 414|12 cm|0 cm"
  tab.press("right")
  expect text(tab, "#step, #box, #dents") == "Step 20 of 414|12 cm|1 cm"
  tab.press("end")
  tab.press("right")
  expect text(tab, "#step, #box, #dents") == "Step 414 of 414|68 cm|145 cm"
  expect tab.is_disabled("Take over")
  tab.type("Moment", "80")
  expect text(tab, "#box, #dents") == "22 cm|53 cm" and tab.is_visible("Overheated")
  tab.press_in("Back", "left")
  expect moment(tab) == held_moment(79) and tab.value("Moment") == "79"
  tab.press("home")
  expect moment(tab) == held_moment(0)

  // The track has a mark for just the steps at which each thing happened.
  (pressed, dented, overheated) =
    (marks(tab, "pressed"), marks(tab, "dented"), marks(tab, "overheated"))
  expect pressed == [(1, 414)]
  var job = Job(marmalade.sections())
  for step in 1..=414 {
    dents = job.dent_count()
    job.tick(true)
    expect dented.any(((first, last)) => first <= step <= last) == (job.dent_count() > dents)
    expect overheated.any(((first, last)) => first <= step <= last) == job.roller.is_overheated
  }

  tab.click("Back")
  expect tab.screen() == review and tab.stored(:local, "bests") == saved
}

test "a replay runs at the belt's speed until it's stopped or ends, and can't be squeezed" {
  set_time_limit(240s)
  tab = open_game()
  player.review_held(tab, marmalade)
  tab.click("Replay")

  // Marmalade's belt takes 17 steps a second.
  tab.press("p")
  wait(2.1s)
  tab.click("Pause")
  wait(1s)
  expect moment(tab) == held_moment(35)

  // The pause button has the focus, and Space mustn't press it.
  tab.press("space")
  tab.click(css("canvas"))
  wait(1s)
  expect moment(tab) == held_moment(35)

  tab.click("Carry on")
  wait(1.1s)
  tab.click("How to play")
  wait(1s)
  tab.click("Got it")
  expect moment(tab) == held_moment(53)

  tab.type("Moment", "400")
  tab.press("p")
  wait(6s)
  tab.press("p")
  wait(1s)
  expect moment(tab) == held_moment(414) and tab.is_disabled("Carry on")

  // The mouse drags the slider, and so does a finger, which also stops it.
  width = tab.bounding_box("Moment").width
  tab.point_at("Moment", width - 6.0, 16.0)
  tab.pointer_down()
  tab.point_at("Moment", width / 2.0, 16.0)
  tab.pointer_up()
  expect moment(tab) == held_moment(207)
  tab.press("p")
  tab.finger_down("Moment", width / 2.0, 16.0)
  tab.finger_move("Moment", 6.0 + (width - 12.0) / 3.0, 16.0)
  tab.finger_up()
  wait(1s)
  expect moment(tab) == held_moment(138)

  tab.press("r")
  expect tab.is_visible("Hold to start") and heat(tab) == 0
}

// The colors along a few lines across the picture, which cross the roller, the bars and the roll.
fn picture(tab: BrowserTab) -> List<TestColor> {
  wait(100ms)
  canvas = tab.bounding_box(css("canvas"))
  List.filled_by(600, i => {
    (across, down) = (F64(i % 150) / 150.0, [0.22, 0.38, 0.5, 0.65][i / 150])
    tab.color_at(css("canvas"), canvas.width * across, canvas.height * down)
  })
}

test "a moment is drawn the same whether it was jumped to, stepped back to or run to" {
  set_time_limit(240s)
  whole = plays.by_beats(marmalade, plays.five_star_for(marmalade))
  tab = open_game()
  player.save_best(tab, marmalade, whole)
  tab.click("Replay my best")
  tab.type("Moment", "200")
  tab.press("p")
  wait(2.1s)
  tab.press("p")
  expect moment(tab) == player.expected_moment(marmalade, whole.presses[..235])
  run_to = picture(tab)

  tab.press("right")
  expect picture(tab) != run_to
  tab.press("left")
  expect picture(tab) == run_to
  tab.press("end")
  tab.type("Moment", "235")
  expect picture(tab) == run_to

  // This play's presses come and go, and the track has each of them.
  pressed = marks(tab, "pressed")
  expect List.filled_by(414, i => pressed.any(((first, last)) => first <= i + 1 <= last))
    == whole.presses
}

test "pressing things at random in a replay never breaks the page" {
  set_time_limit(240s)
  tab = open_game()
  player.save_best(tab, frank, plays.held(frank))
  tab.click("Replay my best")
  tab.run_random_steps(40)
}

test "the play after a best's replay is a real one, with none of the replay's presses" {
  set_time_limit(240s)
  tab = open_game()
  player.save_best(tab, frank, plays.held(frank))
  tab.click("Replay my best")
  tab.type("Moment", "100")
  tab.click("Back")
  tab.set_frame_rate(10)
  tab.press("space")
  review = player.skip_to_review(tab)
  expect review.summary() == "New best: 2 stars, 72 cm drum case, Not one dent"
  expect review.remark == "Very comfortable. We had to take the roof off to get it in."
}

test "a replay of Princess Ember's held play says where each lump will land, until none is left" {
  set_time_limit(120s)
  tab = open_game()
  player.save_best(tab, ember, plays.held(ember))
  tab.click("Replay my best")
  for (step, words) in [
    (40, "The factory. Next: pea will land clear"),
    (60, "The factory. Next: pillow will land on pea!"),
    (300, "The factory. Next: springs will land over pea"),
    (520, "The factory. Next: pea will land over pillow"),
    (560, "The factory"),
  ] {
    tab.type("Moment", "{step}")
    expect tab.name_of(css("canvas")) == words
  }
}

test "the up and down arrows step a replay from a finding, and leaving the tab stops it" {
  set_time_limit(120s)
  tab = open_game()
  player.save_best(tab, marmalade, plays.held(marmalade))
  tab.click("Replay my best")
  tab.click("Too wide at step 304")
  tab.press("up")
  expect moment(tab) == held_moment(245)
  tab.press("down")
  tab.press("down")
  expect moment(tab) == held_moment(243)

  tab.press("p")
  expect tab.is_visible("Pause")
  tab.hide()
  tab.show()
  wait(1s)
  expect moment(tab) == held_moment(243) and tab.is_visible("Carry on")
}
