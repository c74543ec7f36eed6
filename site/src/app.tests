import test_tabs { css, wait }
import ./customers { frank }
import ./player { heat, hold_for, open_game, start, text, wait_ticks }

with test_tabs

const down = ".big-button .down"

test "the belt waits for the first press" {
  tab = open_game()
  wait(3s)
  expect tab.is_visible("Get 3.2 m of mattress into a 56 cm box.")
  expect text(tab, ".figures dd") == "12 cm|56 cm|0 cm"
  tab.press("space")
  wait(3s)
  expect tab.count(css(".ticket")) == 0 and tab.is_visible("Hold to squeeze")
  expect text(tab, "#box") != "12 cm"
}

test "the README's first play goes as it says" {
  set_time_limit(120s)
  tab = open_game()
  tab.set_frame_rate(10)
  tab.key_down("space")
  wait(21.5s)
  expect not tab.is_visible("Skip")
  wait(1s)
  tab.key_up("space")
  tab.click("Skip")
  expect player.read_review(tab).summary() == "1 star, 58 cm hatbox, 97 cm stayed dented"
  expect tab.is_visible("Replay") and tab.is_visible("Try again")
}

test "each section that's squeezed past the line adds a centimeter of dent" {
  tab = open_game()
  start(tab)
  tab.key_up("space")
  wait_ticks(40)

  // From rest, the roller reaches the limit of plain foam in its 33rd tick.
  tab.key_down("space")
  wait_ticks(32)
  expect text(tab, "#dents") == "0 cm"
  wait_ticks(4)
  expect text(tab, "#dents") == "4 cm" and tab.count(css("#dents.bad")) == 1
}

test "holding on overheats the roller, which then cools though the button is still down" {
  tab = open_game()
  tab.key_down("space")
  wait(4s)
  expect tab.is_visible("Roller heat") and heat(tab) > 700
  wait(1.5s)
  expect tab.is_visible("Overheated") and tab.is_visible("Cooling…")
  before = heat(tab)
  wait_ticks(12)
  expect heat(tab) == before - 12 * 24
  wait(1.5s)
  expect tab.is_visible("Roller heat")
}

test "a tap that falls between two ticks still counts" {
  tab = open_game()
  tab.press("space")
  wait(100ms)
  expect heat(tab) > 0
  wait(100ms)
  expect heat(tab) == 0
}

test "the mouse works on the picture and on the button, and can be let go anywhere" {
  tab = open_game()
  tab.point_at(css(each("canvas", "#squeeze")), 40.0, 20.0)
  tab.pointer_down()
  wait_ticks(10)
  expect tab.count(css(down)) == 1 and heat(tab) > 0
  tab.point_at(css("h1"), 5.0, 5.0)
  tab.pointer_up()
  wait_ticks(10)
  expect tab.count(css(down)) == 0 and heat(tab) == 0
}

test "the button stays down until the last finger or key lets go, or the touch is canceled" {
  tab = open_game()
  tab.finger_down(css("canvas"), 50.0, 50.0)
  tab.finger_down(css("canvas"), 150.0, 50.0, finger: 2)
  tab.key_down("space")
  tab.finger_up()
  tab.key_up("space")
  expect tab.count(css(down)) == 1
  tab.cancel_touch()
  expect tab.count(css(down)) == 0
}

test "Enter holds the big button when it has the focus" {
  tab = open_game()
  tab.focus(css("#squeeze"))
  tab.key_down("enter")
  expect tab.count(css(down)) == 1
  tab.key_up("enter")
  expect tab.count(css(down)) == 0
}

test "pausing stops everything, and a press carries on" {
  tab = open_game()
  hold_for(tab, 20)
  tab.click("Pause")
  before = heat(tab)
  wait(1s)
  expect tab.is_visible("Paused") and heat(tab) == before

  // The pause button has the focus, and Space mustn't press it as well.
  hold_for(tab, 4)
  expect not tab.is_visible("Paused") and heat(tab) > before
  tab.press("p")
  expect tab.is_visible("Paused")
  tab.press("p")
  expect not tab.is_visible("Paused")
}

test "with Alt down, T doesn't turn, P doesn't pause and R doesn't start over" {
  tab = open_game()
  tab.press("alt+t")
  expect tab.is_visible("Turn it around") and not tab.is_visible("Turned around")
  tab.key_down("space")
  wait(2s)
  for key in ["alt+p", "alt+r"] {
    tab.press(key)
    expect text(tab, "#squeeze") == "Hold to squeeze" and tab.count(css(down)) == 1
  }
}

test "a pause forgets a key that's still down" {
  tab = open_game()
  tab.key_down("space")
  wait(2s)
  tab.press("p")
  tab.press("p")
  expect text(tab, "#squeeze") == "Hold to squeeze" and tab.count(css(down)) == 0
  expect heat(tab) > 0
  wait(2s)
  expect heat(tab) == 0
}

test "leaving the tab pauses, and lets go of the button" {
  tab = open_game()
  tab.key_down("space")
  wait_ticks(10)
  tab.hide()
  tab.show()
  expect tab.is_visible("Paused") and tab.count(css(down)) == 0
}

test "starting over in the middle of a press gives a fresh mattress, which waits" {
  tab = open_game()
  tab.key_down("space")
  wait(4s)
  tab.press("r")
  tab.key_repeat("space")
  wait(1s)
  expect tab.is_visible("Hold to start") and heat(tab) == 0
  expect text(tab, ".figures dd") == "12 cm|56 cm|0 cm"
}

test "the picture warns of a lump that will land on another" {
  set_time_limit(120s)
  tab = open_game()
  expect tab.name_of(css("canvas")) == "The factory. Next: pillow will land clear"
  player.play(tab, "###.".repeat(12))
  expect tab.name_of(css("canvas")) == "The factory. Next: pillow will land on pillow!"
}

test "the help explains the pin's three colors" {
  tab = open_game()
  tab.click("How to play")
  for words in ["Green is clear", "Yellow is over a lump", "Red is on a lump"] {
    expect tab.has_text(css(".help ol"), words)
  }
}

test "the help pauses the belt, and Space closes it without starting the belt again" {
  tab = open_game()
  hold_for(tab, 8)
  tab.click("How to play")
  expect tab.count(css(".help .swatch")) == 5
  expect text(tab, ".help ul b:not(.swatch)") == "Turn it around|Replay|Findings|Take over"
  tab.press_in("Got it", "space")
  expect tab.count(css(".help")) == 0 and tab.is_visible("Paused")
}

test "the help holds the boxing and the opening, which carry on from where they were" {
  set_time_limit(240s)
  tab = open_game()
  _ = player.choose_and_hold(tab, frank)

  // Boxing takes 4.6 seconds, and opening takes 6.4.
  for (scene, rest) in [
    ("The roll goes into a 58 cm hatbox", 4.2s),
    ("Frank opens the box", 5.8s),
  ] {
    tab.click("How to play")
    wait(7s)
    tab.click("Got it")
    wait(rest)
    expect tab.name_of(css("canvas")) == scene
    wait(600ms)
    expect tab.name_of(css("canvas")) != scene
  }
}

test "muting is remembered" {
  tab = open_game()
  tab.click("Mute")
  tab.reload()
  tab.click("Unmute")
  expect tab.is_visible("Mute")
}

test "the big button says that it's winding up once the tail has passed the roller" {
  set_time_limit(240s)
  tab = open_game()
  tab.click("Gloria")
  tab.set_frame_rate(10)
  wait(200ms)

  // Her belt takes 19 steps a second, so these are moments 478, 480 and 513 of 514.
  tab.key_down("space")
  labels = [25.2s, 100ms, 1.7s].map(time => {
    wait(time)
    text(tab, "#squeeze")
  })

  expect labels == ["Hold to squeeze", "Winding up…", "Winding up…"]
}
