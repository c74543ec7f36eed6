// A double click or tap counts as one click, whatever comes to lie under the pointer.
import test_tabs { BrowserTab, css, wait }
import ./art/point { Point, xy }
import ./player { open_game, text }

with test_tabs

fn middle_of(tab: BrowserTab, target: Str) -> Point {
  box = tab.bounding_box(target)
  xy(box.x + box.width / 2.0, box.y + box.height / 2.0)
}

// Clicks or taps a place in the window, whatever is there.
fn press_at(tab: BrowserTab, place: Point, is_touch: Bool) {
  if is_touch {
    tab.finger_down(css("main"), place.x, place.y)
    tab.finger_up()
  } else {
    tab.point_at(css("main"), place.x, place.y)
    tab.pointer_down()
    tab.pointer_up()
  }
}

// Double-clicks at 1280 by 800, or double-taps at 390 by 660, and waits a second.
fn press_twice(tab: BrowserTab, target: Str, is_touch: Bool) {
  if is_touch {
    tab.resize(390, 660)
    place = middle_of(tab, target)
    press_at(tab, place, true)
    wait(200ms)
    press_at(tab, place, true)
  } else {
    tab.resize(1280, 800)
    tab.double_click(target)
  }

  wait(1s)
}

test "a double click on Take over leaves the practice paused, and a fresh press carries on" {
  set_time_limit(240s)
  is_touch = each(false, true)
  tab = open_game(has_touch: is_touch)
  player.review_held_play(tab)
  tab.click("Replay")
  tab.click("Too wide at step 304")
  heat = player.heat(tab)
  press_twice(tab, "Take over", is_touch)
  expect text(tab, ".notice, .marks, #box, #dents") == "Paused|Practice|48 cm|97 cm"
  expect player.heat(tab) == heat and tab.count(css(".big-button .down")) == 0

  press_at(tab, middle_of(tab, css("#squeeze")), is_touch)
  expect not tab.is_visible("Paused")
}

test "a double click on Try again, Back or Next stops at the ticket" {
  set_time_limit(240s)
  is_touch = each(false, true)
  tab = open_game(has_touch: is_touch)
  player.review_held_play(tab)
  press_twice(tab, "Try again", is_touch)
  expect text(tab, ".ticket :is(h2, .feed button)") == "Marmalade the cat|Turn it around"

  tab.click("Replay my best")
  press_twice(tab, "Back", is_touch)
  expect text(tab, ".ticket :is(h2, .feed button)") == "Marmalade the cat|Turn it around"

  tab.resize(640, 480)
  player.review_held_play(tab)
  press_twice(tab, "Next: Monty", is_touch)
  expect text(tab, ".ticket :is(h2, .feed button)") == "Monty the python|Turn it around"
}
