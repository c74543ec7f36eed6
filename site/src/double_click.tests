// A double click or tap counts as one click, whatever comes to lie under the pointer.
import test_tabs { BrowserTab, css, wait }
import ./art/point { Point, xy }
import ./customers { frank, marmalade }
import ./player { open_game, text }
import ./plays

with test_tabs

fn middle_of(tab: BrowserTab, target: Str) -> Point {
  box = tab.bounding_box(target)
  xy(box.x + box.width / 2.0, box.y + box.height / 2.0)
}

// The page, or the help if that's open, and where in it a place in the window is.
fn in_front(tab: BrowserTab, place: Point) -> (Text, Point) {
  front = css(if tab.count(css(".help")) > 0 { ".help" } else { "main" })
  box = tab.bounding_box(front)
  (front, place - xy(box.x, box.y))
}

// Clicks or taps a place in the window, whatever is there.
fn press_at(tab: BrowserTab, place: Point, is_touch: Bool) {
  (front, within) = in_front(tab, place)
  if is_touch {
    tab.finger_down(front, within.x, within.y)
    tab.finger_up()
  } else {
    tab.point_at(front, within.x, within.y)
    tab.pointer_down()
    tab.pointer_up()
  }
}

// The same, twice. A finger never comes down on quite the same spot. Either takes 200 ms.
fn press_twice_at(tab: BrowserTab, place: Point, is_touch: Bool) {
  if is_touch {
    press_at(tab, place, true)
    wait(200ms)
    press_at(tab, place + xy(8.0, 1.0), true)
  } else {
    (front, within) = in_front(tab, place)
    tab.point_at(front, within.x, within.y)
    tab.double_click(front)
    wait(200ms)
  }
}

// Double-clicks at 1280 by 800, or double-taps at 390 by 660, and waits a second.
fn press_twice(tab: BrowserTab, target: Str, is_touch: Bool) {
  if is_touch { tab.resize(390, 660) } else { tab.resize(1280, 800) }
  press_twice_at(tab, middle_of(tab, target), is_touch)
  wait(1s)
}

test "a double click on Take over leaves the practice paused, and a fresh press carries on" {
  set_time_limit(240s)
  is_touch = each(false, true)
  tab = open_game(has_touch: is_touch)
  player.review_held(tab, marmalade)
  tab.click("Replay")
  tab.click("Too wide at step 304")
  heat = player.heat(tab)
  press_twice(tab, "Take over", is_touch)
  expect text(tab, ".notice, .marks, #box, #dents") == "Paused|Practice|48 cm|97 cm"
  expect player.heat(tab) == heat and tab.count(css(".big-button .down")) == 0

  press_at(tab, middle_of(tab, css("#squeeze")), is_touch)
  expect not tab.is_visible("Paused")
}

test "a double click on Try again, Back or Next stops at the ticket" {
  set_time_limit(240s)
  is_touch = each(false, true)
  tab = open_game(has_touch: is_touch)
  player.review_held(tab, marmalade)
  press_twice(tab, "Try again", is_touch)
  expect text(tab, ".ticket :is(h2, .feed button)") == "Marmalade the cat|Turn it around"

  tab.click("Replay my best")
  press_twice(tab, "Back", is_touch)
  expect text(tab, ".ticket :is(h2, .feed button)") == "Marmalade the cat|Turn it around"

  tab.resize(640, 480)
  player.review_held(tab, marmalade)
  press_twice(tab, "Next: Monty", is_touch)
  expect text(tab, ".ticket :is(h2, .feed button)") == "Monty the python|Turn it around"
}

// The buttons of each screen that should ignore a second click. Those that are left out are for
// squeezing, or are undone by a second click without starting anything.
table Screen | buttons: Str {
  ticket     | ".saved-best button, .order-book [aria-current=true]"
  help       | ".help button"
  belt       | ".toolbar button:not([aria-label=Mute])"
  replay     | ".replay-buttons button, .findings button:first-of-type"
  boxing     | ".afterward button"
  review     | ".afterward button"
  its_replay | ".replay-buttons button"
}

// Frank has a saved best, and a practice of its last step is the quickest way to a review.
fn open_screen(tab: BrowserTab, screen: Screen) {
  if tab.count(css(".help")) > 0 { tab.press("escape") }
  tab.click("Frank")
  match screen {
    :ticket => {}
    :help => tab.click("How to play")
    :belt => tab.press("space")
    :replay => tab.click("Replay my best")
    :boxing | :review | :its_replay => {
      tab.click("Replay my best")
      tab.type("Moment", "353")
      tab.click("Take over")
      tab.press("p")
      wait(200ms)
      if screen != :boxing { tab.click("Skip") }
      if screen == :its_replay { tab.click("Replay") }
    }
  }

  wait(600ms)
}

test "on every screen, a double click or tap on a button does just what a single one does" {
  set_time_limit(400s)
  (width, height, is_touch) = each((1280, 800, false), (390, 660, true), (568, 320, true))
  tab = open_game(has_touch: is_touch)
  player.save_best(tab, frank, plays.held(frank))
  tab.resize(width, height)
  tab.set_frame_rate(5)
  var differing = List<Text>()
  for screen in Screen.all {
    open_screen(tab, screen)
    for number, box in tab.bounding_boxes(css(screen.buttons)) {
      place = xy(box.x + box.width / 2.0, box.y + box.height / 2.0)
      open_screen(tab, screen)
      press_at(tab, place, is_touch)
      wait(400ms)
      after_one = tab.screen()

      open_screen(tab, screen)
      press_twice_at(tab, place, is_touch)
      wait(200ms)
      if tab.screen() != after_one { differing.push("{screen.name} {number}") }
    }
  }

  expect differing == []
}

test "after a click on a button, Space and a later or farther press all start the belt" {
  is_touch = each(false, true)
  tab = open_game(has_touch: is_touch)
  player.save_best(tab, frank, plays.held(frank))
  started = ["space", "later", "farther", "too soon"].map(kind => {
    tab.click("Replay my best")
    place = middle_of(tab, "Back")
    press_at(tab, place, is_touch)
    wait(if kind == "later" { 550ms } else { 50ms })
    match kind {
      "space" => tab.press("space")
      "farther" => press_at(tab, place + xy(60.0, 0.0), is_touch)
      else => press_at(tab, place, is_touch)
    }

    has_started = tab.is_visible("Hold to squeeze")
    tab.press("r")
    has_started
  })

  expect started == [true, true, true, false]
}

test "quick taps all count, from the one that starts the belt, and straight after starting over" {
  is_touch = each(false, true)
  tab = open_game(has_touch: is_touch)
  place = middle_of(tab, css("#squeeze"))
  for _ in 0..2 {
    for _ in 0..4 {
      press_at(tab, place, is_touch)
      wait(100ms)
      expect player.heat(tab) > 0
      wait(150ms)
      expect player.heat(tab) == 0
    }

    tab.press("r")
  }
}

test "a double tap that opens a replay doesn't move its slider, and quick taps on that all do" {
  tab = open_game(has_touch: true)
  player.save_best(tab, frank, plays.held(frank))
  tab.resize(568, 320)
  place = middle_of(tab, "Replay my best")
  press_twice_at(tab, place, true)
  expect text(tab, "#step") == "Step 0 of 354" and tab.value("Moment") == "0"

  wait(1s)
  steps = [0.0, 20.0, 40.0].map(offset => {
    press_at(tab, place + xy(offset, 0.0), true)
    tab.value("Moment").to_int() else panic("the slider has no value")
  })

  expect 0 < steps[0] < steps[1] < steps[2]
}
