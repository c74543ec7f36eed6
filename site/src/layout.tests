// How the page fits its window.
import test_tabs
import ./player { open_game }

with test_tabs

test "the help's button is in view on a small phone that's on its side" {
  tab = open_game()
  tab.resize(568, 320)
  button = tab.bounding_box("How to play")
  expect button.x + button.width <= 568.0
}
