// How the page fits its window.
import test_tabs { BrowserTab, becomes_true, css, wait }
import ./player { open_game, text }

with test_tabs

test "the help's button is in view on a small phone that's on its side" {
  tab = open_game()
  tab.resize(568, 320)
  button = tab.bounding_box("How to play")
  expect button.x + button.width <= 568.0
}

// Returns the window sizes at which a button or a gauge is cut off, or lies on another.
fn crowded_sizes(tab: BrowserTab) -> List<(Int, Int)> {
  var crowded = List<(Int, Int)>()
  for (width, height) in player.window_sizes {
    tab.resize(width, height)
    parts = tab.bounding_boxes(css("button, .heat > *, .figures > div"))
    is_crowded = parts.any(part => {
      part.x < 0.0
        or part.x + part.width > F64(width) + 0.5
        or part.y < 0.0
        or part.y + part.height > F64(height) + 0.5
        or parts.any(other => other != part and other.overlaps(part))
    })

    if is_crowded { crowded.push((width, height)) }
  }

  tab.resize(640, 480)
  crowded
}

test "on every screen and at every size, each button and gauge is in view and clear of the others" {
  set_time_limit(240s)
  tab = open_game()

  // Clive's review has the widest button, and the gauges are widest when both have bad news.
  tab.click("Clive")
  at_start = crowded_sizes(tab)
  tab.set_frame_rate(10)
  tab.key_down("space")
  wait(20s)
  expect becomes_true(5s, () => tab.is_visible("Overheated"))
  expect text(tab, "#dents").size == "100 cm".size
  overheated = crowded_sizes(tab)
  expect becomes_true(10s, () => tab.is_visible("Skip"))
  boxing = crowded_sizes(tab)
  tab.click("Skip")
  expect [at_start, overheated, boxing, crowded_sizes(tab)] == [[], [], [], []]
}

test "the help opens at its beginning on a phone" {
  tab = open_game()
  tab.resize(375, 553)
  tab.click("How to play")
  expect tab.bounding_box(css(".help h2")).y >= tab.bounding_box(css(".help")).y
}

test "at every size, the help opens with its title and its button in view" {
  set_time_limit(120s)
  tab = open_game()
  cut_off = player.window_sizes.filter(((width, height)) => {
    tab.resize(width, height)
    tab.click("How to play")
    help = tab.bounding_box(css(".help"))
    parts = tab.bounding_boxes(css(".help :is(h2, button)"))
    tab.press("escape")
    parts.any(part => {
      part.y < help.y
        or part.y + part.height > help.y + help.height
        or part.x + part.width > help.x + help.width
    })
  })

  expect cut_off == []
}
