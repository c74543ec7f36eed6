import test_tabs { BrowserTab, TestColor, css, wait }
import ./player { open_game }

with test_tabs

// The colors down the canvas, at a share of its width.
fn column(tab: BrowserTab, share: F64) -> List<TestColor> {
  canvas = tab.bounding_box(css("canvas"))
  List.filled_by(canvas.height.to_int_clamped(0, 2000), y => {
    tab.color_at(css("canvas"), canvas.width * share, F64(y))
  })
}

test "the red line is drawn at the limit, which is 14 mm of the foam's 80" {
  set_time_limit(120s)
  tab = open_game()
  tab.resize(1280, 800)
  wait(100ms)
  colors = column(tab, 0.1)
  top = colors.find(TestColor { r: 127, g: 178, b: 217, a: 255 }) else panic("there's no mattress")
  line = colors.find(TestColor { r: 229, g: 56, b: 59, a: 255 }) else panic("there's no line")
  belt = colors.find_last(TestColor { r: 20, g: 38, b: 46, a: 255 }) else panic("there's no belt")

  // From the mattress's top it's 66 mm to the line, and 110 mm to the underside of the belt.
  expect (F64(line - top) / F64(belt - top)).is_near(66.0 / 110.0, 0.02)
}

test "pressing things at random never breaks the page" {
  set_time_limit(120s)
  open_game().run_random_steps(40)
}
