import test_tabs { BrowserTab, TestColor, css, wait }
import ../customers { ember, monty }
import ../player
import ../roll { Roll }

const box_floor = TestColor { r: 107, g: 74, b: 47, a: 255 }
const box_wall = TestColor { r: 240, g: 111, b: 90, a: 255 }
const pale_stripe = TestColor { r: 255, g: 217, b: 204, a: 255 }
const lettering = TestColor { r: 20, g: 38, b: 46, a: 255 }

// The picture, as it's measured from the box that's in it.
data Ruler { tab: BrowserTab, center: Point, pixels_per_mm: F64 }

// Finds the edge of the box's floor to the left of the peg, and takes that to be `radius` mm away.
fn Ruler.new(tab: BrowserTab, radius: F64) -> Ruler {
  canvas = tab.bounding_box(css("canvas"))
  center = xy(canvas.width / 2.0, canvas.height / 2.0)
  var x = max(center.x - center.y, 0.0)
  while tab.color_at(css("canvas"), x, center.y) != box_floor {
    x += 1.0
    expect x < center.x
  }

  // The line round the floor covers its last pixel.
  Ruler { tab, center, pixels_per_mm: (center.x - x + 1.0) / radius }
}

// The color this many millimeters from the peg, at an angle that's clockwise from straight up.
fn Ruler.color_at(self, distance: F64, degrees: Int) -> TestColor {
  radians = F64(degrees).to_radians()
  place = @center + xy(radians.sin(), -radians.cos()) * (distance * @pixels_per_mm)
  @tab.color_at(css("canvas"), place.x, place.y)
}

// Checks the picture to within 5 mm, which is half of the way to the next box.
fn expect_roll_in_box(ruler: Ruler, wound: Roll, radius: F64) {
  // The last strip is at the top, and the earlier ones have gone round clockwise.
  outline = List.filled_by(
    360,
    degrees => F64(wound.strips[wound.strips.size - 1 - degrees].outer()) / 1000.0,
  )
  farthest = outline.find_where(it => it == outline.max()) else panic("there's no outline")
  expect radius - 10.0 < outline[farthest] <= radius

  // A tag covers the bottom of the box, and a ring is drawn round the farthest point.
  clear = List
    .filled_by(36, i => 5 + 10 * i)
    .filter(it => (it - 180).abs() > 20 and (it - farthest).abs() > 8)
  for degrees in clear + [farthest] {
    expect ruler.color_at(radius + 7.0, degrees) == box_wall
    expect ruler.color_at(outline[degrees] - 5.0, degrees) != box_floor
    if outline[degrees] + 10.0 < radius {
      expect ruler.color_at(outline[degrees] + 5.0, degrees) == box_floor
    }
  }
}

test "the roll is drawn inside its box and to the same scale, and the lid covers both"
    with test_tabs {
  set_time_limit(240s)
  (order, radius) = each((monty, 350.0), (ember, 470.0))
  tab = player.open_game()
  wound = player.choose_and_hold(tab, order).roll
  wait(1.8s)
  for (width, height) in [(390, 800), (1280, 800)] {
    tab.resize(width, height, pixel_ratio: 2.0)
    wait(200ms)
    expect_roll_in_box(Ruler(tab, radius), wound, radius)
  }

  // The lid's stripes are 15 degrees wide, and its width is written across the middle.
  ruler = Ruler(tab, radius)
  wait(1.6s)
  for stripe in 0..24 {
    expect ruler.color_at(radius + 7.0, 7 + 15 * stripe)
      == if stripe % 2 == 0 { box_wall } else { pale_stripe }
  }

  expect List.filled_by(50, i => ruler.color_at(radius * F64(i) / 100.0, 270)).has(lettering)
}

test "the boxes that are tried get smaller, and stop at the one that fits" {
  widths = List.filled_by(47, tenths => width_on_trial(62, F64(tenths) / 10.0))
  expect widths[0] == 78 and widths.reversed() == widths.sorted()
  expect widths[17..].all(width => width == 62) and widths.all(width => width % 2 == 0)
}
