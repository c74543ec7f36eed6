// The marks that help a player to plan: what's coming, and where on the roll it will land.
import browser
import ../forecast { Footing, Landing }
import ../job { Job }
import ../roll { Roll }
import ./feed { belt_end, roller_radius }
import ./paint { Pen }
import ./point { Point, ease, millimeters, xy }
import ./pose { Pose }
import ./ribbon

const caution = "#ffe55c"
pub const warning = "#ff8787"

// The hills stand on a line this far below the belt.
const ground = 150.0
const tallest_hill = 105.0

// How high the roller reaches while it floats over plain foam.
pub const roller_top = 170.0

// A lump's tag rides this far above the belt, which is clear of that roller even in a small
// picture.
fn tag_height(text_size: F64) -> F64 { max(205.0, roller_top + text_size * 0.875) }

// Under each section of the belt, this draws the side of the roll that the section will lie on.
pub fn draw_footings(pen: Pen, footings: [Footing], pose: Pose, left: F64, text_size: F64) {
  shown = footings.filter(footing => left - 10.0 <= pose.x_of(footing.section) <= belt_end)
  for footing in shown {
    x = pose.x_of(footing.section)
    height = millimeters(footing.height)
    hue = 155.0 * (1.0 - ease(height, 10.0, 90.0))
    bar = xy(7.0, min(6.0 + height * 0.8, tallest_hill))
    paint.block(
      pen,
      xy(x - 3.5, ground - bar.y),
      bar,
      "hsl({hue.to_fixed(0)} 70% 62%)",
      rounding: 3.0,
    )
  }

  if shown.size < 8 { return }
  caption = xy(max(-text_size * 7.0, left + text_size * 5.0), ground + text_size)
  paint.words(pen, "what it will lie on", caption, text_size * 0.9, paint.mist)
}

fn color_of(landing: Landing) -> Str {
  match landing.outlook {
    :clear => paint.green
    :over(_) => caution
    :pile(_) => warning
  }
}

// A lump's tag rides above it. Until the lump is in view, the tag waits at the picture's edge.
pub fn draw_tag(pen: Pen, landing: Landing, pose: Pose, left: F64, text_size: F64) {
  x = pose.x_of(landing.lump.middle)
  text = if x < left { "← {landing.verdict()}" } else { landing.verdict() }
  paint.tag(
    pen,
    text,
    xy(max(x, left + text_size * 10.0), -tag_height(text_size)),
    text_size,
    color_of(landing),
  )
}

// A word appears beside the roller while something is going wrong there. It stays below the lump's
// tag, which takes more room as the picture shrinks.
pub fn draw_alarm(pen: Pen, job: Job, pose: Pose, text_size: F64) {
  height = min(pose.gap + roller_radius * 2.0, tag_height(text_size) - text_size * 1.8)
  place = xy(-roller_radius - text_size * 3.5, -height)
  if job.is_dented(job.position - 1) {
    paint.tag(pen, "denting!", place, text_size, warning)
  } else if job.roller.is_overheated {
    paint.tag(pen, "too hot!", place, text_size, "#ffa94d")
  }
}

// The pin turns with the roll, and points at the side where the lump will land.
pub fn draw_pin(pen: Pen, landing: Landing, job: Job, pose: Pose) {
  ahead = (landing.strip - job.roll.strips.size).floor_mod(360)
  radius = millimeters(job.roll.outline(ahead)) + 8.0
  degrees = pose.turned - F64(landing.strip)
  paint.placed(pen, pose.spindle().around(radius, degrees), 1.0, degrees.to_radians(), () => {
    paint.shape(pen, [xy(0.0, 0.0), xy(-15.0, -24.0), xy(15.0, -24.0)], color_of(landing))
    paint.disc(pen, xy(0.0, -36.0), 19.0, color_of(landing))
    paint.disc(pen, xy(0.0, -36.0), 14.0, paint.ink)
    paint.disc(pen, xy(0.0, -36.0), 11.0, ribbon.colors(landing.lump.stuffing).0)
  })
}

// A line from the spindle to the point that sets the box's size, which is circled as in the boxing.
pub fn draw_highest_side(pen: Pen, wound: Roll, pose: Pose, text_size: F64) {
  farthest = wound.farthest_strip() else return
  tip = pose.spindle().around(pose.reach, pose.turned - F64(farthest))
  for (color, width) in [(paint.ink, 0.45), (paint.gold, 0.25)] {
    paint.line(pen, [pose.spindle(), tip], color, width * text_size)
    paint.ring(pen, tip, 26.0, color, width * text_size)
  }
}
