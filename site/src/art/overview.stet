// The whole mattress in miniature, in the picture's top right corner. Its place is in pixels.
import browser
import ../job { Job }
import ../mattress { Lump }
import ./paint { Pen }
import ./point { Point, millimeters, xy }
import ./pose { Pose, section_length }
import ./ribbon { Slice }

// The margin is around the panel, and the padding is between its sides and the mattress.
pub const margin = 12.0
const padding = 12.0
const panel_height = 46.0
pub const bottom = margin + panel_height

// Only a replay makes the picture lower than this, and its slider shows how far along it is.
pub fn fits(screen: Point) -> Bool { screen.y >= 224.0 }

// A mark shows where the roller is, and what has passed it is dimmed.
pub fn draw(pen: Pen, screen: Point, job: Job, lumps: [Lump], pose: Pose, is_full_width: Bool) {
  width = if is_full_width {
    screen.x - 2.0 * (margin + padding)
  } else {
    min(screen.x * 0.3, 400.0)
  }

  scale = width / (F64(job.sections.size) * section_length)
  slices = List.filled_by(job.sections.size, i => {
    under = xy(F64(job.sections.size - i) * section_length, 0.0)
    height = millimeters(job.sections[i].height) * 0.15 / scale
    Slice { along: F64(i), under, over: under - xy(0.0, height), is_dented: job.is_dented(i) }
  })

  corner = xy(screen.x - width - (margin + 2.0 * padding), margin)
  paint.block(pen, corner, xy(width + 2.0 * padding, panel_height), paint.ink, rounding: 10.0)
  foot = corner + xy(padding, panel_height - 10.0)
  paint.placed(pen, foot, scale, 0.0, () => ribbon.draw(pen, slices, lumps))
  x = width * (1.0 - pose.along / F64(job.sections.size)).clamp(0.0, 1.0)
  paint.faded(pen, 0.55, () => {
    paint.block(pen, foot + xy(x, -30.0), xy(width - x + 2.0, 32.0), paint.ink)
  })

  paint.line(pen, [foot + xy(x, -29.0), foot + xy(x, 3.0)], paint.gold, 3.0)
}
