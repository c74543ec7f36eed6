// Draws a mattress from the side, along any path: on the belt, round the spindle or on a bed.
import browser
import math { pi }
import ../mattress { Lump, Stuffing }
import ../roll { Strip }
import ./paint { Pen }
import ./point { Point, millimeters }

// A cut through the mattress. `along` is where it is, in sections from the leading end.
pub data Slice { along: F64, under: Point, over: Point, is_dented: Bool }

fn Slice.at(self, height: F64) -> Point { @under.toward(@over, height) }

const ticking = "#7fb2d9"
pub const dent_color = "#c2255c"

// The slices of a roll round a center. Its first strip is `turned` degrees clockwise from the top.
pub fn wound(
  strips: [Strip],
  center: Point,
  turned: F64,
  is_dented: fn(Int) -> Bool,
) -> List<Slice> {
  var slices = List<Slice>(), first = 0
  while first < strips.size {
    section = strips[first].section
    span = strips[first..].find_where(strip => strip.section != section) else strips.size - first
    for i in first..first + span {
      degrees = turned - F64(i)
      slices.push(Slice {
        along: F64(section - 1) + F64(i - first + 1) / F64(span),
        under: center.around(millimeters(strips[i].inner), degrees),
        over: center.around(millimeters(strips[i].outer()), degrees),
        is_dented: is_dented(section),
      })
    }

    first += span
  }

  slices
}

pub fn draw(pen: Pen, slices: [Slice], lumps: [Lump]) {
  paint.shape(pen, band(slices, 0.0, 1.0), paint.cream)
  draw_stitches(pen, slices)
  paint.shape(pen, band(slices, 0.84, 1.0), ticking)
  draw_dents(pen, slices)
  for lump in lumps { draw_lump(pen, slices, lump) }
  paint.trace(pen, band(slices, 0.0, 1.0))
  pen.close_path()
  paint.outline(pen, paint.ink, 2.5)
}

// The outline of the part that's between two heights, where 0 is the underside and 1 is the top.
fn band(slices: [Slice], low: F64, high: F64) -> List<Point> {
  slices.map(slice => slice.at(high)) + slices.reversed().map(slice => slice.at(low))
}

// Takes one slice from every so many sections.
fn spaced(slices: [Slice], sections: F64) -> List<Slice> {
  var picked = List<Slice>()
  for i in 1..slices.size {
    if (slices[i].along / sections).floor() != (slices[i - 1].along / sections).floor() {
      picked.push(slices[i])
    }
  }

  picked
}

fn draw_stitches(pen: Pen, slices: [Slice]) {
  pen.begin_path()
  for slice in spaced(slices, 5.0) {
    pen.move_to(slice.under.x, slice.under.y)
    pen.line_to(slice.over.x, slice.over.y)
  }

  paint.outline(pen, "#e6d8b8", 2.0)
}

fn draw_dents(pen: Pen, slices: [Slice]) {
  var first = 0
  for i, slice in slices {
    if not slice.is_dented {
      first = i
    } else if not (slices.get(i + 1)?.is_dented else false) {
      paint.shape(pen, band(slices[first..i + 1], 0.0, 1.0), dent_color)
    }
  }
}

// The colors of a lump's body, and of the pattern on it.
pub table colors(stuffing: Stuffing) -> (Str, Str) {
  :foam    => ("#fbf3df", "#e6d8b8")
  :padding => ("#b9a4f0", "#8468d6")
  :springs => ("#ffd978", "#7a5a1c")
  :pillow  => ("#7fdcd0", "#e9fffb")
  :pea     => ("#7cc644", "#3f7d23")
}

fn draw_lump(pen: Pen, slices: [Slice], lump: Lump) {
  filling = filling_of(slices, lump)
  if filling.size < 2 { return }
  (body, pattern) = colors(lump.stuffing)
  paint.shape(pen, band(filling, 0.0, 1.0), body)
  paint.outline(pen, pattern, 2.0)
  match lump.stuffing {
    :springs => for coil in spaced(filling, 4.0) { draw_coil(pen, coil, pattern) }
    :pillow => for stripe in spaced(filling, 3.0) {
      paint.line(pen, [stripe.at(0.06), stripe.at(0.94)], pattern, 6.0)
    }
    :padding => for tuft in spaced(filling, 3.0) {
      for height in [0.3, 0.7] { paint.disc(pen, tuft.at(height), 3.0, pattern) }
    }
    :pea => paint.line(
      pen,
      filling[filling.size / 4..filling.size / 2].map(s => s.at(0.8)),
      "#d6f5b0",
      6.0,
    )
    :foam => return
  }
}

// The rounded part of the mattress that a lump fills.
fn filling_of(slices: [Slice], lump: Lump) -> List<Slice> {
  half_width = F64(lump.stuffing.width * 2 / 5)
  slices.filter_map(slice => {
    offset = (slice.along - F64(lump.middle)) / half_width
    if offset.abs() > 1.0 { return none }
    spread = 0.36 * (1.0 - offset * offset).sqrt()
    some(Slice { ..slice, under: slice.at(0.44 - spread), over: slice.at(0.44 + spread) })
  })
}

fn draw_coil(pen: Pen, slice: Slice, color: Str) {
  rise = slice.over - slice.under
  sideways = Point { x: rise.y, y: -rise.x } * (11.0 / max(rise.x.hypot(rise.y), 24.0))
  coil = List.filled_by(17, i => {
    slice.at(0.08 + 0.84 * F64(i) / 16.0) + sideways * (F64(i) * pi / 2.0).sin()
  })

  paint.line(pen, coil, color, 2.5)
}
