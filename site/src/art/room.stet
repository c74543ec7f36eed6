// The customer's bedroom. Its origin is at the bottom left of the screen, so heights are negative.
import browser
import math { pi }
import ./paint { Pen, gold, ink }
import ./point { Point, xy }

pub const floor = -34.0
pub const bed_top = -150.0

const skirting = -92.0
const wood = "#a9713f"
const dark_wood = "#7c5027"

pub data Room { size: Point, bed_left: F64, bed_length: F64 }

pub fn Room.new(size: Point) -> Room {
  bed_length = min(size.x * 0.72, 1000.0)
  Room { size, bed_left: (size.x - bed_length) * 0.78, bed_length }
}

pub fn Room.draw(self, pen: Pen) {
  paint.block(pen, xy(0.0, -@size.y), @size, "#3d3a6b")
  for stripe in 0..(@size.x / 90.0).ceil().to_int_clamped(0, 100) {
    paint.block(pen, xy(90.0 * F64(stripe), -@size.y), xy(45.0, @size.y), "#444177")
  }

  @draw_fairy_lights(pen)
  draw_window(pen, xy(max(@bed_left * 0.5, 110.0), -420.0))
  paint.block(pen, xy(0.0, skirting), xy(@size.x, -skirting), "#6d4c55")
  paint.block(pen, xy(0.0, skirting - 14.0), xy(@size.x, 14.0), "#d9cbe8")
  paint.oval(
    pen,
    xy(@bed_left + @bed_length * 0.4, floor - 6.0),
    xy(@bed_length * 0.62, 30.0),
    "#8a5f6b",
  )
  @draw_bed(pen)
}

fn Room.draw_fairy_lights(self, pen: Pen) {
  wire = List.filled_by(61, i => {
    xy(@size.x * F64(i) / 60.0, -600.0 + 46.0 * (F64(i) * pi / 20.0).sin().abs())
  })

  paint.line(pen, wire, ink, 2.0)
  for i in 1..wire.size by 3 {
    color = [gold, "#ff9c85", "#7fdcd0", "#b9a4f0"][i % 4]
    paint.faded(pen, 0.18, () => paint.disc(pen, wire[i] + xy(0.0, 7.0), 17.0, color))
    paint.disc(pen, wire[i] + xy(0.0, 7.0), 6.0, color)
  }
}

fn draw_window(pen: Pen, center: Point) {
  paint.block(pen, center - xy(64.0, 85.0), xy(128.0, 170.0), "#1d2147", rounding: 10.0)
  paint.outline(pen, "#d9cbe8", 9.0)
  paint.disc(pen, center + xy(-27.0, -44.0), 21.0, paint.cream)
  paint.disc(pen, center + xy(-17.0, -50.0), 18.0, "#1d2147")
  for star in [xy(30.0, -55.0), xy(42.0, -22.0), xy(-35.0, 30.0), xy(24.0, 48.0)] {
    paint.disc(pen, center + star, 2.5, gold)
  }

  paint.line(pen, [center - xy(0.0, 85.0), center + xy(0.0, 85.0)], "#d9cbe8", 5.0)
  paint.line(pen, [center - xy(64.0, 0.0), center + xy(64.0, 0.0)], "#d9cbe8", 5.0)
}

fn Room.draw_bed(self, pen: Pen) {
  for (x, height) in [(@bed_left - 20.0, 110.0), (@bed_left + @bed_length + 2.0, 60.0)] {
    paint.block(pen, xy(x, bed_top - height), xy(18.0, height + 84.0), dark_wood, rounding: 5.0)
    paint.outline(pen, ink, 2.5)
    paint.disc(pen, xy(x + 9.0, bed_top - height - 6.0), 13.0, gold)
    paint.outline(pen, ink, 2.5)
  }

  paint.block(pen, xy(@bed_left - 2.0, bed_top), xy(@bed_length + 4.0, 32.0), wood)
  paint.outline(pen, ink, 2.5)
}
