// The colors and the plain shapes that all the pictures share.
import browser
import math { tau }
import ./point { Point }

pub type Pen = CanvasRenderingContext2D

pub const ink = "#14262e"
pub const cream = "#fbf3df"
pub const mist = "#a9c1c7"
pub const steel = "#8fa9b0"
pub const dark_steel = "#48666f"
pub const gold = "#ffc94d"
pub const red = "#e5383b"
pub const green = "#5fd3a0"

pub fn trace(pen: Pen, points: [Point]) {
  pen.begin_path()
  for point in points { pen.line_to(point.x, point.y) }
}

pub fn shape(pen: Pen, points: [Point], color: Str) {
  trace(pen, points)
  pen.fill_style = color
  pen.fill()
}

pub fn line(pen: Pen, points: [Point], color: Str, width: F64) {
  trace(pen, points)
  outline(pen, color, width)
}

// Draws a line along the shape that was drawn last.
pub fn outline(pen: Pen, color: Str, width: F64) {
  pen.stroke_style = color
  pen.line_width = width
  pen.line_join = :round
  pen.line_cap = :round
  pen.stroke()
}

pub fn disc(pen: Pen, center: Point, radius: F64, color: Str) {
  oval(pen, center, Point { x: radius, y: radius }, color)
}

pub fn oval(pen: Pen, center: Point, radii: Point, color: Str, tilt: F64 = 0.0) {
  pen.begin_path()
  pen.ellipse(center.x, center.y, radii.x, radii.y, tilt, 0, tau)
  pen.fill_style = color
  pen.fill()
}

pub fn ring(pen: Pen, center: Point, radius: F64, color: Str, width: F64) {
  pen.begin_path()
  pen.arc(center.x, center.y, radius, 0, tau)
  outline(pen, color, width)
}

pub fn block(pen: Pen, corner: Point, size: Point, color: Str, rounding: F64 = 0.0) {
  pen.begin_path()
  pen.round_rect(corner.x, corner.y, size.x, size.y, [rounding])
  pen.fill_style = color
  pen.fill()
}

pub fn words(pen: Pen, text: Str, center: Point, size: F64, color: Str) {
  set_font(pen, size)
  pen.text_align = :center
  pen.text_baseline = :middle
  pen.fill_style = color
  pen.fill_text(text, center.x, center.y)
}

// Draws words on a pill of their own.
pub fn tag(pen: Pen, text: Str, center: Point, size: F64, color: Str) {
  claim words(text: text) called

  set_font(pen, size)
  pill = Point { x: pen.measure_text(text).width + size * 1.3, y: size * 1.75 }
  block(pen, center - pill / 2.0, pill, color, rounding: pill.y / 2.0)
  words(pen, text, center, size, ink)
}

fn set_font(pen: Pen, size: F64) {
  pen.font = "700 {size.to_fixed(1)}px ui-rounded, 'Trebuchet MS', system-ui, sans-serif"
}

pub fn dashed(pen: Pen, length: F64, draw: fn()) {
  pen.set_line_dash([length, length])
  draw()
  pen.set_line_dash([])
}

pub fn faded(pen: Pen, opacity: F64, draw: fn()) {
  pen.save()
  pen.global_alpha = pen.global_alpha * opacity.clamp(0.0, 1.0)
  draw()
  pen.restore()
}

// Draws with the origin moved, and everything scaled and then turned about it.
pub fn placed(pen: Pen, origin: Point, scale: F64, turn: F64, draw: fn()) {
  pen.save()
  pen.translate(origin.x, origin.y)
  pen.rotate(turn)
  pen.scale(scale, scale)
  draw()
  pen.restore()
}
