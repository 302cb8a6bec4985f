// Outlines for a round picture, whose points are given by a radius and an angle.
import browser
import math { tau }

pub type Pen = CanvasRenderingContext2D

// The picture is this many units across, with its origin in the middle.
pub const size = 1000.0

pub const lead = "#0a0810"
pub const gold = "#ecc873"

pub data Point { x: F64, y: F64 }

pub const center = Point { x: 0.0, y: 0.0 }

pub fn polar(radius: F64, angle: F64) -> Point {
  Point { x: radius * angle.cos(), y: radius * angle.sin() }
}

// Returns whether the canvas had to change, which wipes it.
pub fn resize(pen: Pen, pixels: Int) -> Bool {
  canvas = pen.canvas
  if canvas.width == pixels and canvas.height == pixels { return false }
  canvas.width = pixels
  canvas.height = pixels
  true
}

pub fn clear(pen: Pen) {
  pixels = F64(pen.canvas.width)
  pen.set_transform(pixels / size, 0, 0, pixels / size, pixels / 2.0, pixels / 2.0)
  pen.clear_rect(-size / 2.0, -size / 2.0, size, size)
  pen.line_join = :round
}

pub fn sector(pen: Pen, inner: F64, outer: F64, from: F64, to: F64) {
  pen.begin_path()
  pen.arc(0, 0, outer, from, to)
  pen.arc(0, 0, inner, to, from, counterclockwise: true)
  pen.close_path()
}

pub fn circle(pen: Pen, middle: Point, radius: F64) {
  pen.begin_path()
  pen.arc(middle.x, middle.y, radius, 0, tau)
}

pub fn spoke(pen: Pen, inner: F64, outer: F64, angle: F64) {
  (start, end) = (polar(inner, angle), polar(outer, angle))
  pen.begin_path()
  pen.move_to(start.x, start.y)
  pen.line_to(end.x, end.y)
}

pub fn fill(pen: Pen, color: Str) {
  pen.fill_style = color
  pen.fill()
}

pub fn stroke(pen: Pen, color: Str, width: F64) {
  pen.stroke_style = color

  // A canvas ignores a width of zero, and would keep the last one.
  pen.line_width = max(width, 0.01)
  pen.stroke()
}

// A number from 0 to 1 that looks random, and is the same in every frame.
pub fn scatter(seed: Int) -> F64 { (F64(seed % 10_007).sin() * 43_758.5453).floor_mod(1.0) }
