// Paints one cook's ring of seven panes.
import browser
import ../score { Time }
import ../voice { Pane }
import ./rings { Ring, angle_of }
import ./shapes { Pen, Point, fill, lead, polar, scatter, stroke }

const cents_per_petal = 46

// The part of a pane that one petal is painted in.
data Cell { inner: F64, outer: F64, middle: F64, half_width: F64 }

// `across` runs from -1 to 1, and `up` from 0 at the inner edge to 1 at the outer.
fn Cell.point(self, across: F64, up: F64) -> Point {
  polar(@inner + (@outer - @inner) * up, @middle + @half_width * across)
}

pub fn paint_ring(pen: Pen, ring: Ring, time: Time) {
  panes = ring.voice.panes()
  for index, pane in panes {
    paint_pane(pen, ring, pane, rings.hues[index])
    light_pane(pen, ring, pane, time)
  }

  width = ring.outer - ring.inner
  shapes.circle(pen, shapes.center, ring.outer)
  stroke(pen, lead, min(width * 0.25, 5.0))
  for pane in panes {
    shapes.spoke(pen, ring.inner, ring.outer, angle_of(pane.to))
    stroke(pen, lead, min(3.0 + width * 0.04, 8.0))
  }

  paint_note(pen, ring, time)
}

fn paint_pane(pen: Pen, ring: Ring, pane: Pane, hue: Int) {
  (from, to) = (angle_of(pane.from), angle_of(pane.to))
  saturation = (35.0 + 60.0 * rings.youth(ring.voice).sqrt()).to_int_clamped()
  shapes.sector(pen, ring.inner, ring.outer, from, to)
  fill(pen, "hsl({hue} {saturation}% 36%)")

  count = max((pane.to - pane.from + cents_per_petal / 2) / cents_per_petal, 1)
  half_width = (to - from) / F64(2 * count)
  for index in 0..count {
    middle = from + half_width * F64(2 * index + 1)
    cell = Cell { inner: ring.inner, outer: ring.outer, middle, half_width }
    paint_cell(pen, cell, hue, saturation, ring.voice.generation * 613 + hue * 7 + index * 5)
  }
}

// A petal of two leaves, with a paler heart. No two pieces of glass are quite the same color.
fn paint_cell(pen: Pen, cell: Cell, hue: Int, saturation: Int, seed: Int) {
  line_width = min((cell.outer - cell.inner) * 0.024, 2.4)
  for piece, (sides, height, lightness) in pieces {
    tint = hue + (20.0 * scatter(seed + piece) - 10.0).to_int_clamped()
    shade = lightness + (14.0 * scatter(seed + piece + 911)).to_int_clamped()
    petal(pen, cell, sides, height)
    fill(pen, "hsl({tint} {saturation}% {shade}%)")
    stroke(pen, "rgb(10 8 16 / 0.8)", line_width)
  }
}

// Each piece's left and right sides, its height and its lightness.
const pieces = [((-1.0, 0.0), 0.97, 46), ((0.0, 1.0), 0.97, 54), ((-0.5, 0.5), 0.6, 70)]

fn petal(pen: Pen, cell: Cell, sides: (F64, F64), height: F64) {
  (left, right) = sides
  base = cell.point(0.0, 0.0)
  pen.begin_path()
  pen.move_to(base.x, base.y)
  curve(
    pen,
    cell.point(1.4 * left, 0.1 * height),
    cell.point(1.25 * left, 0.78 * height),
    cell.point(0.0, height),
  )
  curve(pen, cell.point(1.25 * right, 0.78 * height), cell.point(1.4 * right, 0.1 * height), base)
}

fn curve(pen: Pen, first: Point, second: Point, end: Point) {
  pen.bezier_curve_to(first.x, first.y, second.x, second.y, end.x, end.y)
}

// The light reaches exactly as far round as the voice has climbed.
fn light_pane(pen: Pen, ring: Ring, pane: Pane, time: Time) {
  reached = ring.voice.level.clamp(pane.from, pane.to)
  dim(pen, ring, pane.from, reached, rings.light(pane, ring.voice, time))
  dim(pen, ring, reached, pane.to, rings.light_ahead(ring.voice))
}

fn dim(pen: Pen, ring: Ring, from: Int, to: Int, brightness: F64) {
  if from == to { return }
  shapes.sector(pen, ring.inner, ring.outer, angle_of(from), angle_of(to))
  pen.global_alpha = 1.0 - brightness * (0.45 + 0.55 * rings.youth(ring.voice).sqrt())
  fill(pen, "#070614")
  pen.global_alpha = 1
}

// A bright line marks the pitch that she's singing now.
fn paint_note(pen: Pen, ring: Ring, time: Time) {
  shapes.spoke(pen, ring.inner, ring.outer, angle_of(ring.voice.level))
  pen.global_alpha = score.breath(time)
  stroke(pen, "rgb(255 240 200 / 0.25)", 10.0)
  stroke(pen, "#fff8e6", 3.5)
  pen.global_alpha = 1
}
