// Paints one cook's ring of seven panes, as it looks when it's fully lit.
import browser
import ../bowl
import ../voice { Pane }
import ./rings { Ring, angle_of }
import ./shapes { Pen, Point, fill, lead, polar, scatter, stroke }

const cents_per_arch = 33

// The part of a pane that one arch is painted in.
data Cell { inner: F64, outer: F64, middle: F64, half_width: F64 }

// `across` runs from -1 to 1, and `up` from 0 at the inner edge to 1 at the outer.
fn Cell.point(self, across: F64, up: F64) -> Point {
  polar(@inner + (@outer - @inner) * up, @middle + @half_width * across)
}

pub fn paint_ring(pen: Pen, ring: Ring) {
  panes = ring.voice.panes()
  for index, pane in panes { paint_pane(pen, ring, pane, rings.hues[index]) }
  shade_edges(pen, ring)

  width = ring.outer - ring.inner
  shapes.circle(pen, shapes.center, ring.outer)
  stroke(pen, lead, ring.leading())
  for pane in panes {
    shapes.spoke(pen, ring.inner, ring.outer, angle_of(pane.to))
    stroke(pen, lead, min(3.0 + width * 0.07, 9.0))
  }
}

// A pane is a row of pointed arches, and no two pieces of its glass are quite the same color.
fn paint_pane(pen: Pen, ring: Ring, pane: Pane, hue: Int) {
  saturation = (40.0 + 48.0 * rings.youth(ring.voice).sqrt()).to_int_clamped()
  line_width = min((ring.outer - ring.inner) * 0.032, 3.0)
  cells = cells_of(ring, pane)

  shapes.sector(pen, ring.inner, ring.outer, angle_of(pane.from), angle_of(pane.to))
  fill(pen, "hsl({hue} {saturation}% 29%)")

  for index, cell in cells {
    seed = ring.voice.generation * 613 + hue * 7 + index
    tint = hue + (22.0 * scatter(seed) - 11.0).to_int_clamped()
    lightness = 38 + (20.0 * scatter(seed + 911)).to_int_clamped()
    arch(pen, cell, 1.0, 0.98)
    fill(pen, "hsl({tint} {saturation}% {lightness}%)")
    stroke(pen, lead, line_width)
    arch(pen, cell, 0.48, 0.62)
    fill(pen, "hsl({tint} {saturation}% {lightness + 24}%)")
    stroke(pen, lead, 0.6 * line_width)
  }
}

fn cells_of(ring: Ring, pane: Pane) -> List<Cell> {
  count = max((pane.to - pane.from + cents_per_arch / 2) / cents_per_arch, 1)
  half_width = (angle_of(pane.to) - angle_of(pane.from)) / F64(2 * count)
  List.filled_by(count, index => {
    middle = angle_of(pane.from) + half_width * F64(2 * index + 1)
    Cell { inner: ring.inner, outer: ring.outer, middle, half_width }
  })
}

fn arch(pen: Pen, cell: Cell, width: F64, height: F64) {
  pen.begin_path()
  pen.arc(
    0,
    0,
    cell.inner,
    cell.middle - cell.half_width * width,
    cell.middle + cell.half_width * width,
  )
  (waist, shoulder) = (0.55 * height, 0.8 * height)
  curve(pen, cell.point(width, waist), cell.point(0.8 * width, shoulder), cell.point(0.0, height))
  curve(pen, cell.point(-0.8 * width, shoulder), cell.point(-width, waist), cell.point(-width, 0.0))
}

// Old glass is darkest beside its leading.
fn shade_edges(pen: Pen, ring: Ring) {
  shade = pen.create_radial_gradient(0, 0, ring.inner, 0, 0, ring.outer)
  shade.add_color_stop(0, "rgb(20 4 30 / 0.5)")
  shade.add_color_stop(0.4, "rgb(20 4 30 / 0)")
  shade.add_color_stop(0.75, "rgb(20 4 30 / 0)")
  shade.add_color_stop(1, "rgb(20 4 30 / 0.25)")
  shapes.sector(pen, ring.inner, ring.outer, angle_of(0), angle_of(bowl.full_weight))
  pen.fill_style = shade
  pen.fill()
}

fn curve(pen: Pen, first: Point, second: Point, end: Point) {
  pen.bezier_curve_to(first.x, first.y, second.x, second.y, end.x, end.y)
}
