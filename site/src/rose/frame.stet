// The stone round the window. The youngest cook's weights are carved in it.
import browser
import math { pi }
import ../bowl { Recipe }
import ./rings { Ring, angle_of }
import ./shapes { Pen, center, circle, fill, lead, polar, stroke }

const width = 46.0

// `original` is the recipe that's being handed down. Gold studs mark where its notes were.
pub fn paint_frame(pen: Pen, outermost: Ring, original: Recipe) {
  edge = outermost.outer
  circle(pen, center, edge + width + 6.0)
  fill(pen, "#110e19")
  circle(pen, center, edge + width)
  fill(pen, "#1d1826")
  stroke(pen, "#6b5a3c", 1.5)
  circle(pen, center, edge + 5.0)
  fill(pen, "#0e0c19")
  stroke(pen, "#6b5a3c", 1.5)

  for count in 1..=bowl.handful_count {
    circle(pen, polar(edge + width, angle_of(original.level_after(count))), 7.0)
    fill(pen, shapes.gold)
    stroke(pen, lead, 3.0)
  }

  for index, pane in outermost.voice.panes() {
    pen.fill_style = if index + 1 == outermost.voice.begun { "#fff8e6" } else { "#a2967f" }
    carve(
      pen,
      "{pane.to - pane.from} g",
      edge + width / 2.0 + 2.0,
      angle_of((pane.from + pane.to) / 2),
    )
  }
}

// Words on the lower half are turned over, so that they can be read.
fn carve(pen: Pen, words: Str, radius: F64, angle: F64) {
  place = polar(radius, angle)
  pen.save()
  pen.translate(place.x, place.y)
  pen.rotate(if place.y > 0.0 { angle - pi / 2.0 } else { angle + pi / 2.0 })
  pen.font =
    `italic 24px "Iowan Old Style", "Palatino Linotype", Palatino, "Liberation Serif", serif`
  pen.text_align = :center
  pen.text_baseline = :middle
  pen.fill_text(words, 0, 0)
  pen.restore()
}
