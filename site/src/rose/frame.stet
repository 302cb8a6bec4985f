// The stone round the window. The youngest cook's weights are carved in it.
import browser
import math { pi }
import ../bowl { Recipe }
import ./rings { Ring, angle_of }
import ./shapes { Pen, center, circle, fill, lead, polar, stroke }

const width = 46.0

// The carving grows on a small window, so that it's never less than this many of the page's pixels.
const usual_type_size = 24.0
const least_type_pixels = 11.5

// A gold stud marks each note of `studs`, which is the recipe that's being handed down.
pub fn paint_frame(pen: Pen, outermost: Ring, studs: Recipe) {
  edge = outermost.outer
  circle(pen, center, edge + width + 6.0)
  fill(pen, "#110e19")
  circle(pen, center, edge + width)
  fill(pen, "#1d1826")
  stroke(pen, "#6b5a3c", 1.5)
  circle(pen, center, edge + 5.0)
  fill(pen, "#0e0c19")
  stroke(pen, "#6b5a3c", 1.5)

  for count in 1..=bowl.handful_count {
    circle(pen, polar(edge + width, angle_of(studs.level_after(count))), 7.0)
    fill(pen, shapes.gold)
    stroke(pen, lead, 3.0)
  }

  radius = edge + width / 2.0 + 2.0
  pen.font = font_for(max(pen.canvas.client_width, 1))
  for index, pane in outermost.voice.panes() {
    pen.fill_style = if index + 1 == outermost.voice.begun { "#fff8e6" } else { "#a2967f" }
    grams = pane.to - pane.from
    room = 0.9 * radius * (angle_of(max(grams, bowl.pinch)) - angle_of(0))
    carve(pen, "{grams} g", radius, angle_of((pane.from + pane.to) / 2), room)
  }
}

fn font_for(window_pixels: Int) -> Text {
  size = max(usual_type_size, least_type_pixels * shapes.size / F64(window_pixels))
  "italic {size}px \"Iowan Old Style\", \"Palatino Linotype\", Palatino, \"Liberation Serif\", serif"
}

// Words on the lower half are turned over, so that they can be read. They're narrowed if they need
// more than `room`, so that two pinches don't run together.
fn carve(pen: Pen, words: Str, radius: F64, angle: F64, room: F64) {
  place = polar(radius, angle)
  pen.save()
  pen.translate(place.x, place.y)
  pen.rotate(if place.y > 0.0 { angle - pi / 2.0 } else { angle + pi / 2.0 })
  pen.text_align = :center
  pen.text_baseline = :middle
  pen.fill_text(words, 0, 0, max_width: room)
  pen.restore()
}
