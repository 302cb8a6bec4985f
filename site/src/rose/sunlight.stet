// The light that comes through the glass.
import browser
import math { tau }
import ../score { Time }
import ./rings { Ring, angle_of, hub_radius }
import ./shapes { Pen, Point, center, circle, polar, scatter }

const pool_radius = 228.0
const ray_count = 28
const mote_count = 90

// Each pane throws a pool of its color on the wall. The wall's canvas is shown half as large again
// as the window's.
pub fn paint_glow(wall: Pen, outermost: Ring, time: Time) {
  voice = outermost.voice
  for index, pane in voice.panes() {
    lit = score.ease(voice.level - pane.from, max(pane.to - pane.from, 1))
    brightness = lit * rings.light(pane, voice, time) + (1.0 - lit) * rings.light_ahead(voice)
    middle = polar(outermost.outer * 0.62, angle_of((pane.from + pane.to) / 2))
    paint_pool(wall, middle, rings.hues[index], 0.7 * brightness * brightness)
  }
}

fn paint_pool(wall: Pen, middle: Point, hue: Int, strength: F64) {
  pool = wall.create_radial_gradient(middle.x, middle.y, 0, middle.x, middle.y, pool_radius)
  for stop in 0..=8 {
    pool.add_color_stop(
      F64(stop) / 8.0,
      "hsl({hue} 85% 48% / {strength * score.ease(8 - stop, 8).powi(2)})",
    )
  }

  circle(wall, middle, pool_radius)
  wall.fill_style = pool
  wall.fill()
}

// The sun floods the whole window when the voices land together.
pub fn paint_sunburst(pen: Pen, outermost: Ring, time: Time) {
  radiance = score.unison(time) * score.breath(time)
  if radiance == 0.0 { return }

  reach = outermost.outer + 60.0
  light = pen.create_radial_gradient(0, 0, hub_radius, 0, 0, reach)
  light.add_color_stop(0, "rgb(255 226 170 / 0.62)")
  light.add_color_stop(0.4, "rgb(255 214 150 / 0.2)")
  light.add_color_stop(1, "rgb(255 214 150 / 0)")

  pen.save()
  pen.global_composite_operation = :lighter
  pen.fill_style = light
  pen.global_alpha = radiance
  circle(pen, center, reach)
  pen.fill()

  pen.global_alpha = 0.3 * radiance
  for ray in 0..ray_count {
    angle = angle_of(0) + tau * F64(ray) / F64(ray_count)
    spread = 0.015 + 0.04 * scatter(ray)
    shapes.sector(pen, hub_radius, reach, angle - spread, angle + spread)
    pen.fill()
  }

  pen.restore()
}

// Specks of flour hang in the air. Each sinks a little way while it glints, once in every bowl.
pub fn paint_motes(pen: Pen, time: Time) {
  pen.fill_style = "#fff4dc"
  for mote in 0..mote_count {
    life = (F64(time) / F64(score.length) + scatter(mote)).floor_mod(1.0)
    place = polar(450.0 * scatter(mote + 100).sqrt(), tau * scatter(mote + 200))
    sway = 12.0 * (tau * (life + scatter(mote + 300))).sin()
    pen.global_alpha = 2.2 * life * (1.0 - life)
    circle(
      pen,
      Point { x: place.x + sway, y: place.y + 90.0 * (life - 0.5) },
      0.7 + 1.2 * scatter(mote + 400),
    )
    pen.fill()
  }

  pen.global_alpha = 1
}
