// The roundel in the middle of the window, where flour falls into the youngest cook's bowl.
import browser
import math { pi }
import ../bowl
import ../score { Time }
import ../voice { Voice }
import ./rings { hub_radius }
import ./shapes { Pen, center, circle, fill, lead, scatter, stroke }

const flour = "#fbf4e4"
const brim = 12.0
const bowl_radius = 68.0
const bowl_depth = 42.0
const tallest_heap = 58.0
const grain_count = 220

pub fn paint_hub(pen: Pen, voice: Voice, time: Time) {
  fullness = (F64(voice.level) / F64(bowl.full_weight)).sqrt()
  paint_sky(pen, score.unison(time) * score.breath(time))
  if voice.is_pouring { paint_falling_flour(pen, voice.level) }
  paint_heap(pen, fullness)
  paint_bowl(pen)

  circle(pen, center, hub_radius - 2.0)
  stroke(pen, lead, 9.0)
  stroke(pen, shapes.gold, 1.5)
}

fn paint_sky(pen: Pen, radiance: F64) {
  paint_halo(pen, "#2b2c66", "#0f0d26")
  pen.global_alpha = radiance
  paint_halo(pen, "#ffd98a", "#6e3412")
  pen.global_alpha = 1
}

fn paint_halo(pen: Pen, middle: Str, edge: Str) {
  halo = pen.create_radial_gradient(0, -20, 10, 0, 0, hub_radius)
  halo.add_color_stop(0, middle)
  halo.add_color_stop(0.85, edge)
  circle(pen, center, hub_radius)
  pen.fill_style = halo
  pen.fill()
}

// The grains move with the weight, so they fall just as fast as the voice climbs.
fn paint_falling_flour(pen: Pen, level: Int) {
  pen.fill_style = "rgb(251 244 228 / 0.75)"
  for grain in 0..grain_count {
    drop = (scatter(grain) + F64(level) / 110.0).floor_mod(1.0)
    x = (scatter(grain + 300) - scatter(grain + 600)) * (4.0 + 17.0 * drop)
    pen.fill_rect(x - 0.8, drop * drop * (hub_radius + brim) - hub_radius, 1.6, 2.2)
  }
}

fn paint_heap(pen: Pen, fullness: F64) {
  (spread, height) = ((bowl_radius - 4.0) * fullness.sqrt(), tallest_heap * fullness)
  pen.begin_path()
  pen.move_to(-spread, brim)
  pen.bezier_curve_to(
    -0.5 * spread,
    brim - 0.35 * height,
    -0.25 * spread,
    brim - height,
    0,
    brim - height,
  )
  pen.bezier_curve_to(
    0.25 * spread,
    brim - height,
    0.5 * spread,
    brim - 0.35 * height,
    spread,
    brim,
  )
  fill(pen, flour)
}

// The bowl is cut from strips of amber glass.
fn paint_bowl(pen: Pen) {
  for (width, color) in [(1.0, "#9c4f22"), (0.68, "#c9762f"), (0.26, "#e9a552")] {
    pen.begin_path()
    pen.ellipse(0, brim, bowl_radius * width, bowl_depth, 0, 0, pi)
    pen.close_path()
    fill(pen, color)
    stroke(pen, lead, 3.0)
  }
}
