// The round stained-glass window.
import browser
import ../performance
import ../round { Round }
import ./frame
import ./glazing { Glazing }
import ./lighting
import ./hub
import ./sunlight
import ./rings
import ./shapes { Pen }

const most_pixels = 1600

pub view RoseWindow() {
  live voices = performance.round.voices()

  <div class="rose">
    <canvas id="glow" width="200" height="200" aria-hidden="true"></canvas>
    <canvas id="glazing" hidden></canvas>
    <canvas
      id="glass"
      role="img"
      aria-label="A stained-glass window of {@voices.size.with_noun("ring", "rings")}"
      on.mount={await animate(element)}
    ></canvas>
    <p class="weight">"{@voices[0].level} g"</p>
  </div>
}

fn animate(canvas: HTMLCanvasElement) {
  pen = canvas.get_context("2d") else return
  wall = document.element("canvas#glow").get_context("2d") else return
  var glazing = Glazing(document.element("canvas#glazing").get_context("2d") else return)
  var painted_cue: Int? = none
  loop {
    pixels = (F64(canvas.client_width) * window.device_pixel_ratio).to_int_clamped(1, most_pixels)
    was_resized = shapes.resize(pen, pixels)
    if was_resized or performance.stage == :playing or painted_cue != performance.cue {
      paint(pen, wall, edit glazing, performance.round)
      painted_cue = performance.cue
    }

    _ = await Window.next_frame()
  }
}

fn paint(pen: Pen, wall: Pen, edit glazing: Glazing, round: Round) {
  all_rings = rings.rings_of(round.voices())
  outermost = all_rings[0]
  shapes.clear(wall)
  sunlight.paint_glow(wall, outermost, round.time)

  shapes.clear(pen)
  frame.paint_frame(pen, outermost, round.author.recipe)
  glazing.paint(pen, all_rings)
  for ring in all_rings { lighting.light_ring(pen, ring, round.time) }
  sunlight.paint_sunburst(pen, outermost, round.time)
  hub.paint_hub(pen, outermost.voice, round.time)
  sunlight.paint_motes(pen, round.time)
}
