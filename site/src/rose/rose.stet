// The round stained-glass window.
import browser
import ../performance
import ../round { Round }
import ./glass
import ./rings
import ./shapes { Pen }

const most_pixels = 1600

pub view RoseWindow() {
  live voices = performance.round.voices()

  <div class="rose">
    <canvas
      id="glass"
      role="img"
      aria-label="A stained-glass window of {@voices.size.with_noun("ring", "rings")}"
      on.mount={await animate(element)}
    ></canvas>
    <p class="weight">"{@voices[0].level} g"</p>
  </div>
}

fn animate(canvas: HTMLCanvasElement) {
  pen = canvas.get_context("2d") else return
  loop {
    fit(canvas)
    paint(pen, performance.round)
    _ = await Window.next_frame()
  }
}

fn fit(canvas: HTMLCanvasElement) {
  pixels = (F64(canvas.client_width) * window.device_pixel_ratio).to_int_clamped(1, most_pixels)
  if canvas.width == pixels and canvas.height == pixels { return }
  canvas.width = pixels
  canvas.height = pixels
}

fn paint(pen: Pen, round: Round) {
  pixels = F64(pen.canvas.width)
  pen.reset_transform()
  pen.clear_rect(0, 0, pixels, pixels)
  pen.translate(pixels / 2.0, pixels / 2.0)
  pen.scale(pixels / rings.size, pixels / rings.size)
  pen.line_join = :round

  all_rings = rings.rings_of(round.voices())
  for ring in all_rings { glass.paint_ring(pen, ring, round.time) }
}
