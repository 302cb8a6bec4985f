// The round stained-glass window.
import browser
import ../buttons { ClickablePicture }
import ../listening { Listening }
import ../performance
import ../round { Round }
import ./frame
import ./glazing { Glazing }
import ./lighting
import ./hub
import ./sunlight
import ./rings
import ./shapes { Pen }

const most_pixels = 1600

// A browser that has reset its graphics gives each canvas back blank.
var was_wiped = false

pub view RoseWindow() {
  // The rows of the book do the same for a keyboard or a screen reader.
  <ClickablePicture class="rose" on.press={choose_ring(value)}>
    <canvas id="glow" width="200" height="200" aria-hidden="true"></canvas>
    <canvas id="glazing" hidden></canvas>
    <canvas
      id="glass"
      role="img"
      aria-label="A stained-glass window of {performance.parts.size.with_noun("ring", "rings")}"
      on.mount={await animate(element)}
    ></canvas>
    <p class="weight">"{performance.parts[0].voice.level} g"</p>
  </ClickablePicture>
}

fn choose_ring(event: PointerEvent) {
  from_middle = (event.x - event.width / 2.0).hypot(event.y - event.height / 2.0)
  radius = from_middle * shapes.size / F64(document.element("canvas#glass").client_width)
  ring = rings.ring_at(rings.rings_of(performance.parts), radius) else return
  performance.choose_cook(ring.voice.generation)
}

fn animate(canvas: HTMLCanvasElement) {
  pen = canvas.get_context("2d") else return
  wall = document.element("canvas#glow").get_context("2d") else return
  picture = document.element("canvas#glazing").get_context("2d") else return
  for each_pen in [pen, wall, picture] {
    each_pen.canvas.on_contextrestored(_ => @was_wiped = true)
  }

  var glazing = Glazing(picture)
  var painted_cue: Int? = none
  loop {
    if @was_wiped {
      @was_wiped = false
      glazing = Glazing(picture)
      painted_cue = none
    }

    pixels = (F64(canvas.client_width) * window.device_pixel_ratio).to_int_clamped(1, most_pixels)
    was_resized = shapes.resize(pen, pixels)
    if was_resized or performance.stage == :playing or painted_cue != performance.cue {
      paint(pen, wall, edit glazing, performance.round, performance.listening)
      painted_cue = performance.cue
    }

    _ = await Window.next_frame()
  }
}

fn paint(pen: Pen, wall: Pen, edit glazing: Glazing, round: Round, listening: Listening) {
  all_rings = rings.rings_of(listening.parts(round))
  outermost = all_rings[0]
  shapes.clear(wall)
  sunlight.paint_glow(wall, outermost, round.time)

  shapes.clear(pen)
  frame.paint_frame(pen, outermost, round.studs())
  glazing.paint(pen, all_rings)
  for place, ring in all_rings {
    // The original has no age, so it shares the daylight of the cook beside it.
    cook = all_rings[if ring.voice.is_original() { place - 1 } else { place }].voice
    lighting.light_ring(pen, ring, round.time, rings.light_ahead(cook))
  }

  sunlight.paint_sunburst(pen, outermost, round.time)
  hub.paint_hub(pen, outermost.voice, round.time)
  chosen = listening.singled_out(round)?.generation
  for ring in all_rings.reversed() {
    if ring.voice.is_original() { lighting.edge_ring(pen, ring, shapes.gold) }
    if ring.voice.generation == chosen { lighting.edge_ring(pen, ring, "white") }
  }

  sunlight.paint_motes(pen, round.time)
}
