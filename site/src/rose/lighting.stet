// Lights the panes that are sounding, by darkening the others.
import browser
import ../score { Time }
import ./rings { Ring, angle_of }
import ./shapes { Pen, fill, stroke }

// The light reaches exactly as far round as the voice has climbed. The rest is as bright as
// `ahead`.
pub fn light_ring(pen: Pen, ring: Ring, time: Time, ahead: F64) {
  for pane in ring.voice.panes() {
    reached = ring.voice.level.clamp(pane.from, pane.to)
    dim(pen, ring, pane.from, reached, rings.light(pane, ring.voice, time))
    dim(pen, ring, reached, pane.to, ahead)
  }

  paint_note(pen, ring, time)
}

fn dim(pen: Pen, ring: Ring, from: Int, to: Int, brightness: F64) {
  if from == to { return }
  shapes.sector(pen, ring.inner, ring.outer, angle_of(from), angle_of(to))
  clearness = max(rings.youth(ring.voice).sqrt(), ring.prominence)
  pen.global_alpha = 1.0 - brightness * (0.45 + 0.55 * clearness)
  fill(pen, "#070614")
  pen.global_alpha = 1
}

// A bright line marks the pitch that she's singing now.
fn paint_note(pen: Pen, ring: Ring, time: Time) {
  shapes.spoke(pen, ring.inner, ring.outer, angle_of(ring.voice.level))
  pen.global_alpha = score.breath(time)
  stroke(pen, "rgb(255 240 200 / 0.25)", 10.0)
  stroke(pen, "#fff8e6", 3.5)
  pen.global_alpha = 1
}

// The lines lie over the ring's leading, so that they hide no more of any pane than it does.
pub fn edge_ring(pen: Pen, ring: Ring, color: Str) {
  for radius in [ring.inner, ring.outer] {
    shapes.circle(pen, shapes.center, radius)
    stroke(pen, color, ring.leading())
  }
}
