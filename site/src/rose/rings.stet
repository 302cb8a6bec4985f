// Where each cook's ring lies, and how its panes are lit. The picture's edge has a radius of 500.
import math { tau }
import ../bowl
import ../fading
import ../part { Part }
import ../score { Time }
import ../voice { Pane, Voice }

pub const hub_radius = 104.0
const widest_radius = 436.0
const growing_time = 1200

// As a share of all the rings together.
const thinnest_chosen = 0.07

// Each handful has its own glass, in every ring.
pub const hues: List<Int> = [222, 350, 158, 22, 275, 192, 45]

// How bright glass is, from 0 to 1, before its note and once its note has passed.
const unlit = 0.26
const afterglow = 0.5

// `prominence` is how far she has been singled out, from 0 to 1.
pub data Ring { voice: Voice, inner: F64, outer: F64, prominence: F64 }

// The width of the lead round its edge.
pub fn Ring.leading(self) -> F64 { min((@outer - @inner) * 0.25, 5.0) }

// The youngest is outermost. The window swells with its first few rings, and after that each new
// one presses the others toward the middle.
pub fn rings_of(parts: [Part]) -> List<Ring> {
  usual_total = parts.sum(usual_thickness)
  total = parts.sum(part => thickness(part, usual_total))
  scale = (widest_radius - hub_radius) / max(total, 0.9 * total + 0.5)
  var rings = List<Ring>()
  var outer = hub_radius + total * scale
  for part in parts {
    inner = outer - thickness(part, usual_total) * scale
    rings.push(Ring {
      voice: part.voice,
      inner,
      outer,
      prominence: fading.fraction(part.prominence),
    })

    outer = inner
  }

  rings
}

// There's none on the bowl or the rim.
pub fn ring_at(all_rings: [Ring], radius: F64) -> Ring? {
  all_rings.first_where(ring => ring.inner <= radius < ring.outer)
}

// A ring grows from nothing and thins to nothing, so the others never jump. The first is there from
// the start.
fn usual_thickness(part: Part) -> F64 {
  voice = part.voice
  if voice.is_original() { return part.heard_loudness() }
  grown = if voice.generation == 1 { 1.0 } else { score.ease(voice.age, growing_time) }
  grown * youth(voice).pow(0.8)
}

// A chosen cook is heard when age or a crowd would have left her ring too thin to read.
fn thickness(part: Part, usual_total: F64) -> F64 {
  share = fading.fraction(part.prominence) * min(1.5 * part.heard_loudness(), thinnest_chosen)
  max(usual_thickness(part), share * usual_total)
}

// Falls from 1 to 0 over a voice's life.
pub fn youth(voice: Voice) -> F64 { 1.0 - F64(voice.age) / F64(fading.lifetime) }

// The canvas's angle for a pitch. An octave is one turn, clockwise from the top.
pub fn angle_of(cents: Int) -> F64 { tau * (F64(cents) / F64(bowl.full_weight) - 0.25) }

// How bright a pane is, as far as the voice has climbed across it.
pub fn light(pane: Pane, voice: Voice, time: Time) -> F64 {
  sounding = max(1.0 - score.ease(voice.level - pane.to, bowl.pinch), score.unison(time))
  brightness = afterglow + (1.0 - afterglow) * sounding
  unlit + (brightness - unlit) * score.breath(time)
}

// How bright the rest is. The first ring waits in daylight, which fades as the music starts.
pub fn light_ahead(voice: Voice) -> F64 {
  if voice.generation > 1 { return unlit }
  1.0 - (1.0 - unlit) * score.ease(voice.age, growing_time)
}
