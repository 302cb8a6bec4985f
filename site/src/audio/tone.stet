// The glassy tone of one cook. It has no vibrato, and its overtones are exact, so any shiver that
// you hear comes from the differences between recipes.
import math { tau }
import ../bowl
import ../fading
import ../part { Part }
import ../voice { Voice }

const low_note_hertz = 264.0

// These are in seconds.
const glide = 0.012
const swell = 0.03
const chime_decay = 0.45
const falling_into_step = 0.05

pub fn hertz(cents: F64) -> F64 { low_note_hertz * (cents / F64(bowl.full_weight)).exp2() }

// What the whole choir has in common for one block of samples.
pub data Blend { seconds: F64, gain: F64, unison: F64 }

// The phase is in turns.
pub type Tone {
  pub readonly phase: F64 = 0.0,
  cents: F64,
  pub readonly gain: F64 = 0.0,
  chime: F64 = 0.0,
  brightness: F64 = 0.0,
  prominence: F64 = 0.0,
  was_pouring: Bool = false,
}

pub fn Tone.new(voice: Voice) -> Tone { Tone { cents: F64(voice.level) } }

// Adds her voice to a block of samples, in which left and right alternate. `leading_phase` is that
// of the youngest cook who's on the same note, which may be herself.
pub fn Tone.sing(edit self, part: Part, leading_phase: F64, blend: Blend, edit block: [F32]) {
  (first_gain, first_brightness, first_prominence) = (@gain, @brightness, @prominence)
  @follow(part, blend)

  frames = block.size / 2
  step = (hertz(@cents) * blend.seconds + @nudge(leading_phase, blend.seconds)) / F64(frames)
  usual_pan = seat(part.voice) * (1.0 - blend.unison)
  for frame in 0..frames {
    done = F64(frame + 1) / F64(frames)
    @phase += step
    sample = mix(first_gain, @gain, done) * wave(@phase, mix(first_brightness, @brightness, done))
    pan = usual_pan * (1.0 - mix(first_prominence, @prominence, done))
    block[2 * frame] += F32(sample * (1.0 - pan))
    block[2 * frame + 1] += F32(sample * (1.0 + pan))
  }

  @phase -= @phase.floor()
}

fn Tone.follow(edit self, part: Part, blend: Blend) {
  voice = part.voice
  @cents = approach(@cents, F64(voice.level), blend.seconds / glide)
  @gain = approach(@gain, part.heard_loudness() * blend.gain, blend.seconds / swell)
  @prominence = approach(@prominence, fading.fraction(part.prominence), blend.seconds / swell)

  // The glass rings a little as a handful lands.
  has_landed = @was_pouring and not voice.is_pouring
  @chime = if has_landed { 1.0 } else { approach(@chime, 0.0, blend.seconds / chime_decay) }
  @was_pouring = voice.is_pouring

  // A voice darkens with age, but not by being lowered. It loses its overtones altogether in the
  // unison.
  vigor = max(voice.usual_loudness(), part.heard_loudness())
  brightness = (0.35 + 0.65 * vigor) * (0.7 + @chime) * (1.0 - blend.unison)
  @brightness = approach(@brightness, brightness, blend.seconds / glide)
}

// Voices at one pitch can still cancel each other, so they draw their waves together.
fn Tone.nudge(self, leading_phase: F64, seconds: F64) -> F64 {
  gap = leading_phase - @phase
  approach(0.0, gap - gap.round(), seconds / falling_into_step)
}

// A cook starts in the middle, and drifts off to one side as she fades, unless she's singled out.
fn seat(voice: Voice) -> F64 {
  side = if voice.generation % 2 == 0 { 0.75 } else { -0.75 }
  side * (1.0 - voice.usual_loudness()).sqrt()
}

// A sine with some of its second, third, fourth and sixth harmonics.
fn wave(phase: F64, brightness: F64) -> F64 {
  first = (tau * phase).sin()
  twice_cosine = 2.0 * (tau * phase).cos()
  second = twice_cosine * first
  third = twice_cosine * second - first
  fourth = twice_cosine * third - second
  fifth = twice_cosine * fourth - third
  sixth = twice_cosine * fifth - fourth
  first + brightness * (0.2 * second + 0.1 * third + 0.08 * fourth + 0.025 * sixth)
}

pub fn mix(from: F64, to: F64, part: F64) -> F64 { from + (to - from) * part }

// Moves most of the way to the target for each whole unit of `time`.
pub fn approach(value: F64, target: F64, time: F64) -> F64 { mix(target, value, (-time).exp()) }
