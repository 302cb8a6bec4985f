// The stone room that the choir sings in.
import browser
import random

// The echo is 2.6 seconds of faint reflections.
const reflections_per_second = 44_100.0
const reflection_count = 114_660
const echo_gain = 0.012

// Most seeds give an echo that cancels a few notes. These, for the left and the right, were found
// by a search. If you change the echo, test/echo.py tells whether they still suit it.
const seeds = [4518, 181_626]

// Returns a node that carries the source's sound and its echo.
pub fn surround(context: AudioContext, source: AudioNode) -> AudioNode {
  walls = ConvolverNode(context, buffer: echo(context), disable_normalization: true)
  reflected = GainNode(context, gain: echo_gain)
  limiter = DynamicsCompressorNode(context, threshold: -5, knee: 4, ratio: 16)
  source.connect(limiter)
  source.connect(walls)
  walls.connect(reflected)
  reflected.connect(limiter)
  limiter
}

fn echo(context: AudioContext) -> AudioBuffer {
  rate = context.sample_rate
  buffer = context.create_buffer(2, arrival(reflection_count, rate) + 1, rate)
  for channel, seed in seeds { buffer.copy_to_channel(dying_noise(seed, rate), channel) }
  buffer
}

// Noise that grows duller as it dies away, as an echo off stone does.
fn dying_noise(seed: Int, sample_rate: F64) -> List<F32> {
  var samples = List.filled(arrival(reflection_count, sample_rate) + 1, F32(0.0))
  var rng = random.new(seed), softened = 0.0
  for reflection in 0..reflection_count {
    part = F64(reflection) / F64(reflection_count)
    softened += (rng.float() - 0.5 - softened) * (0.6 - 0.5 * part)
    strength = (-5.0 * part).exp() * min(part * 80.0, 1.0 - part)
    samples[arrival(reflection, sample_rate)] += F32(softened * strength)
  }

  samples
}

// The sample in which a reflection is heard. It comes at the same time at any sample rate, so every
// device has the same room.
fn arrival(reflection: Int, sample_rate: F64) -> Int {
  (F64(reflection) * sample_rate / reflections_per_second).round().to_int_clamped()
}
