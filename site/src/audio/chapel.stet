// The stone room that the choir sings in.
import browser
import random

const echo_seconds = 2.6
const echo_gain = 0.5

// Returns a node that carries the source's sound and its echo.
pub fn surround(context: AudioContext, source: AudioNode) -> AudioNode {
  walls = ConvolverNode(context, buffer: echo(context))
  reflected = GainNode(context, gain: echo_gain)
  limiter = DynamicsCompressorNode(context, threshold: -5, knee: 4, ratio: 16)
  source.connect(limiter)
  source.connect(walls)
  walls.connect(reflected)
  reflected.connect(limiter)
  limiter
}

fn echo(context: AudioContext) -> AudioBuffer {
  length = (echo_seconds * context.sample_rate).to_int_clamped(1, 1_000_000)
  buffer = context.create_buffer(2, length, context.sample_rate)
  for channel in 0..2 {
    buffer.copy_to_channel(dying_noise(length, channel), channel)
  }

  buffer
}

// Noise that grows duller as it dies away, as an echo off stone does.
fn dying_noise(length: Int, seed: Int) -> List<F32> {
  var rng = random.new(seed), samples = List<F32>(), softened = 0.0
  for index in 0..length {
    part = F64(index) / F64(length)
    softened += (rng.float() - 0.5 - softened) * (0.6 - 0.5 * part)
    samples.push(F32(softened * (-5.0 * part).exp() * min(part * 80.0, 1.0 - part)))
  }

  samples
}
