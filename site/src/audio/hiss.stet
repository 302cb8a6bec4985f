// The soft hiss of falling flour, which is noise with its highs and lows taken off.
import math { tau }
import ./tone { approach, mix }

const lowest_hertz = 1500.0
const highest_hertz = 5500.0
const swell_seconds = 0.06

data Band { bright: F64 = 0.0, soft: F64 = 0.0, rumble: F64 = 0.0 }

pub type Hiss { noise: u32 = 1, gain: F64 = 0.0, left: Band = Band {}, right: Band = Band {} }

pub fn Hiss.new() -> Hiss { Hiss {} }

pub fn Hiss.pour(edit self, gain: F64, seconds: F64, edit block: [F32]) {
  frames = block.size / 2
  first_gain = @gain
  @gain = approach(@gain, gain, seconds / swell_seconds)

  high = approach(0.0, 1.0, tau * highest_hertz * seconds / F64(frames))
  low = approach(0.0, 1.0, tau * lowest_hertz * seconds / F64(frames))
  for frame in 0..frames {
    level = mix(first_gain, @gain, F64(frame + 1) / F64(frames))
    left = @next_noise()
    right = @next_noise()
    block[2 * frame] += F32(level * @left.pass(left, low, high))
    block[2 * frame + 1] += F32(level * @right.pass(right, low, high))
  }
}

// Cubing the noise makes it grainy, like powder rather than steam. The generator is a 32-bit one,
// since `random` uses 64-bit numbers, which are slow in a browser.
fn Hiss.next_noise(edit self) -> F64 {
  @noise = @noise *% 1_664_525 +% 1_013_904_223
  even = F64(@noise) / 2_147_483_648.0 - 1.0
  even * even * even
}

fn Band.pass(edit self, sample: F64, low: F64, high: F64) -> F64 {
  @bright = mix(@bright, sample, high)
  @soft = mix(@soft, @bright, high)
  @rumble = mix(@rumble, @soft, low)
  @soft - @rumble
}
