// How the tests measure a recording. Nothing here uses the synthesizer's code or its constants, so
// one slip can't change both.
import math { tau }

// The samples in a second of a recording.
pub const rate = 16_000.0

// A device with one speaker plays the average of the two channels.
pub type Channel = left | right | mono

// Picks this channel out of a block, in which left and right samples alternate.
pub fn Channel.of(self, block: [F32]) -> List<F64> {
  List.filled_by(block.size / 2, frame => {
    (left, right) = (F64(block[2 * frame]), F64(block[2 * frame + 1]))
    match self {
      :left => left
      :right => right
      :mono => (left + right) / 2.0
    }
  })
}

// The pitch in cents above 264 Hz, by timing the wave as it rises through zero.
pub fn pitch(samples: [F64]) -> F64 {
  var crossings = List<F64>()
  for i in 1..samples.size {
    (a, b) = (samples[i - 1], samples[i])
    if a < 0.0 <= b { crossings.push(F64(i) - b / (b - a)) }
  }

  period = (crossings[crossings.size - 1] - crossings[0]) / F64(crossings.size - 1)
  1200.0 * (rate / period / 264.0).log2()
}

// The amplitude of the sine at one pitch.
pub fn strength(samples: [F64], cents: Int) -> F64 {
  step = tau * 264.0 * (F64(cents) / 1200.0).exp2() / rate
  var across = 0.0, up = 0.0
  for i, sample in samples {
    across += sample * (step * F64(i)).cos()
    up += sample * (step * F64(i)).sin()
  }

  2.0 * across.hypot(up) / F64(samples.size)
}

// Easing a recording in and out keeps its loud notes out of the measure of a faint one.
pub fn tapered(samples: [F64]) -> List<F64> {
  List.filled_by(samples.size, i => samples[i] * (1.0 - (tau * F64(i) / F64(samples.size)).cos()))
}

// The strength of a note, as a share of a full voice.
pub fn share(samples: [F64], cents: Int) -> F64 { strength(tapered(samples), cents) / 0.13 }

pub fn power(samples: [F64]) -> F64 { samples.sum(x => x * x) / F64(samples.size) }

// Whether nearly all of the sound is one sine, an octave above the low note.
pub fn is_pure_octave(samples: [F64]) -> Bool {
  octave = strength(samples, 1200)
  octave * octave / 2.0 > 0.9999 * power(samples)
}

pub fn peak(samples: [F64]) -> F64 {
  var highest = 0.0
  for sample in samples { highest = max(highest, sample.abs()) }
  highest
}

// This leaves a hiss or a click, and little of the voices.
pub fn treble(samples: [F64]) -> List<F64> {
  List.filled_by(samples.size - 2, i => samples[i] - 2.0 * samples[i + 1] + samples[i + 2])
}

// How sharply the wave bends, which a click would add to.
pub fn roughness(samples: [F64]) -> F64 { peak(treble(treble(samples))) }

// How far the loudness falls, as a share of its highest. It looks at 40 milliseconds at a time.
pub fn shiver(samples: [F64]) -> F64 {
  peaks = List.filled_by(samples.size / 640, i => peak(samples[640 * i..640 * (i + 1)])).sorted()
  1.0 - peaks[0] / peaks[peaks.size - 1]
}
