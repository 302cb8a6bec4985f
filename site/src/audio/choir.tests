// These tests measure the samples that go to the speaker.
import math { tau }

const rate = 16_000.0

fn choir_at(milliseconds: Int) -> Choir {
  var round = Round(1)
  round.advance(milliseconds)
  Choir(round, rate)
}

// The left channel. A block of 128 samples lasts eight milliseconds.
fn Choir.record(edit self, milliseconds: Int) -> List<F64> {
  var samples = List<F64>(), block = List.filled(256, F32(0.0))
  for _ in 0..milliseconds / 8 {
    @fill(edit block)
    for frame in 0..128 { samples.push(F64(block[2 * frame])) }
  }

  samples
}

// The pitch in cents above 264 Hz, by timing the wave as it rises through zero.
fn pitch(samples: [F64]) -> F64 {
  var crossings = List<F64>()
  for i in 1..samples.size {
    (a, b) = (samples[i - 1], samples[i])
    if a < 0.0 <= b { crossings.push(F64(i) - b / (b - a)) }
  }

  period = (crossings[crossings.size - 1] - crossings[0]) / F64(crossings.size - 1)
  1200.0 * (rate / period / 264.0).log2()
}

// The amplitude of the sine at one pitch.
fn strength(samples: [F64], cents: Int) -> F64 {
  step = tau * 264.0 * (F64(cents) / 1200.0).exp2() / rate
  var across = 0.0, up = 0.0
  for i, sample in samples {
    across += sample * (step * F64(i)).cos()
    up += sample * (step * F64(i)).sin()
  }

  2.0 * across.hypot(up) / F64(samples.size)
}

fn power(samples: [F64]) -> F64 { samples.sum(x => x * x) / F64(samples.size) }

fn peak(samples: [F64]) -> F64 {
  var highest = 0.0
  for sample in samples { highest = max(highest, sample.abs()) }
  highest
}

test "each note that's heard is the far edge of its pane, to a twentieth of a cent" {
  var choir = choir_at(1200)
  for pane in choir.round.voices()[0].panes() {
    _ = choir.record(1200)
    expect pitch(choir.record(304)).is_near(F64(pane.to), 0.05)
  }
}

test "two cooks each sing their own note" {
  var choir = choir_at(14_000 + 7000)
  _ = choir.record(1100)
  voices = choir.round.voices()
  samples = choir.record(680)
  expect (voices[0].level - voices[1].level).abs() > 10
  for voice in voices { expect strength(samples, voice.level) > 0.09 }
}

test "the whole choir lands on one pure tone, and nobody cancels anybody" {
  var choir = choir_at(each(1, 4, 30) * 14_000 + 8000)
  _ = choir.record(3400)
  samples = choir.record(1000)
  octave = strength(samples, 1200)
  expect octave * octave / 2.0 > 0.9999 * power(samples)

  loudness = choir.round.voices().sum(voice => voice.loudness())
  expect octave.is_near(0.13 * loudness, 0.01)
}

test "a newcomer never cancels her grandmother on the low note" {
  var choir = choir_at(each(13_000..13_008))
  _ = choir.record(1700)
  expect strength(choir.record(500), 0) > 0.22
}

test "flour hisses while it falls, and not after" {
  var choir = choir_at(1000)
  _ = choir.record(500)
  falling = choir.record(300)
  _ = choir.record(600)
  expect power(treble(falling)) > 20.0 * power(treble(choir.record(300)))
}

fn treble(samples: [F64]) -> List<F64> {
  List.filled_by(samples.size - 2, i => samples[i] - 2.0 * samples[i + 1] + samples[i + 2])
}

test "a full choir never clips, and there's no click as its oldest voice goes" {
  var choir = choir_at(126_000)
  expect 0.2 < peak(choir.record(12_000)) < 0.8
  expect peak(treble(choir.record(3200))) < 0.025
}

test "a paused choir falls silent and keeps its place" {
  var choir = choir_at(2000)
  _ = choir.record(400)
  choir.follow(copy choir.round, false)
  _ = choir.record(400)
  expect peak(choir.record(400)) < 0.0001 and choir.round.time == 2400
}

test "a crowd of listeners, one after another, doesn't clip" {
  var round = Round(1)
  for _ in 0..1500 {
    round.press()
    round.advance(100)
    round.release()
  }

  expect round.voices().size > 12
  var choir = Choir(round, rate)
  expect peak(choir.record(11_000)) < 1.0
}
