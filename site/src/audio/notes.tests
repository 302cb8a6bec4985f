// The notes that the family sings, its unison, and the hiss of its flour.
import ./choir { choir_at }
import ./measures { Channel, is_pure_octave, pitch, power, strength, tapered, treble }

test "each note that's heard is the far edge of its pane, to a twentieth of a cent" {
  channel = each(Channel.all)
  var choir = choir_at(1200)
  for pane in choir.round().voices()[0].panes() {
    choir.sing_on(1200)
    expect pitch(choir.record(304, channel)).is_near(F64(pane.to), 0.05)
  }
}

test "a sliding voice is within five cents of the flour that has fallen" {
  // Her first handful is half poured at 1606, which is the middle of the recording.
  var choir = choir_at(1006)
  choir.sing_on(520)
  samples = tapered(choir.record(160, :mono))
  expect strength(samples, 102) > max(strength(samples, 92), strength(samples, 112))
}

test "two cooks each sing their own note" {
  // Agnes has drifted to the left by now, so she's softer on the right.
  (channel, least) = each((Channel.left, 0.09), (Channel.right, 0.055), (Channel.mono, 0.09))
  var choir = choir_at(14_000 + 7000)
  choir.sing_on(1100)
  voices = choir.round().voices()
  samples = choir.record(680, channel)
  expect (voices[0].level - voices[1].level).abs() > 10
  for voice in voices { expect strength(samples, voice.level) > least }
}

test "a newcomer never cancels her grandmother on the low note" {
  (channel, least) = each((Channel.left, 0.22), (Channel.right, 0.2), (Channel.mono, 0.22))
  var choir = choir_at(each(13_000..13_008))
  choir.sing_on(1700)
  expect strength(choir.record(500, channel), 0) > least
}

test "the whole choir lands on one pure tone, and nobody cancels anybody" {
  channel = each(Channel.all)
  var choir = choir_at(each(1, 4, 30) * 14_000 + 8000)
  choir.sing_on(3400)
  samples = choir.record(1000, channel)
  expect is_pure_octave(samples)

  loudness = choir.round().voices().sum(voice => voice.usual_loudness())
  expect strength(samples, 1200).is_near(0.13 * loudness, 0.01)
}

test "flour hisses while it falls, and not after" {
  channel = each(Channel.all)
  var choir = choir_at(1000)
  choir.sing_on(500)
  falling = choir.record(300, channel)
  choir.sing_on(600)
  expect power(treble(falling)) > 20.0 * power(treble(choir.record(300, channel)))
}
