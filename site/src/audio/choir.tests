// These tests measure the samples that go to the speaker.
import ../bowl
import ../family { Cook }
import ../gathering { after_tapping_out, tap_seven_times }
import ../voice { Voice }
import ./measures {
  Channel, is_pure_octave, peak, pitch, power, rate, roughness, share, shiver, strength, tapered,
  treble,
}

fn choir_at(milliseconds: Int) -> Choir {
  var round = Round(1)
  round.advance(milliseconds)
  Choir(round, rate)
}

// A block of 128 samples lasts eight milliseconds.
fn Choir.record(edit self, milliseconds: Int, channel: Channel) -> List<F64> {
  var samples = List<F64>(), block = List.filled(256, F32(0.0))
  for _ in 0..milliseconds / 8 {
    @fill(edit block)
    samples.extend(channel.of(block))
  }

  samples
}

fn Choir.sing_on(edit self, milliseconds: Int) { _ = @record(milliseconds, :mono) }

test "each note that's heard is the far edge of its pane, to a twentieth of a cent" {
  channel = each(Channel.all)
  var choir = choir_at(1200)
  for pane in choir.round.voices()[0].panes() {
    choir.sing_on(1200)
    expect pitch(choir.record(304, channel)).is_near(F64(pane.to), 0.05)
  }
}

test "two cooks each sing their own note" {
  // Agnes has drifted to the left by now, so she's softer on the right.
  (channel, least) = each((Channel.left, 0.09), (Channel.right, 0.055), (Channel.mono, 0.09))
  var choir = choir_at(14_000 + 7000)
  choir.sing_on(1100)
  voices = choir.round.voices()
  samples = choir.record(680, channel)
  expect (voices[0].level - voices[1].level).abs() > 10
  for voice in voices { expect strength(samples, voice.level) > least }
}

test "the whole choir lands on one pure tone, and nobody cancels anybody" {
  channel = each(Channel.all)
  var choir = choir_at(each(1, 4, 30) * 14_000 + 8000)
  choir.sing_on(3400)
  samples = choir.record(1000, channel)
  expect is_pure_octave(samples)

  loudness = choir.round.voices().sum(voice => voice.loudness())
  expect strength(samples, 1200).is_near(0.13 * loudness, 0.01)
}

test "a newcomer never cancels her grandmother on the low note" {
  (channel, least) = each((Channel.left, 0.22), (Channel.right, 0.2), (Channel.mono, 0.22))
  var choir = choir_at(each(13_000..13_008))
  choir.sing_on(1700)
  expect strength(choir.record(500, channel), 0) > least
}

test "flour hisses while it falls, and not after" {
  channel = each(Channel.all)
  var choir = choir_at(1000)
  choir.sing_on(500)
  falling = choir.record(300, channel)
  choir.sing_on(600)
  expect power(treble(falling)) > 20.0 * power(treble(choir.record(300, channel)))
}

test "a full choir never clips, and there's no click as its oldest voice goes" {
  channel = each(Channel.all)
  var choir = choir_at(126_000)
  expect 0.2 < peak(choir.record(12_000, channel)) < 0.8
  expect peak(treble(choir.record(3200, channel))) < 0.025
}

test "a paused choir falls silent and keeps its place" {
  channel = each(Channel.all)
  var choir = choir_at(2000)
  choir.sing_on(400)
  choir.follow(copy choir.round, false)
  choir.sing_on(400)
  expect peak(choir.record(400, channel)) < 0.0001 and choir.round.time == 2400
}

test "a crowd of listeners, one after another, doesn't clip" {
  channel = each(Channel.all)
  var round = Round(1)
  for _ in 0..1500 {
    round.press()
    round.advance(100)
    round.release()
  }

  expect round.voices().size > 12
  var choir = Choir(round, rate)
  expect peak(choir.record(11_000, channel)) < 1.0
}

// Holds the key for this many grams. As on the page, the choir is only told by `follow`.
fn Choir.pour(edit self, grams: Int) {
  var page = copy @round
  page.press()
  @follow(page, true)
  @sing_on(4 * grams)

  page.advance(4 * grams)
  page.release()
  @follow(page, true)
}

test "each handful that you pour is heard at its own weight, beside Agnes's" {
  var choir = choir_at(0)
  for (grams, yours, hers) in [(500, 500, 204), (100, 600, 316), (300, 900, 498)] {
    choir.pour(grams)
    choir.sing_on(1200)
    samples = choir.record(1000, :mono)
    expect strength(samples, yours).is_near(0.128, 0.003)
    expect strength(samples, hers) > 0.1
  }
}

test "following the page, when it's in step, doesn't change a sample" {
  channel = each(Channel.all)
  var left_alone = choir_at(14_000), following = choir_at(14_000)
  for _ in 0..15 {
    following.follow(left_alone.round, true)
    expect following.record(1000, channel) == left_alone.record(1000, channel)
  }
}

test "a round from a finished bowl, or none, doesn't change a sample" {
  stale = each(none, some(choir_at(92_000).round), some(choir_at(111_999).round))
  var left_alone = choir_at(122_000), following = choir_at(122_000)
  following.follow(stale, true)
  expect following.record(1000, :mono) == left_alone.record(1000, :mono)
}

test "after a pause, the choir takes up the same note" {
  var choir = choir_at(2000)
  choir.follow(copy choir.round, false)
  choir.sing_on(5000)
  choir.follow(copy choir.round, true)
  choir.sing_on(400)
  expect pitch(choir.record(304, :mono)).is_near(204.0, 0.05)
}

test "the choir keeps time and tune when a block isn't a whole number of milliseconds" {
  device_rate = each(44_100.0, 48_000.0)
  var choir = Choir(Round(1), device_rate)

  // `record` and `pitch` count in samples at `rate`, so this plays slower and lower to them.
  stretch = device_rate / rate
  choir.sing_on((11_600.0 * stretch).to_int_clamped())
  samples = choir.record((1000.0 * stretch).to_int_clamped(), :mono)
  expect (pitch(samples) + 1200.0 * stretch.log2()).is_near(1200.0, 0.05)
  expect 12_594 <= choir.round.time <= 12_600
}

test "the first cook's note dies away on the fading curve, bowl after bowl, until she's gone" {
  // The rest of the family descends from your pinches, and so leaves her high note to her.
  var round = crowded_round(0)
  tap_seven_times(edit round)

  var age = 0
  while age < 150_000 {
    round.tick()
    age += 1
    for (time, note) in [(3600, 930), (6600, 990), (9600, 1050)] {
      if round.time != time or round.turn is not none { continue }
      var choir = Choir(round, rate)
      choir.sing_on(200)
      samples = tapered(choir.record(480, :mono))

      // This is for the middle of the recording, less the 30 ms by which a tone's swell trails.
      life_left = max(1.0 - F64(age + 200 + 480 / 2 - 30) / 140_000.0, 0.0)
      expect strength(samples, note).is_near(0.13 * life_left * life_left, 0.000_02)
    }
  }
}

test "a sliding voice is within five cents of the flour that has fallen" {
  // Her first handful is half poured at 1606, which is the middle of the recording.
  var choir = choir_at(1006)
  choir.sing_on(520)
  samples = tapered(choir.record(160, :mono))
  expect strength(samples, 102) > max(strength(samples, 92), strength(samples, 112))
}

// One long block of just these parts, during which the round stands still.
fn Choir.sing_block(edit self, parts: [Part], blend: Blend) -> List<F32> {
  var block = List.filled(2 * (rate * blend.seconds).to_int_clamped(), F32(0.0))
  @sing(parts, blend, edit block)
  block
}

// A quarter of a second of one voice by itself, once it has swelled.
fn solo(voice: Voice, channel: Channel) -> List<F64> {
  var choir = choir_at(0)
  blend = Blend { seconds: 0.25, gain: 1.0, unison: 0.0 }
  for _ in 0..2 { _ = choir.sing_block([Part.usual(voice)], blend) }
  channel.of(choir.sing_block([Part.usual(voice)], blend))
}

fn aged(generation: Int, seconds: Int) -> Cook {
  Cook { generation, recipe: Round(1).author.recipe, age: 1000 * seconds }
}

test "an old voice sings the edges of her panes as exactly as a young one" {
  cook = aged(1, each(20, 50, 80, 110, 139))
  for handful in 0..7 {
    voice = Voice.of(cook, 9, 2500 + 1500 * handful)
    expect pitch(solo(voice, :mono)).is_near(F64(voice.panes()[handful].to), 0.05)
  }
}

test "an old voice fades gradually in each ear, whichever side she drifts to" {
  (generation, channel) = (each(1, 2), each(Channel.left, Channel.right))
  levels = List.filled_by(141, seconds => {
    strength(tapered(solo(Voice.of(aged(generation, seconds), 0, 2500), channel)), 204)
  })

  for seconds in 14..140 { expect 0.0 < levels[seconds] - levels[seconds + 1] < 0.02 }
  expect levels[140] == 0.0
}

// You have tapped out this many bowls in a row, each beside a new granddaughter. The first cook has
// her high notes to herself.
fn crowded_round(bowls: Int) -> Round {
  after_tapping_out(Round(1, gift: bowl.recipe_of([900, 30, 30, 30, 30, 30])), bowls)
}

test "an old voice doesn't duck as you join a crowd" {
  var round = crowded_round(3)
  round.advance(2000)
  var choir = Choir(round, rate)
  choir.sing_on(400)
  before = strength(tapered(choir.record(304, :mono)), 900)
  choir.pour(30)
  after = strength(tapered(choir.record(304, :mono)), 900)
  expect before > 0.05 and after > 0.98 * before
}

// Between the choir's breaths, nobody loses more than 3% of a full voice in a second.
fn Choir.expect_gradual(edit self, blocks: Int) {
  for _ in 0..blocks {
    before = copy @tones
    expect peak(@record(8, :mono)) < 1.0
    if not (500 <= @round.time <= 13_200) { continue }
    for generation, tone in before {
      expect tone.gain - (@tones.get(generation)?.gain else 0.0) <= 0.13 * 0.03 * 0.008
    }
  }
}

type Bowls = Int where 0 <= it <= 14

test "however you pour, and into any crowd, every voice fades gradually and nothing clips" (
  bowls: Bowls,
  presses: [(u8, u8); 8],
) {
  set_time_limit(120s)
  var choir = Choir(crowded_round(bowls), rate)
  for (rest, held) in presses {
    choir.expect_gradual(rest)
    choir.round.press()
    choir.expect_gradual(held)
    choir.round.release()
  }
}

// Taps out a bowl while the choir sings, and expects that nothing clips until it's over. After the
// taps, the original sings at the times in the bowl that it's wanted for.
fn Choir.tap_out_bowl(edit self, channel: Channel, wants_original: fn(Int) -> Bool) {
  for _ in 0..7 {
    @round.press()
    expect peak(@record(40, channel)) < 1.0
    @round.release()
  }

  while @round.turn is not none {
    if @listening.sings_original != wants_original(@round.time) { @switch_original() }
    expect peak(@record(8, channel)) < 1.0
  }
}

test "a full family softens in time, even if you come in with every granddaughter" {
  set_time_limit(120s)
  channel = each(Channel.left, Channel.right)
  delay = each(0, 500)
  var choir = choir_at(140_000)
  for _ in 0..14 {
    choir.sing_on(delay)
    choir.tap_out_bowl(channel, _ => false)
  }
}

// A note's strength `after` milliseconds, as a share of a full voice before the crowd's softening.
fn share_heard(round: Round, after: Int, cents: Int) -> F64 {
  var started = copy round
  started.advance(after - 512)
  var choir = Choir(started, rate)

  // A tone's swell trails by about 24 ms, so the middle of the recording is that much later.
  choir.sing_on(296)
  first = choir.record(216, :mono)
  softening = choir.crowd_gain
  share(first + choir.record(264, :mono), cents) / softening
}

test "the oldest of thirteen voices is still heard" {
  var round = crowded_round(6)
  expect share_heard(round, 2500, 900).is_near(0.30, 0.005)
  round.advance(2500)
  expect round.voices().size == 13 and round.voices()[12].generation == 1
}

test "the first cook dies away on the same curve, however many come after her" {
  round = crowded_round(each(1..=13))
  age = round.family.cooks.first_where(cook => cook.generation == 1)?.age else 140_000
  life_left = max(1.0 - F64(age + 4000) / 140_000.0, 0.0)
  expect share_heard(round, 4000, 930).is_near(life_left * life_left, 0.000_5)
}

test "nobody is missing from the unison of any crowd that you can gather" {
  var round = crowded_round(each(0..=15))
  heard_in_all = share_heard(round, 12_000, 1200)
  round.advance(12_000)
  expect heard_in_all.is_near(round.voices().sum(voice => voice.loudness()), 0.001)
}

// Pouring beside every granddaughter gathers 29 voices, so this goes beyond any real crowd.
test "every voice in a crowd of any size is heard at her own loudness, in both ears" {
  set_time_limit(120s)
  voices = List.filled_by(each(1..=32), place => {
    recipe = bowl.recipe_of([30 + 30 * place, 30, 30, 30, 30, 30])
    Voice.of(Cook { generation: 40 - place, recipe, age: 4000 * place }, place, 2500)
  })

  // Overtones would land on other voices' notes, and the unison's blend has none.
  blend = Blend { seconds: 2.0, gain: 1.0, unison: 1.0 }

  // They swell in the first block.
  var choir = choir_at(0)
  _ = choir.sing_block(voices.map(Part.usual), blend)
  block = choir.sing_block(voices.map(Part.usual), blend)
  for channel in [Channel.left, :right] {
    samples = tapered(channel.of(block))
    for voice in voices {
      expect strength(samples, voice.level).is_near(voice.loudness(), 0.002)
    }
  }
}

// As on the page, the choir is only told by `be_heard_as`.
fn Choir.choose(edit self, generation: Int) {
  var page = copy @listening
  page.choose(generation, @round)
  @be_heard_as(page)
}

// The first cook has her high notes to herself, since the others descend from your pinches.
fn choir_with_high_elder(age: Int) -> Choir {
  var round = crowded_round(1)
  round.advance(age - round.family.cooks[2].age)
  Choir(round, rate)
}

// Sings on until everyone is holding her first note.
fn Choir.reach_first_note(edit self) {
  while not (2300 <= @round.time < 2308) { @sing_on(8) }
}

test "a chosen cook is heard in the middle, as a full voice until 70 seconds and then falling" {
  var choir = choir_with_high_elder(each(30_000, 58_000, 86_000, 114_000))
  choir.choose(1)
  choir.sing_on(1000)
  choir.reach_first_note()

  // This is for the middle of the recording, less the 30 ms by which a tone's swell trails.
  age = choir.round.family.cooks[choir.round.family.cooks.size - 1].age + 480 / 2 - 30
  expected = min(F64(140_000 - age) / 70_000.0, 1.0)
  expect share(choir.record(480, each(Channel.all)), 900).is_near(expected, 0.002)
}

test "another cook is heard at a tenth, and at all of her strength once you hear everyone" {
  channel = each(Channel.all)
  var usual = choir_with_high_elder(30_000), lowered = choir_with_high_elder(30_000)
  for expected in [0.1, 1.0] {
    lowered.choose(3)
    usual.reach_first_note()
    lowered.reach_first_note()
    ratio = share(lowered.record(480, channel), 900) / share(usual.record(480, channel), 900)
    expect ratio.is_near(expected, 0.002)
  }
}

test "you're heard as strongly beside a chosen cook as with nobody chosen, even in a crowd" {
  round = crowded_round(each(1, 8))
  shares = [false, true].map(is_chosen => {
    var choir = Choir(round, rate)
    if is_chosen { choir.choose(1) }
    choir.sing_on(1000)
    choir.pour(500)
    choir.sing_on(1000)
    share(choir.record(480, :mono), 500)
  })

  expect shares[0] > 0.5 and shares[1].is_near(shares[0], 0.002)
}

test "the hiss is lowered with the cooks whose flour it is" {
  // Five cooks have begun their first handfuls, and Agnes is yet to.
  hisses = [false, true].map(is_chosen => {
    var choir = choir_at(112_000)
    if is_chosen { choir.choose(1) }
    choir.sing_on(1400)
    power(treble(treble(choir.record(104, :mono))))
  })

  expect (hisses[1] / hisses[0]).is_near(0.1, 0.01)
}

// Six cooks are humming the low note, and the oldest are far to either side.
fn humming_choir() -> Choir {
  var choir = choir_at(70_000)
  choir.sing_on(504)
  choir
}

test "choosing makes no click, however quickly you change your mind" {
  channel = each(Channel.left, Channel.right)
  rest = each(8, 104, 240)
  var choir = humming_choir()
  var samples = choir.record(8, channel)
  for generation in [1, 2, 2] {
    choir.choose(generation)
    samples.extend(choir.record(rest, channel))
  }

  var left_alone = humming_choir()
  expect roughness(samples) <= 1.1 * roughness(left_alone.record(720, channel))
}

test "with a cook singled out, every voice fades gradually until after she has gone" {
  set_time_limit(120s)
  var choir = Choir(crowded_round(each(0, 5)), rate)
  choir.choose(1)
  if each(true, false) { choir.switch_original() }
  choir.sing_on(800)
  choir.expect_gradual(145_000 / 8)
  expect choir.listening.singled_out(choir.round) is none
}

test "a crowd that comes back all at once doesn't clip" {
  set_time_limit(120s)
  channel = each(Channel.left, Channel.right)
  var choir = Choir(crowded_round(14), rate)
  choir.choose(choir.round.family.youngest().generation)
  choir.sing_on(28_000 + each(0, 10_000))
  choir.listening.hear_everyone(choir.round)
  expect peak(choir.record(4000, channel)) < 1.0
}

fn Choir.switch_original(edit self) {
  var page = copy @listening
  page.switch_original()
  @be_heard_as(page)
}

test "the original is heard in the middle as a full voice, and lands with ten cooks on one pure tone" {
  channel = each(Channel.all)
  var round = Round(1, gift: bowl.recipe_of([100, 200, 100, 200, 100, 260]))
  round.advance(180_000)
  var choir = Choir(round, rate)
  choir.switch_original()
  if each(true, false) { choir.choose(8) }
  choir.sing_on(4200)

  // Its first note is too near the cooks' to measure in the crowd.
  var alone = copy choir
  samples = channel.of(alone.sing_block(choir.parts()[10..], choir.blend(0.25)))
  expect strength(tapered(samples), 100).is_near(0.13, 0.0005)
  expect pitch(samples).is_near(100.0, 0.05)

  choir.sing_on(9200)
  unison = choir.record(1000, channel)
  expect choir.parts().size == 11 and is_pure_octave(unison)
  expect strength(unison, 1200).is_near(0.13 * choir.parts().sum(part => part.loudness()), 0.005)
}

test "the original comes and goes without a click, and leaves the music as it was" {
  channel = each(Channel.left, Channel.right)
  var choir = humming_choir(), left_alone = humming_choir()
  var samples = choir.record(8, channel)
  for rest in [each(8, 104), 616] {
    choir.switch_original()
    samples.extend(choir.record(rest, channel))
  }

  usual = left_alone.record(8 * samples.size / 128, channel)
  expect roughness(samples) <= 1.1 * roughness(usual)
  choir.sing_on(400)
  left_alone.sing_on(400)
  expect choir.record(2000, channel) == left_alone.record(2000, channel)
}

test "the original isn't cut off if you pause just as it's going" {
  var choir = choir_at(0)
  choir.switch_original()
  choir.sing_on(800)
  var samples = choir.record(104, :mono)
  usual = roughness(samples)
  choir.switch_original()
  choir.listening.settle()
  choir.follow(none, false)
  samples.extend(choir.record(400, :mono))
  expect roughness(samples) < 10.0 * usual
}

test "the original doesn't make a growing crowd clip, whenever it comes in" {
  set_time_limit(120s)
  channel = each(Channel.left, Channel.right)
  is_flickering = each(false, true)
  var choir = choir_at(140_000)
  choir.switch_original()

  // If it flickers, it's off for most of each bowl, and comes in with the last handful.
  for _ in 0..14 {
    choir.tap_out_bowl(channel, time => not is_flickering or time >= 10_300)
  }
}

test "nothing clips, whatever you choose as you pour into any crowd" (
  bowls: Bowls,
  steps: [(u8, u8); 8],
) {
  set_time_limit(120s)
  var choir = Choir(crowded_round(bowls), rate)
  for (choice, rest) in steps {
    cooks = choir.round.family.cooks.map(cook => cook.generation)
    match choice % 4 {
      0 => choir.switch_original()
      1 => choir.round.press()
      2 => choir.round.release()
      else => choir.choose(cooks[Int(choice) / 4 % cooks.size])
    }

    expect peak(choir.record(8 * Int(rest), if rest % 2 == 0 { :left } else { :right })) < 1.0
  }
}

test "how you listen never changes the choir's round" {
  var plain = choir_at(0), fussy = choir_at(0)
  for second in 0..60 {
    fussy.choose(second % 4)
    if second % 3 == 0 { fussy.switch_original() }
    if second % 20 == 1 {
      plain.pour(100)
      fussy.pour(100)
    }

    plain.sing_on(1000)
    fussy.sing_on(1000)
    expect fussy.round.voices() == plain.round.voices()
  }
}

fn Choir.tune(edit self, grams: Int) {
  var page = copy @round
  page.tune(grams)
  @follow(page, true)
}

// You have poured this much, and Agnes has reached her first note, of 204 cents.
fn choir_beside_agnes(grams: Int) -> Choir {
  var choir = choir_at(0)
  choir.pour(grams)
  choir.sing_on(2000)
  choir
}

test "tuning to Agnes's note stops the shiver, and neither of you cancels the other" {
  var choir = choir_beside_agnes(200)
  expect shiver(choir.record(2000, :mono)) > 0.5
  choir.sing_on(each(0, 360, 720, 1080))
  for _ in 0..4 { choir.tune(1) }
  choir.sing_on(304)
  expect shiver(choir.record(2000, :mono)) < 0.03
  samples = choir.record(1000, :mono)
  expect pitch(samples).is_near(204.0, 0.05) and strength(samples, 204) > 0.23
}

test "your voice follows a change at once, and Agnes's stays" {
  grams = each(-10, -1, 1, 10)
  var choir = choir_beside_agnes(900)
  choir.tune(grams)
  samples = tapered(choir.record(160, :mono))
  for note in [900 + grams, 204] {
    expect strength(samples, note) > max(strength(samples, note - 1), strength(samples, note + 1))
  }
}

test "tuning makes no click, even with a key held down across Agnes's note" {
  channel = each(Channel.left, Channel.right)
  grams = each(-10, -1, 1, 10)
  var choir = choir_beside_agnes(204 - 6 * grams)
  var samples = choir.record(8, channel)
  for _ in 0..12 {
    choir.tune(grams)
    samples.extend(choir.record(32, channel))
  }

  // Two voices are at their roughest when they're in step, on the highest of those notes.
  var left_alone = choir_beside_agnes(204 + 6 * grams.abs())
  expect roughness(samples) <= 1.1 * roughness(left_alone.record(2000, channel))
}

test "a note that you tune in a pause is silent until the choir takes it up" {
  var choir = choir_beside_agnes(900)
  var page = copy choir.round
  choir.follow(page, false)
  choir.sing_on(400)
  page.tune(-2)
  choir.follow(page, false)
  expect peak(choir.record(400, :mono)) < 0.0001
  choir.follow(page, true)
  samples = tapered(choir.record(1000, :mono))
  expect strength(samples, 898) > max(strength(samples, 897), strength(samples, 899))
}
