// How it sounds to single out a cook, and to switch on the original.
import ../bowl
import ../round { Round }
import ./choir { TestChoir, choir_at, crowded_round }
import ./measures {
  Channel, is_pure_octave, pitch, power, rate, roughness, share, strength, tapered, treble,
}

// The first cook has her high notes to herself, since the others descend from your pinches.
fn choir_with_high_elder(age: Int) -> TestChoir {
  var round = crowded_round(1)
  round.advance(age - round.family.cooks[2].age)
  TestChoir(round)
}

// Six cooks are humming the low note, and the oldest are far to either side.
fn humming_choir() -> TestChoir {
  var choir = choir_at(70_000)
  choir.sing_on(504)
  choir
}

// Sings on until everyone is holding her first note.
fn reach_first_note(edit choir: TestChoir) {
  while not (2300 <= choir.round().time < 2308) { choir.sing_on(8) }
}

test "a chosen cook is heard in the middle, as a full voice until 70 seconds and then falling" {
  var choir = choir_with_high_elder(each(30_000, 58_000, 86_000, 114_000))
  choir.choose(1)
  choir.sing_on(1000)
  reach_first_note(edit choir)

  // This is for the middle of the recording, less the 30 ms by which a tone's swell trails.
  age = choir.round().family.cooks[choir.round().family.cooks.size - 1].age + 480 / 2 - 30
  expected = min(F64(140_000 - age) / 70_000.0, 1.0)
  expect share(choir.record(480, each(Channel.all)), 900).is_near(expected, 0.002)
}

test "another cook is heard at a tenth, and at all of her strength once you hear everyone" {
  channel = each(Channel.all)
  var usual = choir_with_high_elder(30_000), lowered = choir_with_high_elder(30_000)
  for expected in [0.1, 1.0] {
    lowered.choose(3)
    reach_first_note(edit usual)
    reach_first_note(edit lowered)
    ratio = share(lowered.record(480, channel), 900) / share(usual.record(480, channel), 900)
    expect ratio.is_near(expected, 0.002)
  }
}

test "you're heard as strongly beside a chosen cook as with nobody chosen, even in a crowd" {
  round = crowded_round(each(1, 8))
  shares = [false, true].map(is_chosen => {
    var choir = TestChoir(round)
    if is_chosen { choir.choose(1) }
    choir.sing_on(1000)
    choir.pour(500)
    choir.sing_on(1000)
    share(choir.record(480, :mono), 500)
  })

  expect shares[0] > 0.5 and shares[1].is_near(shares[0], 0.002)
}

test "the hiss is lowered with the cooks whose flour it is" {
  // Five cooks have begun their first handfuls, and Agnes is yet to.
  hisses = [false, true].map(is_chosen => {
    var choir = choir_at(112_000)
    if is_chosen { choir.choose(1) }
    choir.sing_on(1400)
    power(treble(treble(choir.record(104, :mono))))
  })

  expect (hisses[1] / hisses[0]).is_near(0.1, 0.01)
}

test "choosing makes no click, however quickly you change your mind" {
  channel = each(Channel.left, Channel.right)
  rest = each(8, 104, 240)
  var choir = humming_choir()
  var samples = choir.record(8, channel)
  for generation in [1, 2, 2] {
    choir.choose(generation)
    samples.extend(choir.record(rest, channel))
  }

  var left_alone = humming_choir()
  expect roughness(samples) <= 1.1 * roughness(left_alone.record(720, channel))
}

test "with a cook singled out, every voice fades gradually until after she has gone" {
  set_time_limit(120s)
  var choir = TestChoir(crowded_round(each(0, 5)))
  choir.choose(1)
  if each(true, false) { choir.switch_original() }
  choir.sing_on(800)
  choir.expect_gradual(145_000 / 8)
  expect choir.listening().singled_out(choir.round()) is none
}

test "the original is heard in the middle as a full voice, and lands with ten cooks on one pure tone" {
  channel = each(Channel.all)
  var round = Round(1, gift: bowl.recipe_of([100, 200, 100, 200, 100, 260]))
  round.advance(180_000)
  var choir = TestChoir(round)
  choir.switch_original()
  if each(true, false) { choir.choose(8) }
  choir.sing_on(4200)

  // Its first note is too near the cooks' to measure in the crowd.
  var alone = copy choir
  samples = channel.of(alone.sing_block(choir.parts()[10..], choir.blend(0.25)))
  expect strength(tapered(samples), 100).is_near(0.13, 0.0005)
  expect pitch(samples).is_near(100.0, 0.05)

  choir.sing_on(9200)
  unison = choir.record(1000, channel)
  expect choir.parts().size == 11 and is_pure_octave(unison)
  expect strength(unison, 1200)
    .is_near(0.13 * choir.parts().sum(part => part.heard_loudness()), 0.005)
}

test "the original comes and goes without a click, and leaves the music as it was" {
  channel = each(Channel.left, Channel.right)
  var choir = humming_choir(), left_alone = humming_choir()
  var samples = choir.record(8, channel)
  for rest in [each(8, 104), 616] {
    choir.switch_original()
    samples.extend(choir.record(rest, channel))
  }

  usual = left_alone.record(8 * samples.size / 128, channel)
  expect roughness(samples) <= 1.1 * roughness(usual)
  choir.sing_on(400)
  left_alone.sing_on(400)
  expect choir.record(2000, channel) == left_alone.record(2000, channel)
}

test "the original isn't cut off if you pause just as it's going" {
  var choir = choir_at(0)
  choir.switch_original()
  choir.sing_on(800)
  var samples = choir.record(104, :mono)
  usual = roughness(samples)
  choir.switch_original()
  choir.listening().settle()
  choir.follow(none, false)
  samples.extend(choir.record(400, :mono))
  expect roughness(samples) < 10.0 * usual
}
