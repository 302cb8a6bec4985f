// However large the crowd, everyone is heard, nobody ducks and nothing clips.
import ../bowl
import ../family { Cook }
import ../part { Part }
import ../round { Round }
import ../voice { Voice }
import ./choir { Bowls, TestChoir, choir_at, crowded_round }
import ./measures { Channel, peak, rate, share, strength, tapered }
import ./tone { Blend }

// A note's strength `after` milliseconds, as a share of a full voice before the crowd's softening.
fn share_heard(round: Round, after: Int, cents: Int) -> F64 {
  var started = copy round
  started.advance(after - 512)
  var choir = TestChoir(started)

  // A tone's swell trails by about 24 ms, so the middle of the recording is that much later.
  choir.sing_on(296)
  first = choir.record(216, :mono)
  softening = choir.softening()
  share(first + choir.record(264, :mono), cents) / softening
}

// Taps out a bowl while the choir sings, and expects that nothing clips until it's over. After the
// taps, the original sings at the times in the bowl that it's wanted for.
fn tap_out_bowl(edit choir: TestChoir, channel: Channel, wants_original: fn(Int) -> Bool) {
  for _ in 0..7 {
    choir.round().press()
    expect peak(choir.record(40, channel)) < 1.0
    choir.round().release()
  }

  while choir.round().turn is not none {
    if choir.listening().sings_original != wants_original(choir.round().time) {
      choir.switch_original()
    }

    expect peak(choir.record(8, channel)) < 1.0
  }
}

test "the oldest of thirteen voices is still heard" {
  var round = crowded_round(6)
  expect share_heard(round, 2500, 900).is_near(0.30, 0.005)
  round.advance(2500)
  expect round.voices().size == 13 and round.voices()[12].generation == 1
}

test "the first cook dies away on the same curve, however many come after her" {
  round = crowded_round(each(1..=13))
  age = round.family.cooks.first_where(cook => cook.generation == 1)?.age else 140_000
  life_left = max(1.0 - F64(age + 4000) / 140_000.0, 0.0)
  expect share_heard(round, 4000, 930).is_near(life_left * life_left, 0.000_5)
}

test "nobody is missing from the unison of any crowd that you can gather" {
  var round = crowded_round(each(0..=15))
  heard_in_all = share_heard(round, 12_000, 1200)
  round.advance(12_000)
  expect heard_in_all.is_near(round.voices().sum(voice => voice.usual_loudness()), 0.001)
}

// Pouring beside every granddaughter gathers 29 voices, so this goes beyond any real crowd.
test "every voice in a crowd of any size is heard at her own loudness, in both ears" {
  set_time_limit(120s)
  voices = List.filled_by(each(1..=32), place => {
    recipe = bowl.recipe_of([30 + 30 * place, 30, 30, 30, 30, 30])
    Voice.of(Cook { generation: 40 - place, recipe, age: 4000 * place }, place, 2500)
  })

  // Overtones would land on other voices' notes, and the unison's blend has none.
  blend = Blend { seconds: 2.0, gain: 1.0, unison: 1.0 }

  // They swell in the first block.
  var choir = choir_at(0)
  _ = choir.sing_block(voices.map(Part.usual), blend)
  block = choir.sing_block(voices.map(Part.usual), blend)
  for channel in [Channel.left, :right] {
    samples = tapered(channel.of(block))
    for voice in voices {
      expect strength(samples, voice.level).is_near(voice.usual_loudness(), 0.002)
    }
  }
}

test "an old voice doesn't duck as you join a crowd" {
  var round = crowded_round(3)
  round.advance(2000)
  var choir = TestChoir(round)
  choir.sing_on(400)
  before = strength(tapered(choir.record(304, :mono)), 900)
  choir.pour(30)
  after = strength(tapered(choir.record(304, :mono)), 900)
  expect before > 0.05 and after > 0.98 * before
}

test "however you pour, and into any crowd, every voice fades gradually and nothing clips" (
  bowls: Bowls,
  presses: [(u8, u8); 8],
) {
  set_time_limit(120s)
  var choir = TestChoir(crowded_round(bowls))
  for (rest, held) in presses {
    choir.expect_gradual(rest)
    choir.round().press()
    choir.expect_gradual(held)
    choir.round().release()
  }
}

test "a crowd of listeners, one after another, doesn't clip" {
  channel = each(Channel.all)
  var round = Round(1)
  for _ in 0..1500 {
    round.press()
    round.advance(100)
    round.release()
  }

  expect round.voices().size > 12
  var choir = TestChoir(round)
  expect peak(choir.record(11_000, channel)) < 1.0
}

test "a full family softens in time, even if you come in with every granddaughter" {
  set_time_limit(120s)
  channel = each(Channel.left, Channel.right)
  delay = each(0, 500)
  var choir = choir_at(140_000)
  for _ in 0..14 {
    choir.sing_on(delay)
    tap_out_bowl(edit choir, channel, _ => false)
  }
}

test "a crowd that comes back all at once doesn't clip" {
  set_time_limit(120s)
  channel = each(Channel.left, Channel.right)
  var choir = TestChoir(crowded_round(14))
  choir.choose(choir.round().family.youngest().generation)
  choir.sing_on(28_000 + each(0, 10_000))
  choir.listening().hear_everyone(choir.round())
  expect peak(choir.record(4000, channel)) < 1.0
}

test "the original doesn't make a growing crowd clip, whenever it comes in" {
  set_time_limit(120s)
  channel = each(Channel.left, Channel.right)
  is_flickering = each(false, true)
  var choir = choir_at(140_000)
  choir.switch_original()

  // If it flickers, it's off for most of each bowl, and comes in with the last handful.
  for _ in 0..14 {
    tap_out_bowl(edit choir, channel, time => not is_flickering or time >= 10_300)
  }
}

test "nothing clips, whatever you choose as you pour into any crowd" (
  bowls: Bowls,
  steps: [(u8, u8); 8],
) {
  set_time_limit(120s)
  var choir = TestChoir(crowded_round(bowls))
  for (choice, rest) in steps {
    cooks = choir.round().family.cooks.map(cook => cook.generation)
    match choice % 4 {
      0 => choir.switch_original()
      1 => choir.round().press()
      2 => choir.round().release()
      else => choir.choose(cooks[Int(choice) / 4 % cooks.size])
    }

    expect peak(choir.record(8 * Int(rest), if rest % 2 == 0 { :left } else { :right })) < 1.0
  }
}
