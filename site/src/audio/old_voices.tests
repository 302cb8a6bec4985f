// How a voice sounds as it grows old and goes.
import ../family { Cook }
import ../gathering { tap_seven_times }
import ../part { Part }
import ../round { Round }
import ../voice { Voice }
import ./choir { TestChoir, choir_at, crowded_round }
import ./measures { Channel, peak, pitch, rate, strength, tapered, treble }
import ./tone { Blend }

fn aged(generation: Int, seconds: Int) -> Cook {
  Cook { generation, recipe: Round(1).author.recipe, age: 1000 * seconds }
}

// A quarter of a second of one voice by itself, once it has swelled.
fn solo(voice: Voice, channel: Channel) -> List<F64> {
  var choir = choir_at(0)
  blend = Blend { seconds: 0.25, gain: 1.0, unison: 0.0 }
  for _ in 0..2 { _ = choir.sing_block([Part.usual(voice)], blend) }
  channel.of(choir.sing_block([Part.usual(voice)], blend))
}

test "the first cook's note dies away on the fading curve, bowl after bowl, until she's gone" {
  // The rest of the family descends from your pinches, and so leaves her high note to her.
  var round = crowded_round(0)
  tap_seven_times(edit round)

  var age = 0
  while age < 150_000 {
    round.tick()
    age += 1
    for (time, note) in [(3600, 930), (6600, 990), (9600, 1050)] {
      if round.time != time or round.turn is not none { continue }
      var choir = TestChoir(round)
      choir.sing_on(200)
      samples = tapered(choir.record(480, :mono))

      // This is for the middle of the recording, less the 30 ms by which a tone's swell trails.
      life_left = max(1.0 - F64(age + 200 + 480 / 2 - 30) / 140_000.0, 0.0)
      expect strength(samples, note).is_near(0.13 * life_left * life_left, 0.000_02)
    }
  }
}

test "an old voice sings the edges of her panes as exactly as a young one" {
  cook = aged(1, each(20, 50, 80, 110, 139))
  for handful in 0..7 {
    voice = Voice.of(cook, 9, 2500 + 1500 * handful)
    expect pitch(solo(voice, :mono)).is_near(F64(voice.panes()[handful].to), 0.05)
  }
}

test "an old voice fades gradually in each ear, whichever side she drifts to" {
  (generation, channel) = (each(1, 2), each(Channel.left, Channel.right))
  levels = List.filled_by(141, seconds => {
    strength(tapered(solo(Voice.of(aged(generation, seconds), 0, 2500), channel)), 204)
  })

  for seconds in 14..140 { expect 0.0 < levels[seconds] - levels[seconds + 1] < 0.02 }
  expect levels[140] == 0.0
}

test "a full choir never clips, and there's no click as its oldest voice goes" {
  channel = each(Channel.all)
  var choir = choir_at(126_000)
  expect 0.2 < peak(choir.record(12_000, channel)) < 0.8
  expect peak(treble(choir.record(3200, channel))) < 0.025
}
