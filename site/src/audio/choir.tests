// How the tests in this folder work a choir, and the tests of how it follows the page.
import ../bowl
import ../gathering { after_tapping_out }
import ./measures { Channel, peak, pitch, rate }

// Only this file can see inside a `Choir`, so the other files' tests hold one of these.
pub type TestChoir { choir: Choir }

pub fn TestChoir.new(round: Round, sample_rate: F64 = rate) -> TestChoir {
  TestChoir { choir: Choir(round, sample_rate) }
}

pub fn TestChoir.round(self) -> edit Round { @choir.round }

pub fn TestChoir.listening(self) -> edit Listening { @choir.listening }

pub fn TestChoir.parts(self) -> List<Part> { @choir.parts() }

pub fn TestChoir.blend(self, seconds: F64) -> Blend { @choir.blend(seconds) }

pub fn TestChoir.softening(self) -> F64 { @choir.crowd_gain }

pub fn TestChoir.follow(edit self, round: Round?, is_singing: Bool) {
  @choir.follow(round, is_singing)
}

// A block of 128 samples lasts eight milliseconds.
pub fn TestChoir.record(edit self, milliseconds: Int, channel: Channel) -> List<F64> {
  var samples = List<F64>(), block = List.filled(256, F32(0.0))
  for _ in 0..milliseconds / 8 {
    @choir.fill(edit block)
    samples.extend(channel.of(block))
  }

  samples
}

pub fn TestChoir.sing_on(edit self, milliseconds: Int) { _ = @record(milliseconds, :mono) }

// One long block of just these parts, during which the round stands still.
pub fn TestChoir.sing_block(edit self, parts: [Part], blend: Blend) -> List<F32> {
  var block = List.filled(2 * (rate * blend.seconds).to_int_clamped(), F32(0.0))
  @choir.sing(parts, blend, edit block)
  block
}

// Holds the key for this many grams. As on the page, the choir is only told by `follow`.
pub fn TestChoir.pour(edit self, grams: Int) {
  var page = copy @choir.round
  page.press()
  @follow(page, true)
  @sing_on(4 * grams)

  page.advance(4 * grams)
  page.release()
  @follow(page, true)
}

pub fn TestChoir.tune(edit self, grams: Int) {
  var page = copy @choir.round
  page.tune(grams)
  @follow(page, true)
}

// As on the page, the choir is only told by `be_heard_as`.
pub fn TestChoir.choose(edit self, generation: Int) {
  var page = copy @choir.listening
  page.choose(generation, @choir.round)
  @choir.be_heard_as(page)
}

pub fn TestChoir.switch_original(edit self) {
  var page = copy @choir.listening
  page.switch_original()
  @choir.be_heard_as(page)
}

// Between the choir's breaths, nobody loses more than 3% of a full voice in a second.
pub fn TestChoir.expect_gradual(edit self, blocks: Int) {
  for _ in 0..blocks {
    before = copy @choir.tones
    expect peak(@record(8, :mono)) < 1.0
    if not (500 <= @choir.round.time <= 13_200) { continue }
    for generation, tone in before {
      expect tone.gain - (@choir.tones.get(generation)?.gain else 0.0) <= 0.13 * 0.03 * 0.008
    }
  }
}

pub fn choir_at(milliseconds: Int) -> TestChoir {
  var round = Round(1)
  round.advance(milliseconds)
  TestChoir(round)
}

// The first cook has her high notes to herself, since the others descend from your pinches. You
// have tapped out this many bowls in a row.
pub fn crowded_round(bowls: Int) -> Round {
  after_tapping_out(Round(1, gift: bowl.recipe_of([900, 30, 30, 30, 30, 30])), bowls)
}

pub type Bowls = Int where 0 <= it <= 14

test "following the page, when it's in step, doesn't change a sample" {
  channel = each(Channel.all)
  var left_alone = choir_at(14_000), following = choir_at(14_000)
  for _ in 0..15 {
    following.follow(left_alone.round(), true)
    expect following.record(1000, channel) == left_alone.record(1000, channel)
  }
}

test "a round from a finished bowl, or none, doesn't change a sample" {
  stale = each(none, some(choir_at(92_000).round()), some(choir_at(111_999).round()))
  var left_alone = choir_at(122_000), following = choir_at(122_000)
  following.follow(stale, true)
  expect following.record(1000, :mono) == left_alone.record(1000, :mono)
}

test "a paused choir falls silent and keeps its place" {
  channel = each(Channel.all)
  var choir = choir_at(2000)
  choir.sing_on(400)
  choir.follow(copy choir.round(), false)
  choir.sing_on(400)
  expect peak(choir.record(400, channel)) < 0.0001 and choir.round().time == 2400
}

test "after a pause, the choir takes up the same note" {
  var choir = choir_at(2000)
  choir.follow(copy choir.round(), false)
  choir.sing_on(5000)
  choir.follow(copy choir.round(), true)
  choir.sing_on(400)
  expect pitch(choir.record(304, :mono)).is_near(204.0, 0.05)
}

test "the choir keeps time and tune when a block isn't a whole number of milliseconds" {
  device_rate = each(44_100.0, 48_000.0)
  var choir = TestChoir(Round(1), sample_rate: device_rate)

  // `record` and `pitch` count in samples at `rate`, so this plays slower and lower to them.
  stretch = device_rate / rate
  choir.sing_on((11_600.0 * stretch).to_int_clamped())
  samples = choir.record((1000.0 * stretch).to_int_clamped(), :mono)
  expect (pitch(samples) + 1200.0 * stretch.log2()).is_near(1200.0, 0.05)
  expect 12_594 <= choir.round().time <= 12_600
}

test "how you listen never changes the choir's round" {
  var plain = choir_at(0), fussy = choir_at(0)
  for second in 0..60 {
    fussy.choose(second % 4)
    if second % 3 == 0 { fussy.switch_original() }
    if second % 20 == 1 {
      plain.pour(100)
      fussy.pour(100)
    }

    plain.sing_on(1000)
    fussy.sing_on(1000)
    expect fussy.round().voices() == plain.round().voices()
  }
}
