// Turns a round into samples. It runs on the audio thread, and moves its own copy of the round on,
// so a busy or hidden page can't make it stumble.
import ../fading
import ../listening { Listening }
import ../part { Part }
import ../round { Round }
import ../score
import ../voice { original_generation }
import ./hiss { Hiss }
import ./tone { Blend, Tone, mix }

const voice_gain = 0.13

// Someone who pours in every round can gather more than this many full voices' worth of sound. They
// all sing more softly then, so as not to overload the speaker.
const largest_crowd = 5.0

// A newcomer arrives all at once, but the others make room for her no faster than they fade.
const softening_per_second = 0.015

// A tone this faint can stop without a click.
const faintest_gain = 1e-6

pub type Choir {
  sample_rate: F64,
  round: Round,
  listening: Listening,
  crowd_gain: F64,
  // This is kept ready too, since the original comes in much faster than the crowd can soften.
  gain_with_original: F64,
  is_singing: Bool = true,
  spare_milliseconds: F64 = 0.0,
  tones: Map<Int, Tone> = Map(),
  hiss: Hiss = Hiss(),
}

pub fn Choir.new(round: Round, sample_rate: F64, listening: Listening = Listening()) -> Choir {
  crowd = crowd_in(listening.parts(round))
  Choir {
    sample_rate,
    round,
    listening,
    crowd_gain: gain_for_crowd(crowd),
    gain_with_original: gain_for_crowd(crowd + 1.0),
  }
}

// It hasn't returned to a bowl that it had finished.
spec fn Choir.never_went_back(self, earlier: Choir) -> Bool {
  @round.bowls_finished >= earlier.round.bowls_finished
}

pub fn Choir.bowls_finished(self) -> Size { @round.bowls_finished }

// The page has no round to give while it's catching up.
pub fn Choir.follow(edit self, round: Round?, is_singing: Bool) {
  claim @never_went_back(old self)

  // It takes the page's round, and its tones carry on from where they were, so there's no click.
  // If that round is in a bowl that's over, the choir sings on undisturbed.
  claim if round is some(given) and given.bowls_finished >= old @round.bowls_finished {
    identical(self, Choir { ..old self, round: given, is_singing })
  } else {
    identical(self, Choir { ..old self, is_singing })
  }

  if round is some(given) and given.bowls_finished >= @round.bowls_finished { @round = given }
  @is_singing = is_singing
}

// This doesn't wait for the page to catch up, as a round has to.
pub fn Choir.be_heard_as(edit self, listening: Listening) {
  claim identical(self, Choir { ..old self, listening })

  @listening = listening
}

// Fills a block in which left and right samples alternate.
pub fn Choir.fill(edit self, edit block: [F32]) {
  claim @never_went_back(old self)

  seconds = F64(block.size / 2) / @sample_rate
  if @is_singing { @keep_time(seconds) }

  parts = @parts()
  @make_room(parts, seconds)
  blend = @blend(seconds)
  block.fill(0.0)
  @sing(parts, blend, edit block)

  pouring = parts.sum(part => if part.voice.is_pouring { part.heard_loudness() } else { 0.0 })
  @hiss.pour(0.9 * pouring.sqrt() * blend.gain, seconds, edit block)
}

fn Choir.keep_time(edit self, seconds: F64) {
  due = @spare_milliseconds + 1000.0 * seconds
  milliseconds = due.floor().to_int_clamped()
  @round.advance(milliseconds)
  @listening.pass(milliseconds)
  @spare_milliseconds = due - due.floor()
}

// A tone trails its part, so the original's needs a moment more to die away.
fn Choir.parts(self) -> List<Part> {
  var parts = @listening.parts(@round)
  is_ringing = (@tones.get(original_generation)?.gain else 0.0) > faintest_gain
  if is_ringing and not parts.any(part => part.voice.is_original()) {
    parts.push(@listening.original_part(@round))
  }

  parts
}

// The cooks count at their usual strengths, since those who are lowered may come back at any
// moment.
fn crowd_in(parts: [Part]) -> F64 {
  parts.sum(part => if part.voice.is_original() { 0.0 } else { part.voice.usual_loudness() })
}

fn gain_for_crowd(crowd: F64) -> F64 { largest_crowd / max(crowd, largest_crowd) }

fn Choir.make_room(edit self, parts: [Part], seconds: F64) {
  step = softening_per_second * seconds
  crowd = crowd_in(parts)
  @crowd_gain = gain_for_crowd(crowd).clamp(@crowd_gain - step, @crowd_gain + step)
  @gain_with_original =
    gain_for_crowd(crowd + 1.0).clamp(@gain_with_original - step, @gain_with_original + step)
}

fn Choir.blend(self, seconds: F64) -> Blend {
  softening = mix(@crowd_gain, @gain_with_original, fading.fraction(@listening.original_strength()))
  gain = voice_gain * softening * score.breath(@round.time)
  Blend { seconds, gain: if @is_singing { gain } else { 0.0 }, unison: score.unison(@round.time) }
}

fn Choir.sing(edit self, parts: [Part], blend: Blend, edit block: [F32]) {
  // However large the crowd, every voice is sung.
  claim every part in parts { Tone.sing(part: part) called }

  @tones.retain((generation, _) => parts.any(part => part.voice.generation == generation))
  var leading_phases = Map<Int, F64>()
  for part in parts {
    voice = part.voice
    edit tone = @tones.get_or_insert(voice.generation, Tone(voice))
    leading_phase = leading_phases.get_or_insert(voice.level, tone.phase)
    tone.sing(part, leading_phase, blend, edit block)
  }
}
