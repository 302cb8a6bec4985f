// Plays the performance through the browser.
import browser
import sound
import ../performance
import ./chapel
import ./choir { Choir }

pub var is_unavailable = false
pub var has_failed_to_load = false
pub var volume = 80

var audio: AudioContext? = none

// A context that has failed to load the choir never tries again. It still keeps time, until the
// next takes over.
var is_spent = false
var played_by_spent = 0

var output: GainNode? = none

// A browser allows sound only in answer to a click or a key, so their handlers call this.
pub fn wake() {
  // The sound is only put to rest once in a pause, so nothing may wake it until that's over.
  proved require performance.stage == :playing

  resume()
}

action resume() {
  restart if running

  if not window.supports("AudioContext") {
    @is_unavailable = true
    return
  }

  if @is_spent { retire_context() }
  context = @audio else AudioContext()
  @audio = context
  await context.resume() catch _ { @is_unavailable = true }
}

fn retire_context() {
  @played_by_spent = milliseconds_played()
  @is_spent = false
  if @audio.take() is some(context) { close(context) }
}

action close(context: AudioContext) {
  overlap if running

  await context.close()
}

pub fn milliseconds_played() -> Int {
  @played_by_spent + (1000.0 * (@audio?.current_time else 0.0)).to_int_clamped()
}

pub fn set_volume(percent: Int) {
  @volume = percent
  if @output is some(node) {
    node.gain.set_target_at_time(gain(), node.context.current_time, 0.03)
  }
}

fn gain() -> F64 { (F64(@volume) / 100.0).powi(2) }

// Once the echo has died away, a paused page needn't keep the audio thread busy.
task rest {
  run while performance.stage == :paused

  await sleep(4s)
  context = @audio else return
  await context.suspend()
}

task sing {
  run while @audio is not none and not @is_spent

  context = @audio else return
  (opening, sample_rate) = (performance.round, context.sample_rate)
  first_listening = performance.listening
  var (source, choir) = await sound.keep(
    context,
    () => Choir(opening, sample_rate, listening: first_listening),
    Choir.fill,
    channels: 2,
  ) else {
    if context.supports("audioWorklet") {
      @has_failed_to_load = true
      @is_spent = true
    } else {
      @is_unavailable = true
    }

    return
  }

  @has_failed_to_load = false
  node = GainNode(context, gain: gain())
  chapel.surround(context, source).connect(node)
  node.connect(context.destination)
  @output = node

  loop {
    performance.catch_up()
    round = if performance.is_behind { none } else { some(performance.round) }
    (is_playing, cue) = (performance.stage == :playing, performance.cue)
    listening = performance.listening
    bowls_sung = await choir.run((edit it) => {
      it.follow(round, is_playing)
      it.be_heard_as(listening)
      it.bowls_finished()
    })

    if round is some(given) and given.bowls_finished < bowls_sung {
      performance.keep_up_with(bowls_sung)
    }

    await until performance.cue != cue
  }
}
