// Plays the performance through the browser.
import browser
import sound
import worker { Kept }
import ../performance
import ./chapel
import ./choir { Choir }

// How far the sound has got. Whatever becomes of the choir, a context goes on keeping time.
type State =
  // Nobody has started the music yet.
  | unasked
  | loading(context: AudioContext, is_retry: Bool)
  | singing(context: AudioContext, output: GainNode)
  // A context that has failed to load the choir never tries again, so the next `wake` replaces it.
  | failed_to_load(context: AudioContext)
  // The browser has no audio thread here, or no sound at all. Nothing comes after this.
  | unsupported(context: AudioContext?)

var state = State.unasked

live audio: AudioContext? = match @state {
  :unasked => none
  :loading(context, _) | :singing(context, _) | :failed_to_load(context) => context
  :unsupported(context) => context
}

// A browser may refuse to run a context at any stage, which doesn't stop the choir from loading.
var was_refused = false

pub type Trouble = unavailable | not_loaded

// What the listener should be told. A failure to load stands until a retry has succeeded.
pub live trouble: Trouble? = if @was_refused or @state is :unsupported(_) {
  :unavailable
} else if @state is :failed_to_load(_) | :loading(_, true) {
  :not_loaded
} else {
  none
}

pub var volume = 80

// In milliseconds. The sound's clock mustn't go back when its context is replaced.
var played_by_earlier_contexts = 0

// A browser allows sound only in answer to a click or a key, so their handlers call this.
pub fn wake() {
  // The sound is only put to rest once in a pause, so nothing may wake it until that's over.
  proved require performance.stage == :playing

  resume()
}

action resume() {
  restart if running

  match @state {
    :unasked if window.supports("AudioContext") => @state = :loading(AudioContext(), false)
    :unasked => @state = :unsupported(none)
    :failed_to_load(spent) => {
      @played_by_earlier_contexts = milliseconds_played()
      close(spent)
      @state = :loading(AudioContext(), true)
    }
    else => {}
  }

  context = @audio else return
  await context.resume() catch _ { @was_refused = true }
}

action close(context: AudioContext) {
  overlap if running

  await context.close()
}

pub fn milliseconds_played() -> Int {
  @played_by_earlier_contexts + (1000.0 * (@audio?.current_time else 0.0)).to_int_clamped()
}

pub fn set_volume(percent: Int) {
  @volume = percent
  if @state is :singing(context, output) {
    output.gain.set_target_at_time(gain(), context.current_time, 0.03)
  }
}

fn gain() -> F64 { (F64(@volume) / 100.0).powi(2) }

// Once the echo has died away, a paused page needn't keep the audio thread busy.
task rest {
  run while performance.stage == :paused

  await sleep(4s)
  context = @audio else return
  await context.suspend()
}

// This runs once for each context. The choir only lasts as long as the task that loaded it.
task sing {
  restart on @audio

  context = @audio else return
  if await load_choir(context) is some((source, choir)) {
    @state = :singing(context, wire_room(context, source))
    await keep_in_step(choir)
  } else if context.supports("audioWorklet") {
    @state = :failed_to_load(context)
  } else {
    @state = :unsupported(context)
  }
}

fn load_choir(context: AudioContext) -> (AudioNode, Kept<Choir>)? {
  (round, listening) = (performance.round, performance.listening)
  sample_rate = context.sample_rate
  await sound.keep(
    context,
    () => Choir(round, sample_rate, listening: listening),
    Choir.fill,
    channels: 2,
  )
}

// Returns the node that sets the volume.
fn wire_room(context: AudioContext, source: AudioNode) -> GainNode {
  output = GainNode(context, gain: gain())
  chapel.surround(context, source).connect(output)
  output.connect(context.destination)
  output
}

// Hands the choir the page's round and listening at every cue, and never returns.
fn keep_in_step(take choir: Kept<Choir>) {
  loop {
    performance.catch_up()
    round = if performance.is_behind { none } else { some(performance.round) }
    (is_playing, cue) = (performance.stage == :playing, performance.cue)
    listening = performance.listening
    bowls_sung = await choir.run((edit it) => {
      it.follow(round, is_playing)
      it.be_heard_as(listening)
      it.bowls_finished()
    })

    if round is some(given) and given.bowls_finished < bowls_sung {
      performance.keep_up_with(bowls_sung)
    }

    await until performance.cue != cue
  }
}
