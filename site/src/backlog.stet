// What the round still has to catch up on, after the page has been stuck.
import ./round { Round, after_ticks }

// Making up more than this at once would freeze the page. It takes about a twentieth of a second.
const longest_stride = 90_000

pub type Gesture = press | release | tune(grams: Int)

// The gestures wait for the time. The choir has already sung that without them, so the round would
// part from the choir's if they came any sooner.
pub type Backlog { pub readonly time: Int = 0, pub readonly gestures: List<Gesture> = [] }
  claim @time >= 0
  claim if @time == 0 { @gestures.is_empty() }

pub fn Backlog.new() -> Backlog { Backlog {} }

pub fn Backlog.is_empty(self) -> Bool { @time == 0 }

// Whether the listener is holding on, counting the presses and releases that are still waiting.
pub fn Backlog.is_held(self, round: Round) -> Bool {
  latest = @gestures.last_where(gesture => gesture is not :tune(_)) else return round.is_held()
  latest == :press
}

// Moves the round on, unless it's already behind, and keeps whatever time is left over.
pub fn Backlog.pass(edit self, milliseconds: Int, edit round: Round) {
  require milliseconds >= 0

  // No time is lost. Each millisecond has gone to the round, or is still owed to it.
  claim identical(round, after_ticks(old round, old @time + milliseconds - @time))
  claim if old @is_empty() and milliseconds <= 90_000 { @is_empty() }
  claim @gestures == old @gestures

  stride = if @is_empty() { min(milliseconds, longest_stride) } else { 0 }
  round.advance(stride)
  @time += milliseconds - stride
}

pub fn Backlog.perform(edit self, gesture: Gesture, edit round: Round) {
  claim @time == old @time
  claim if not @is_empty() {
    identical(round, old round) and @gestures == old @gestures + [gesture]
  }

  if @is_empty() { gesture.apply(edit round) } else { @gestures.push(gesture) }
}

pub fn Backlog.work_off(edit self, edit round: Round) {
  claim @is_empty() or @time < old @time
  claim if not @is_empty() or old @gestures.is_empty() {
    identical(round, after_ticks(old round, old @time - @time)) and @gestures == old @gestures
  }

  stride = min(@time, longest_stride)
  round.advance(stride)
  if stride < @time {
    @time -= stride
    return
  }

  for gesture in @gestures { gesture.apply(edit round) }
  self = Backlog()
}

fn Gesture.apply(self, edit round: Round) {
  match self {
    :press => round.press()
    :release => round.release()
    :tune(grams) => round.tune(grams)
  }
}
