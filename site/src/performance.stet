// The round that's being performed, and the clock that moves it on.
import router
import ./audio/speaker
import ./backlog { Backlog }
import ./bowl { Recipe }
import ./link
import ./listening { Listening }
import ./round { Round }
import ./saving
import ./score
import ./timekeeping

pub type Stage = waiting | playing | paused

pub var stage = Stage.waiting

pub var round =
  Round(Random.below(1_000_000_000), gift: linked_recipe(), yours: saving.listed.recipes)

pub live is_link_broken = router.query("recipe") is not none and linked_recipe() is none

// A change to this is heard at once, even if the round is behind.
pub var listening = Listening()
pub live parts = @listening.parts(@round)
pub live singled_out = @listening.singled_out(@round)

var backlog = Backlog()
pub live is_behind = not @backlog.is_empty()
pub live is_held = @backlog.is_held(@round)
pub live is_your_turn = @round.turn is not none or @backlog.gestures.has(:press)

// This changes whenever the sound should take a fresh copy of the round and the listening.
pub var cue = 0

var caught_up_at = Clock.monotonic()
var sound_counted = 0

fn linked_recipe() -> Recipe? { link.parse(try router.query("recipe")) }

pub fn play() {
  claim @cue != old @cue and @stage == :playing

  catch_up_and_cue()
  @stage = :playing
}

pub fn pause() {
  claim @cue != old @cue and @stage == :paused

  catch_up_and_cue()
  @stage = :paused
  settle_unless_playing()
}

pub fn press() {
  claim @cue != old @cue and @stage == :playing

  play()
  @backlog.perform(:press, edit @round)
}

pub fn release() {
  // Without a cue, her voice would go on climbing past her pane.
  claim @cue != old @cue

  catch_up_and_cue()
  @backlog.perform(:release, edit @round)
}

pub fn tune(grams: Int) {
  claim @cue != old @cue
  claim play never called and speaker.wake never called

  catch_up_and_cue()
  @backlog.perform(:tune(grams), edit @round)
}

pub fn choose_cook(generation: Int) {
  claim @cue != old @cue
  claim Backlog.perform never called

  catch_up_and_cue()
  @listening.choose(generation, @round)
  settle_unless_playing()
}

pub fn hear_everyone() {
  claim @cue != old @cue
  claim Backlog.perform never called

  catch_up_and_cue()
  @listening.hear_everyone(@round)
  settle_unless_playing()
}

pub fn switch_original() {
  claim @cue != old @cue
  claim Backlog.perform never called

  catch_up_and_cue()
  @listening.switch_original()
  settle_unless_playing()
}

// No time passes while the music is stopped, so a change would be left half made.
fn settle_unless_playing() {
  if @stage != :playing { @listening.settle() }
}

// The sound takes its copy once the caller has finished, so it gets the caller's changes too.
fn catch_up_and_cue() {
  next_cue = @cue + 1
  catch_up()
  @cue = next_cue
}

pub fn catch_up() {
  elapsed = (Clock.monotonic() - @caught_up_at).ms()
  @caught_up_at += Duration.from_ms(elapsed)
  sung = speaker.milliseconds_played() - @sound_counted
  @sound_counted += sung
  if @stage == :playing {
    milliseconds = timekeeping.time_to_make_up(elapsed, sung)
    @backlog.pass(milliseconds, edit @round)
    @listening.pass(milliseconds)
  }
}

// The choir won't come back to a bowl that it has finished, so the round has to go to the choir's.
// That's usually a few milliseconds away.
pub fn keep_up_with(bowls_sung: Size) {
  // The round that the choir refused may have had a press in it, so it's always given another.
  claim @cue != old @cue

  catch_up_and_cue()
  bowls_behind = bowls_sung - @round.bowls_finished
  if @is_behind or bowls_behind <= 0 { return }
  @backlog.pass(bowls_behind * score.length - @round.time, edit @round)
}

// Between strides, the page can draw and answer. This goes on during a pause, and in a hidden tab.
task work_off_backlog {
  run while @is_behind

  loop {
    await sleep(1ms)
    @backlog.work_off(edit @round)
    catch_up_and_cue()
  }
}

// The sound has its own clock, which would slowly drift from the page's. This goes on in a hidden
// tab, where there are no frames.
task keep_in_step {
  run while @stage == :playing

  loop {
    await sleep(1s)
    catch_up_and_cue()
  }
}

task keep_time {
  run while @stage == :playing

  loop {
    _ = await Window.next_frame()
    catch_up()
  }
}
