// What's holding "Hold to pour". Flour falls from the first grip's going down until the last is let
// go.
import ./audio/speaker
import ./performance

pub type Grip = space_bar | enter_key | pointer(Int) | bare_click

var grips = Set<Grip>()
pub live is_gripped = not @grips.is_empty()

// Nothing is kept down after a bare click, so its hold also ends when its handful does.
live is_click_spent = @grips.has(:bare_click) and not performance.is_held

pub fn hold(grip: Grip) {
  drop_spent_click()
  if @grips.is_empty() {
    performance.press()
    speaker.wake()
  }

  @grips.add(grip)
}

pub fn let_go(grip: Grip) {
  if not @grips.has(grip) { return }
  @grips.swap_remove(grip)
  if @grips.is_empty() { performance.release() }

  // A phone doesn't allow sound until the first touch has ended.
  if performance.stage == :playing { speaker.wake() }
}

// One bare click takes hold, and the next lets go.
pub fn take_bare_click() {
  drop_spent_click()
  if @grips.has(:bare_click) { let_go(:bare_click) } else { hold(:bare_click) }
}

fn drop_spent_click() {
  // Its handful may have ended since the last frame.
  performance.catch_up()
  if @is_click_spent { let_go(:bare_click) }
}

task watch_for_spent_click {
  run while @is_click_spent

  drop_spent_click()
}

// A key that's let go in another window or tab is never reported.
task let_go_on_leaving {
  loop {
    await Window.wait_for(["blur", "visibilitychange"])
    @grips = Set()
    performance.release()
  }
}
