// The buttons, and the keys and fingers that hold them.
import browser
import icons { Icon }
import ./audio/speaker
import ./bowl { Recipe }
import ./performance
import ./sharing

pub type Grip = space_bar | enter_key | pointer(Int) | bare_click

// In milliseconds. A phone may hold a click back, to see whether it's a double tap.
const longest_click_delay = 500.0

// Flour falls from the first of these going down until the last is let go.
var grips = Set<Grip>()

// When a pointer was let go, until the click that follows.
var pointer_left_at: F64? = none

// Whether the click that's coming is from a mouse or a finger.
var is_pressed_by_hand = false

fn hold(grip: Grip) {
  drop_spent_click()
  if @grips.is_empty() {
    performance.press()
    speaker.wake()
  }

  @grips.add(grip)
}

pub fn hold_key(event: KeyEvent, grip: Grip) {
  if event.ctrl or event.alt or event.meta { return }
  event.prevent_default()
  if not event.repeat { hold(grip) }
}

pub fn let_go(grip: Grip) {
  if not @grips.has(grip) { return }
  @grips.swap_remove(grip)
  if @grips.is_empty() { performance.release() }

  // A phone doesn't allow sound until the first touch has ended.
  if performance.stage == :playing { speaker.wake() }
}

// While another of a mouse's buttons is down, the left one's press or release arrives as a move.
fn follow_left_button(event: PointerEvent) {
  mouse = browser.event_of(event.handle)?.as<MouseEvent>() else return
  has_changed = event.button == 0
  is_over = 0.0 <= event.x <= event.width and 0.0 <= event.y <= event.height
  if mouse.buttons & 1 == 0 {
    if has_changed { expect_click(event) }
    let_go(:pointer(event.id))
  } else if has_changed and is_over {
    // The other button may have gone down elsewhere, and then the release could be missed.
    document.element("button#pour").set_pointer_capture(event.id)
    hold(:pointer(event.id))
  }
}

// This hears the whole page, since a phone gives the button a click for a touch that's just beside
// it.
pub fn expect_click(event: PointerEvent) { @pointer_left_at = event.time_stamp }

// Some voice controls send a click with no key or pointer behind it. One takes hold, and the next
// lets go.
fn click(event: PointerEvent) {
  // Its click count is no guide, as a bare click may have one too.
  if @pointer_left_at.take() is some(time) and event.time_stamp - time < longest_click_delay {
    return
  }

  drop_spent_click()
  if @grips.has(:bare_click) { let_go(:bare_click) } else { hold(:bare_click) }
}

// A bare click's hold also ends with its handful, which may have been since the last frame.
fn drop_spent_click() {
  performance.catch_up()
  if not performance.is_held { let_go(:bare_click) }
}

task end_click_with_handful {
  run while @grips.has(:bare_click) and not performance.is_held

  let_go(:bare_click)
}

// A key that's let go in another window or tab is never reported.
task let_go_on_leaving {
  loop {
    await Window.wait_for(["blur", "visibilitychange"])
    @grips = Set()
    performance.release()
  }
}

// Outside your turn, the arrows scroll the page.
pub fn tune_by_key(event: KeyEvent, direction: Int) {
  if event.ctrl or event.alt or event.meta { return }
  performance.catch_up()
  if not performance.is_your_turn { return }
  event.prevent_default()
  performance.tune(direction * (if event.shift { 10 } else { 1 }))
}

fn play_or_pause() {
  if performance.stage == :playing { return performance.pause() }
  performance.play()
  speaker.wake()
}

pub view Controls() {
  live is_playing = performance.stage == :playing

  <div class="controls">
    <Button class.inviting={not @is_playing} on.press={play_or_pause()}>
      if @is_playing {
        <Icon name={icons.pause}/>"Pause"
      } else {
        <Icon name={icons.play}/>"Listen"
      }
    </Button>
    <PourButton is_inviting={@is_playing}/>
    <div class="tuning">
      <TuneButton label="A gram less" grams={-1} shortcut="ArrowDown" key_cap="↓"/>
      <TuneButton label="A gram more" grams={1} shortcut="ArrowUp" key_cap="↑"/>
    </div>
    <label class="volume">
      <Icon name={if speaker.volume == 0 { icons.volume_x } else { icons.volume_2 }}/>
      <input
        type="range"
        aria-label="Volume"
        min="0"
        max="100"
        value={speaker.volume}
        on.input={speaker.set_volume(value)}
        // Here the arrows set the volume, even in your turn.
        on.keydown={if event.key.starts_with("Arrow") { event.stop_propagation() }}
      />
    </label>
    if performance.round.your_recipe() is some(recipe) { <ShareButton recipe={recipe}/> }
    <Notices/>
  </div>
}

// It's only dimmed, since a disabled button would lose the focus, and the clicks on a stuck page.
view TuneButton(label: Str, grams: Int, shortcut: Str, key_cap: Str) {
  <Button
    aria-keyshortcuts={shortcut}
    aria-disabled={performance.round.turn?.can_tune(grams) != true}
    on.press={performance.tune(grams)}
  >
    {label}
    <kbd aria-hidden="true">{key_cap}</kbd>
  </Button>
}

view ShareButton(recipe: Recipe) {
  <Button class="share" on.press={sharing.copy_link(recipe)}>
    <Icon name={icons.link}/>
    if sharing.outcome == :copied { "Link copied" } else { "Copy a link to your recipe" }
  </Button>
}

view Notices() {
  if speaker.is_unavailable {
    <p role="alert">"This browser can’t make the sound here, so the window plays in silence."</p>
  } else if speaker.has_failed_to_load {
    <p role="alert">
      "The sound couldn’t be loaded. Check your connection, and then press "
      if performance.stage == :playing { "Pause and Listen." } else { "Listen." }
    </p>
  }
  if performance.is_link_broken and performance.stage == :waiting {
    <p role="alert">"The recipe in this link doesn’t add up, so here is Agnes’s instead."</p>
  }
  if sharing.outcome is some(:refused(address)) {
    <p role="alert">
      "This browser wouldn’t copy it, so here it is:"
      <input class="address" aria-label="The link to your recipe" readonly value={address}/>
    </p>
  }
}

view PourButton(is_inviting: Bool) {
  <button
    id="pour"
    aria-label="Hold to pour"
    aria-keyshortcuts="Space"
    class.inviting={is_inviting}
    class.held={not @grips.is_empty()}
    // Neither key may click it, even with Ctrl, Alt or Meta, or that would pass for a bare click.
    on.keydown={
      if event.key != "Enter" { return }
      event.prevent_default()
      hold_key(event, :enter_key)
    }
    on.keyup={if event.key == " " { event.prevent_default() }}
    on.click={click(event)}
    on.pointerdown={if event.button == 0 { hold(:pointer(event.id)) }}
    // With this, the button also keeps a pointer that slides off it.
    on.pointermove={follow_left_button(event)}
    on.pointerup={let_go(:pointer(event.id))}
    on.pointercancel={let_go(:pointer(event.id))}
    on.contextmenu={event.prevent_default()}
  >
    "Hold to pour"
    <kbd>"Space"</kbd>
  </button>
}

// A screen reader's press imitates the mouse, but its `mousedown` has no click count.
pub fn note_press(event: PointerEvent) { @is_pressed_by_hand = event.click_count > 0 }

// After a click or a tap on anything else, Space goes back to pouring. The page stays where it's
// scrolled to.
pub fn return_to_pouring(event: PointerEvent) {
  if @is_pressed_by_hand and event.click_count > 0 {
    document.element("button#pour").focus(prevent_scroll: true)
  }

  @is_pressed_by_hand = false
  @pointer_left_at = none
}

// Space presses this button for someone who reached it by Tab.
pub view Button(children: view(), on.press, ...button) {
  <button
    on.keydown.space={event.stop_propagation()}
    on.mousedown={note_press(event)}
    on.click={
      return_to_pouring(event)
      on.press()
    }
    ...
  >
    children()
  </button>
}
