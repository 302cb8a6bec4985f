// "Hold to pour", and the mouse and fingers that hold it.
import browser
import ./bare_clicks
import ./grips
import ./keys

pub view PourButton(is_inviting: Bool) {
  <button
    id="pour"
    aria-label="Hold to pour"
    aria-keyshortcuts="Space"
    class.inviting={is_inviting}
    class.held={grips.is_gripped}
    on.keydown={keys.down_on_pour_button(event)}
    on.keyup={keys.up_on_pour_button(event)}
    on.click={
      if bare_clicks.is_bare(event) { grips.take_bare_click() }
      bare_clicks.click_arrived()
    }
    on.pointerdown={if event.button == 0 { grips.hold(:pointer(event.id)) }}
    // With this, the button also keeps a pointer that slides off it.
    on.pointermove={follow_left_button(event)}
    on.pointerup={grips.let_go(:pointer(event.id))}
    on.pointercancel={grips.let_go(:pointer(event.id))}
    on.contextmenu={event.prevent_default()}
  >
    "Hold to pour"
    <kbd>"Space"</kbd>
  </button>
}

// The page stays where it's scrolled to.
pub fn take_focus() { document.element("button#pour").focus(prevent_scroll: true) }

// While another of a mouse's buttons is down, the left one's press or release arrives as a move.
fn follow_left_button(event: PointerEvent) {
  mouse = browser.event_of(event.handle)?.as<MouseEvent>() else return
  has_changed = event.button == 0
  is_over = 0.0 <= event.x <= event.width and 0.0 <= event.y <= event.height
  if mouse.buttons & 1 == 0 {
    if has_changed { bare_clicks.pointer_left(event) }
    grips.let_go(:pointer(event.id))
  } else if has_changed and is_over {
    // The other button may have gone down elsewhere, and then the release could be missed.
    document.element("button#pour").set_pointer_capture(event.id)
    grips.hold(:pointer(event.id))
  }
}
