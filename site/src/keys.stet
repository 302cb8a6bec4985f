// What each key does. A key goes first to the control that has the focus, and then to the page,
// unless the control keeps it.
import ./grips { Grip }
import ./performance

pub fn down_on_page(event: KeyEvent) {
  match event.key {
    " " => hold(event, :space_bar)
    "ArrowUp" => tune(event, 1)
    "ArrowDown" => tune(event, -1)
    "Escape" => performance.hear_everyone()
    else => return
  }
}

// The focus may have moved since the key went down, so it's the page that lets go.
pub fn up_on_page(event: KeyEvent) {
  if event.key == " " { grips.let_go(:space_bar) }
  if event.key == "Enter" { grips.let_go(:enter_key) }
}

// Enter holds the pour button too. Neither it nor Space may click it, even with Ctrl, Alt or Meta,
// or that would pass for a bare click.
pub fn down_on_pour_button(event: KeyEvent) {
  if event.key != "Enter" { return }
  event.prevent_default()
  hold(event, :enter_key)
}

pub fn up_on_pour_button(event: KeyEvent) {
  if event.key == " " { event.prevent_default() }
}

// Space presses any other button that has the focus, and only pours if Shift is down.
pub fn down_on_button(event: KeyEvent) {
  if event.key == " " and not event.shift { event.stop_propagation() }
}

// Here the arrows set the volume, even in your turn.
pub fn down_on_slider(event: KeyEvent) {
  if event.key.starts_with("Arrow") { event.stop_propagation() }
}

fn hold(event: KeyEvent, grip: Grip) {
  if is_for_browser(event) { return }
  event.prevent_default()
  if not event.repeat { grips.hold(grip) }
}

// Outside your turn, the arrows scroll the page.
fn tune(event: KeyEvent, direction: Int) {
  if is_for_browser(event) { return }
  performance.catch_up()
  if not performance.is_your_turn { return }
  event.prevent_default()
  performance.tune(direction * (if event.shift { 10 } else { 1 }))
}

fn is_for_browser(event: KeyEvent) -> Bool { event.ctrl or event.alt or event.meta }
