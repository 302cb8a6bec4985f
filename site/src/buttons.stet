// What everything else that can be clicked is made of. After a click or a tap, these hand the focus
// to the pour button, so that Space goes back to pouring. After a press by key or by a screen
// reader, the focus stays.
import ./bare_clicks
import ./keys
import ./pour_button

// Whether the click that's coming is from a mouse or a finger.
var is_pressed_by_hand = false

pub view Button(children: view(), on.press, ...button) {
  <button
    on.keydown={keys.down_on_button(event)}
    on.mousedown={begin_press(event)}
    on.click={
      finish_press(event)
      on.press()
    }
    ...
  >
    children()
  </button>
}

// A picture whose parts can be clicked. It takes no keys, so the page needs buttons that do the
// same.
pub view ClickablePicture(children: view(), on.press: PointerEvent, ...div) {
  <div
    role="presentation"
    on.mousedown={begin_press(event)}
    on.click={
      finish_press(event)
      on.press(event)
    }
    ...
  >
    children()
  </div>
}

// A screen reader's press imitates the mouse, but its `mousedown` has no click count.
fn begin_press(mousedown: PointerEvent) { @is_pressed_by_hand = mousedown.click_count > 0 }

fn finish_press(click: PointerEvent) {
  if @is_pressed_by_hand and click.click_count > 0 { pour_button.take_focus() }
  @is_pressed_by_hand = false
  bare_clicks.click_arrived()
}
