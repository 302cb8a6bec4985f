// Some voice controls send a bare click, which has no key or pointer behind it. Its click count is
// no guide, as it may have one too. So a click is bare unless a pointer has just been let go, and
// still owes the page its click.

// In milliseconds. A phone may hold a click back, to see whether it's a double tap.
const longest_delay = 500.0

var owed_since: F64? = none

// The whole page calls this, since a phone gives a button the click for a touch that's just beside
// it.
pub fn pointer_left(event: PointerEvent) { @owed_since = event.time_stamp }

// The buttons and the window call this for each of their clicks. Otherwise a bare click that came
// soon after would be taken for the one that was owed.
pub fn click_arrived() { @owed_since = none }

pub fn is_bare(click: PointerEvent) -> Bool {
  since = @owed_since else return true
  click.time_stamp - since >= longest_delay
}
