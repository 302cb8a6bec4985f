import test_tabs { BrowserTab, css, wait }
import ./helpers { bare_click, opened, playing, pour, rows, sparingly, weight }

with test_tabs

test "holding Space pours, from the first screen or after a click on Listen" {
  set_time_limit(120s)
  tab = if each(true, false) { opened() } else { playing() }
  pour(tab, [100, 250])
  expect weight(tab) == "350 g" and tab.is_visible("Pause")
}

test "a key that repeats doesn't start another handful" {
  set_time_limit(120s)
  tab = playing()
  tab.key_down("space")
  wait(5s)
  tab.key_repeat("space")
  wait(1s)
  expect weight(tab) == "1020 g"
}

test "Enter holds the button too" {
  set_time_limit(120s)
  tab = playing()
  tab.key_down("enter")
  wait(600ms)
  tab.key_up("enter")
  wait(1s)
  expect weight(tab) == "150 g"
}

test "a pointer that slides off the button pours until it's let go" {
  set_time_limit(120s)
  tab = playing()
  tab.hover("Hold to pour")
  tab.pointer_down()
  tab.point_at(css("h1"), 5, 5)
  wait(1s)
  tab.pointer_up()
  wait(1s)
  expect weight(tab) == "250 g"
}

test "a touch that's interrupted stops pouring" {
  set_time_limit(120s)
  tab = playing()
  tab.finger_down("Hold to pour", 30, 20)
  wait(1s)
  tab.cancel_touch()
  wait(1s)
  expect weight(tab) == "250 g"
}

test "a key and a pointer together pour one handful" {
  set_time_limit(120s)
  tab = playing()
  tab.hover("Hold to pour")
  tab.pointer_down()
  wait(400ms)
  tab.key_down("space")
  tab.pointer_up()
  wait(400ms)
  tab.key_up("space")
  wait(1s)
  expect weight(tab) == "200 g"
}

test "two fingers pour one handful, from the first going down until the last is lifted" {
  set_time_limit(120s)
  tab = opened()
  tab.finger_down("Hold to pour", 30, 20, finger: 1)
  wait(400ms)
  tab.finger_down("Hold to pour", 60, 20, finger: 2)
  wait(400ms)
  tab.finger_up(finger: 1)
  wait(400ms)
  tab.finger_up(finger: 2)
  wait(1s)
  expect rows(tab)[0] == "You 300 · · · · · · 300"
}

test "a pause stops the flour, letting go doesn't end the pause, and the next handful does" {
  set_time_limit(120s)
  tab = playing()
  tab.key_down("space")
  wait(400ms)
  tab.click("Pause")
  wait(2s)
  tab.key_up("space")
  expect rows(tab)[0] == "You 100 · · · · · · 100" and tab.is_visible("Listen")
  pour(tab, [200])
  expect rows(tab)[0] == "You 100 200 · · · · · 300" and tab.is_visible("Pause")
}

test "leaving the tab lets go of the key" {
  set_time_limit(120s)
  tab = playing()
  tab.key_down("space")
  wait(400ms)
  tab.hide()
  wait(2s)
  tab.show()
  tab.key_repeat("space")
  wait(1s)
  expect weight(tab) == "100 g"
}

test "Space presses Pause for someone who has tabbed to it" {
  set_time_limit(120s)
  tab = playing()
  wait(2.5s)
  tab.press_in("Pause", "space")
  wait(5s)
  expect tab.is_visible("Listen") and weight(tab) == "204 g"
}

test "a bare click takes hold, and the next lets go" {
  set_time_limit(120s)
  tab = if each(true, false) { opened() } else { playing() }

  // The detail is the click's count. Without one, the test's is 1.
  detail: Str? = each(none, "0")
  tab.fire_event("Hold to pour", "click", detail: detail)
  wait(800ms)
  tab.fire_event("Hold to pour", "click", detail: detail)
  wait(1s)
  expect weight(tab) == "200 g"
}

test "a bare click's hold ends with its handful, so the next click starts another" {
  set_time_limit(120s)
  tab = opened()
  bare_click(tab)
  wait(5s)
  expect weight(tab) == "1020 g" and tab.count(css(".held")) == 0
  bare_click(tab)
  wait(1s)
  expect weight(tab) == "1050 g"
}

test "a quick click of the mouse pours a single pinch" {
  set_time_limit(120s)
  tab = opened()
  tab.click("Hold to pour")
  wait(5s)
  expect weight(tab) == "30 g"
}

type Hand = space | enter | mouse | finger | voice

fn Hand.take_hold(self, tab: BrowserTab) {
  tab.focus("Hold to pour")
  match self {
    :space | :enter => tab.key_down(@name)
    :mouse => {
      tab.hover("Hold to pour")
      tab.pointer_down()
    }
    :finger => tab.finger_down("Hold to pour", 30, 20)
    :voice => bare_click(tab)
  }
}

fn Hand.let_go(self, tab: BrowserTab) {
  match self {
    :space | :enter => tab.key_up(@name)
    :mouse => tab.pointer_up()
    :finger => tab.finger_up()
    :voice => bare_click(tab)
  }
}

test "every way of holding pours just what it held for, straight after any other" {
  set_time_limit(120s)
  tab = sparingly(playing())

  // The strides from hand to hand are 0 to 4, so the five runs try every pair, in both orders.
  var hand = each(0..5)
  for stride, grams in [50, 60, 70, 80, 90, 100] {
    Hand.all[hand].take_hold(tab)
    wait(4ms * grams)
    Hand.all[hand].let_go(tab)
    hand = (hand + stride) % 5
  }

  wait(1s)
  expect rows(tab)[0] == "You 50 60 70 80 90 100 · 450"
}

test "every way of holding starts a handful, once a bare click's has ended" {
  set_time_limit(120s)
  tab = sparingly(playing())
  hand = each(Hand.all)
  bare_click(tab)

  // The flour stopped at 4080, and there's been no frame since.
  wait(4100ms)
  hand.take_hold(tab)
  wait(1s)
  expect rows(tab)[0] == "You 1020 30 · · · · · 1050"
}

test "a key that doesn't pour isn't taken for a bare click" {
  set_time_limit(120s)
  tab = sparingly(opened())
  for key in ["ctrl+enter", "alt+enter", "meta+enter", "ctrl+space", "alt+space", "meta+space"] {
    tab.press_in("Hold to pour", key)
    expect tab.is_visible("Listen")
  }
}

test "a pointer isn't taken for a bare click, even if it doesn't count its clicks" {
  set_time_limit(120s)
  tab = sparingly(opened())
  for event in ["pointerdown", "pointerup"] { tab.fire_event("Hold to pour", event) }
  tab.fire_event("Hold to pour", "click", detail: "0")
  wait(2s)
  expect weight(tab) == "30 g"
}

test "a touch beside the button isn't taken for a bare click, if a phone gives it the click" {
  set_time_limit(120s)
  tab = sparingly(opened())
  tab.fire_event(css(".controls"), "pointerup")
  wait(300ms)
  bare_click(tab)
  expect tab.is_visible("Listen")
}

test "a bare click takes hold straight after a click on a button or the window" {
  set_time_limit(120s)
  tab = sparingly(opened())
  tab.click(each("Sing the original", css("#glass")))
  bare_click(tab)
  wait(1s)
  expect weight(tab) == "250 g"
}

test "the whole page can be worked by bare clicks" {
  set_time_limit(120s)
  tab = sparingly(opened())
  bare_click(tab, "Listen")
  for grams in [100, 200, 100, 200, 100, 260] {
    bare_click(tab)
    wait(4ms * grams)
    bare_click(tab)
    wait(1.5s)
  }

  // The seventh handful is over at once, so the click after it takes hold of the next bowl.
  bare_click(tab)
  wait(1s)
  bare_click(tab)
  expect tab.is_visible("You’re next")
  bare_click(tab)
  expect not tab.is_visible("You’re next")
  bare_click(tab)
  wait(8s)
  expect rows(tab)[..2] == ["You 1020 · · · · · · 1020", "You 100 200 100 200 100 260 240 1200"]

  bare_click(tab, "Pause")
  bare_click(tab, "Copy a link to your recipe")
  expect tab.is_visible("Listen") and tab.is_visible("Link copied")
}
