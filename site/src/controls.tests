import test_tabs { BrowserTab, css, wait }
import ./helpers { bare_click, listening, opened, pour }

with test_tabs

fn weight(tab: BrowserTab) -> Text { tab.texts(css(".weight"))[0] }

test "holding Space pours, from the first screen or after a click on Listen" {
  set_time_limit(120s)
  tab = if each(true, false) { opened() } else { listening() }
  pour(tab, [100, 250])
  expect weight(tab) == "350 g" and tab.is_visible("Pause")
}

test "a key that repeats doesn't start another handful" {
  set_time_limit(120s)
  tab = listening()
  tab.key_down("space")
  wait(5s)
  tab.key_repeat("space")
  wait(1s)
  expect weight(tab) == "1020 g"
}

test "Enter holds the button too" {
  set_time_limit(120s)
  tab = listening()
  tab.key_down("enter")
  wait(600ms)
  tab.key_up("enter")
  wait(1s)
  expect weight(tab) == "150 g"
}

test "a pointer that slides off the button pours until it's let go" {
  set_time_limit(120s)
  tab = listening()
  tab.hover("Hold to pour")
  tab.pointer_down()
  tab.point_at(css("h1"), 5, 5)
  wait(1s)
  tab.pointer_up()
  wait(1s)
  expect weight(tab) == "250 g"
}

test "a touch that's interrupted stops pouring" {
  set_time_limit(120s)
  tab = listening()
  tab.finger_down("Hold to pour", 30, 20)
  wait(1s)
  tab.cancel_touch()
  wait(1s)
  expect weight(tab) == "250 g"
}

test "a key and a pointer together pour one handful" {
  set_time_limit(120s)
  tab = listening()
  tab.hover("Hold to pour")
  tab.pointer_down()
  wait(400ms)
  tab.key_down("space")
  tab.pointer_up()
  wait(400ms)
  tab.key_up("space")
  wait(1s)
  expect weight(tab) == "200 g"
}

test "leaving the tab lets go of the key" {
  set_time_limit(120s)
  tab = listening()
  tab.key_down("space")
  wait(400ms)
  tab.hide()
  wait(2s)
  tab.show()
  tab.key_repeat("space")
  wait(1s)
  expect weight(tab) == "100 g"
}

test "Space presses Pause for someone who has tabbed to it" {
  set_time_limit(120s)
  tab = listening()
  wait(2.5s)
  tab.press_in("Pause", "space")
  wait(5s)
  expect tab.is_visible("Listen") and weight(tab) == "204 g"
}

test "a bare click takes hold, and the next lets go" {
  set_time_limit(120s)
  tab = opened()
  bare_click(tab)
  wait(800ms)
  bare_click(tab)
  wait(1s)
  expect weight(tab) == "200 g"
}

test "a bare click's hold ends with its handful, so the next click starts another" {
  set_time_limit(120s)
  tab = opened()
  bare_click(tab)
  wait(5s)
  expect weight(tab) == "1020 g" and tab.count(css(".held")) == 0
  bare_click(tab)
  wait(1s)
  expect weight(tab) == "1050 g"
}

test "a quick click of the mouse pours a single pinch" {
  set_time_limit(120s)
  tab = opened()
  tab.click("Hold to pour")
  wait(5s)
  expect weight(tab) == "30 g"
}
